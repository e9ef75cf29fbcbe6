// A temperature as a bird or an egg feels it, in whole tenths of a degree Celsius. The rules decide
// by the same number that the page shows, so the hen never refuses a chamber that reads "32.0°".

pub type Reading = Int where -500 <= it <= 1500

pub fn reading_of(degrees: F64) -> Reading {
  claim is_reading_of(degrees, result)

  (degrees * 10.0).round().to_int_clamped(-500, 1500)
}

// A reading is the nearest tenth of a degree, or else the nearer end of the scale. What isn't a
// number reads as the coldest, so that the hen can't take it for a good chamber.
pub spec fn is_reading_of(degrees: F64, reading: Reading) -> Bool {
  if degrees.is_nan() or degrees < -50.0 { return reading == -500 }
  if degrees > 150.0 { return reading == 1500 }
  (F64(reading) - degrees * 10.0).abs() <= 0.500001
}

pub fn show_degrees(reading: Reading) -> Text { "{(F64(reading) / 10.0).to_fixed(1)}°" }

expect show_degrees(reading_of(31.96)) == "32.0°"
expect show_degrees(reading_of(36.04)) == "36.0°"
