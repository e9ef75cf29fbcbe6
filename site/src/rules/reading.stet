// A temperature as a bird or an egg feels it, in whole tenths of a degree Celsius. The rules decide
// by the same number that the page shows, so the hen never refuses a chamber that reads "32.0°".

pub type Reading = Int where -500 <= it <= 1500

pub fn reading_of(degrees: F64) -> Reading { (degrees * 10.0).round().to_int_clamped(-500, 1500) }

pub fn show_degrees(reading: Reading) -> Text { "{(F64(reading) / 10.0).to_fixed(1)}°" }

expect show_degrees(reading_of(31.96)) == "32.0°"
expect show_degrees(reading_of(36.04)) == "36.0°"
