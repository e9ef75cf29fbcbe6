import ./layout { between }

// A color such as 0xffaa00.
pub type Color = Int where 0 <= it <= 0xffffff

pub fn blend(from: Color, to: Color, share: F64) -> Color {
  [16, 8, 0].sum(shift => {
    level = between(F64((from >> shift) & 0xff), F64((to >> shift) & 0xff), share)
    level.round().to_int_clamped(0, 0xff) << shift
  })
}

// Reads a color off a gradient, whose stops are in rising order.
pub fn along(stops: [(F64, Color)], position: F64) -> Color {
  after = stops.find_where(stop => stop.0 > position) else return stops[stops.size - 1].1
  if after == 0 { return stops[0].1 }
  (low, high) = (stops[after - 1], stops[after])
  blend(low.1, high.1, (position - low.0) / (high.0 - low.0))
}

pub fn css(color: Color) -> Text { "#{color.hex(6)}" }

// Green is what the eggs want. The colors change fastest round it, where a degree matters most.
const heat_stops: List<(F64, Color)> = [
  (10.0, 0x595380),
  (22.0, 0x6f7bb8),
  (29.0, 0x62a9d6),
  (32.0, 0x52c7a2),
  (34.0, 0x7fd672),
  (36.0, 0xc3e05a),
  (37.5, 0xffc53d),
  (41.0, 0xf98a24),
  (48.0, 0xe04a14),
  (60.0, 0xa82208),
]

pub fn heat_color(degrees: F64) -> Color { along(heat_stops, degrees) }

expect css(blend(0x000010, 0xff2030, 0.5)) == "#801020"
expect [-5.0, 34.0, 99.0].map(heat_color) == [0x595380, 0x7fd672, 0xa82208]
