// The sky, and the light and rain that come from it.
import browser
import math { pi }
import ../rules/weather { Sky, sun_height, sunrise_hour, sunset_hour }
import ./color { Color, along, blend, css }
import ./layout { between, ground_y, height, width }
import ./pen { Pen, oval, scatter, stroke }

const zenith: List<(F64, Color)> = [
  (3.5, 0x1c2552), (6.0, 0x6f93c8), (9.0, 0x4f9fdc), (16.5, 0x4f9fdc), (19.0, 0x5f6fae),
  (21.0, 0x1c2552),
]

const horizon: List<(F64, Color)> = [
  (3.5, 0x55588f), (6.0, 0xffcf98), (9.0, 0xe4f1ee), (16.5, 0xf3efd9), (19.0, 0xff9f62),
  (21.0, 0x55588f),
]

const daylight: List<(F64, Color)> = [
  (3.5, 0x767fba), (6.0, 0xffeee0), (8.0, 0xffffff), (17.0, 0xffffff), (19.0, 0xffd9bd),
  (21.0, 0x767fba),
]

// Each has an x, a y and a size.
const southern_cross = [
  (700.0, 44.0, 2.2), (712.0, 112.0, 2.6), (678.0, 78.0, 2.2), (728.0, 68.0, 1.8),
  (720.0, 88.0, 1.2),
]

// The color that each kind of weather turns the sky toward, and how far.
table haze(sky: Sky) -> (Color, F64) {
  :clear     => (0xffffff, 0.0)
  :cloudy    => (0xaab4bd, 0.5)
  :rain      => (0x76828e, 0.8)
  :cold_snap => (0xd5ecff, 0.4)
  :heatwave  => (0xffcf8a, 0.55)
}

table cloud_count(sky: Sky) -> Int {
  :clear  => 2
  :cloudy => 8
  :rain   => 14
  else    => 0
}

// The weather changes at midnight, so its colors and clouds fade with the light to hide the jump.
fn brightness(hour: F64) -> F64 { (sun_height(hour) * 2.0 + 0.95).clamp(0.0, 1.0) }

pub fn draw_sky(pen: Pen, hour: F64, sky: Sky) {
  (tint, strength) = haze(sky)
  share = strength * brightness(hour)
  air = pen.create_linear_gradient(0, 0, 0, 240)
  air.add_color_stop(0, css(blend(along(zenith, hour), tint, share)))
  air.add_color_stop(1, css(blend(along(horizon, hour), tint, share * 0.7)))
  pen.fill_style = air
  pen.fill_rect(0, 0, width, ground_y)
  draw_sun(pen, hour, min(sky.sunshine, 1.0))
  color = if sky == :rain { "#626e7c" } else { "#ffffff" }
  for cloud in 0..cloud_count(sky) { draw_cloud(pen, cloud, hour, color, 0.7 * brightness(hour)) }
}

// Winter has no clock, so its sun stays low, and only the clouds move.
pub fn draw_winter_sky(pen: Pen, seconds: F64) {
  air = pen.create_linear_gradient(0, 0, 0, 240)
  air.add_color_stop(0, "#66799a")
  air.add_color_stop(1, "#e3e2ea")
  pen.fill_style = air
  pen.fill_rect(0, 0, width, ground_y)
  draw_sun(pen, 17.5, 0.6)
  for cloud in 0..7 { draw_cloud(pen, cloud, seconds / 4.0, "#eef2f8", 0.4) }
}

fn draw_sun(pen: Pen, hour: F64, strength: F64) {
  x = between(280.0, width - 280.0, (hour - sunrise_hour) / (sunset_hour - sunrise_hour))
  y = 210.0 - 170.0 * sun_height(hour)
  glare = pen.create_radial_gradient(x, y, 10, x, y, 150)
  glare.add_color_stop(0, "#fff2c4cc")
  glare.add_color_stop(0.3, "#ffe9b040")
  glare.add_color_stop(1, "#ffe9b000")
  pen.global_alpha = strength
  pen.fill_style = glare
  pen.fill_rect(x - 150.0, y - 150.0, 300, 300)
  oval(pen, "#fffbe6", x, y, 21.0, 21.0)
  pen.global_alpha = 1
}

fn draw_cloud(pen: Pen, cloud: Int, hour: F64, color: Str, opacity: F64) {
  drift = hour * (9.0 + 12.0 * scatter(cloud, 1))
  x = (F64(cloud) * 457.0 + 330.0 + drift).floor_mod(width + 240.0) - 120.0
  y = 50.0 + 80.0 * scatter(cloud, 2)
  size = 0.8 + 0.7 * scatter(cloud, 3)
  pen.begin_path()
  for (offset, radius) in [(-42.0, 14.0), (-18.0, 24.0), (12.0, 30.0), (42.0, 16.0)] {
    pen.arc(x + offset * size, y, radius * size, pi, 0)
  }

  pen.global_alpha = opacity
  pen.fill_style = color
  pen.fill()
  pen.global_alpha = 1
}

pub fn draw_rain(pen: Pen, seconds: F64) {
  pen.begin_path()
  for drop in 0..160 {
    y = (scatter(drop, 4) + seconds * 1.4).floor_mod(1.0) * ground_y
    x = scatter(drop, 5) * (width + 80.0) - y * 0.2
    pen.move_to(x, y)
    pen.line_to(x - 3.0, y + 15.0)
  }

  stroke(pen, "#e4f0ff99", 1.2)
}

// Tints everything that's been drawn so far, and then adds what shines in the dark.
pub fn draw_nightfall(pen: Pen, hour: F64) {
  pen.save()
  pen.global_composite_operation = :multiply
  pen.fill_style = css(along(daylight, hour))
  pen.fill_rect(0, 0, width, height)
  pen.global_composite_operation = :source_over
  pen.global_alpha = 1.0 - brightness(hour)
  if brightness(hour) < 0.9 { draw_stars(pen) }
  pen.restore()
}

fn draw_stars(pen: Pen) {
  for star in 0..70 {
    size = 0.4 + 0.7 * scatter(star, 6)
    oval(pen, "#dfe6ff", 210.0 + scatter(star, 7) * 560.0, scatter(star, 8) * 130.0, size, size)
  }

  for (x, y, size) in southern_cross { oval(pen, "#ffffff", x, y, size, size) }
  oval(pen, "#f4f1dc22", 330.0, 62.0, 24.0, 24.0)
  oval(pen, "#f4f1dc", 330.0, 62.0, 14.0, 14.0)
}
