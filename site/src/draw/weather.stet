// What moves over the chart without being part of the rules: wavelets, and the night.
import browser
import math { pi, tau }
import random
import ../rules/harbor { Harbor }
import ../rules/point { Point, chart_height, chart_width }
import ../rules/tide { is_flooding }
import ../vector { Vector }
import ../words
import ./shapes { Pen }

// Wavelets drift up the harbor on the flood, and down it on the ebb.
pub fn draw_wavelets(pen: Pen, harbor: Harbor, seconds: F64) {
  var rng = random.new(2)
  stream = if is_flooding(harbor.minute) { 1.0 } else { -1.0 }
  for _ in 0..150 {
    age = (seconds / 4.0 + rng.float()).floor_mod(1.0)
    spot =
      Vector(rng.float() * F64(chart_width) + stream * age * 24.0, rng.float() * F64(chart_height))
    if harbor.chart.depth(Point.nearest(spot), harbor.minute) < 30 { continue }
    pen.begin_path()
    pen.move_to(spot.x, spot.y - 6.0)
    pen.quadratic_curve_to(spot.x + stream * 5.0, spot.y, spot.x, spot.y + 6.0)
    shapes.stroke(pen, "rgb(255 255 255 / {(0.3 * (age * pi).sin()).to_fixed(2)})", 1.2)
  }
}

// This is 0 by day and 1 in the dead of night.
pub fn darkness(minute: Int) -> F64 {
  hours_since_darkest = F64(words.minute_of_day(minute)) / 60.0 - 0.5
  ((hours_since_darkest / 24.0 * tau).cos() * 2.2 - 0.4).clamp(0.0, 1.0)
}

expect darkness(0) == 0.0 and darkness(6 * 60) == 0.0 and darkness(18 * 60) == 1.0

// The night is never so dark that the shoals can't be read.
pub fn draw_night(pen: Pen, dark: F64, lamps: [Vector], lighthouse: Vector, seconds: F64) {
  if dark == 0.0 { return }
  pen.global_alpha = dark
  shapes.block(pen, 0.0, 0.0, F64(chart_width), F64(chart_height) + 2.0, "rgb(10 18 62 / 0.46)")
  for lamp in lamps { glow(pen, lamp, 62.0, 0.0, tau) }
  glow(pen, lighthouse, 34.0, 0.0, tau)
  for beam in [seconds * 0.6, seconds * 0.6 + pi] {
    glow(pen, lighthouse, 360.0, beam, beam + 0.26)
  }

  pen.global_alpha = 1
}

fn glow(pen: Pen, center: Vector, radius: F64, from_angle: F64, to_angle: F64) {
  light = pen.create_radial_gradient(center.x, center.y, 0, center.x, center.y, radius)
  light.add_color_stop(0, "rgb(255 222 140 / 0.55)")
  light.add_color_stop(1, "rgb(255 222 140 / 0)")
  pen.begin_path()
  pen.move_to(center.x, center.y)
  pen.arc(center.x, center.y, radius, from_angle, to_angle)
  pen.fill_style = light
  pen.fill()
}
