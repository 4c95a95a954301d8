// How the chart fits a canvas. On a tall screen it's turned, with the sea at the top.
import ../rules/point { chart_width }
import ../vector { Vector }

pub data Lens { width: F64, height: F64 }

pub fn Lens.is_turned(self) -> Bool { @height > @width }

// Pixels to the meter.
pub fn Lens.scale(self) -> F64 { max(@width, @height) / F64(chart_width) }

pub fn Lens.to_chart(self, x: F64, y: F64) -> Vector {
  (if @is_turned() { Vector(y, @width - x) } else { Vector(x, y) }) / @scale()
}

pub fn Lens.to_screen(self, spot: Vector) -> Vector {
  pixel = spot * @scale()
  if @is_turned() { Vector(@width - pixel.y, pixel.x) } else { pixel }
}

// The direction on the chart that a direction on the screen points in.
pub fn Lens.way_on_chart(self, way: Vector) -> Vector {
  if @is_turned() { Vector(way.y, -way.x) } else { way }
}

// Lettering grows as the chart shrinks, so that it can still be read.
pub fn Lens.lettering(self) -> F64 { max(1.0, 0.72 / @scale()) }

expect Lens { width: 600.0, height: 400.0 }.to_chart(50.0, 100.0) == Vector(100.0, 200.0)
expect Lens { width: 400.0, height: 600.0 }.to_chart(50.0, 100.0) == Vector(200.0, 700.0)
expect Lens { width: 400.0, height: 600.0 }.to_screen(Vector(200.0, 700.0)) == Vector(50.0, 100.0)
