// Small helpers for the canvas. They all work in the chart's meters.
import browser
import math { pi, tau }
import ../rules/seabed { Seabed }
import ../vector { Vector }
import ./contour
import ./lens { Lens }

pub type Pen = CanvasRenderingContext2D

// Makes the pen draw in the chart's meters.
pub fn aim(pen: Pen, lens: Lens) {
  width = F64(pen.canvas.width)
  scale = lens.scale() * width / lens.width
  if lens.is_turned() {
    pen.set_transform(0, scale, -scale, 0, width, 0)
  } else {
    pen.set_transform(scale, 0, 0, scale, 0, 0)
  }
}

// Draws with the origin moved to a spot, and the x axis pointing along an angle.
pub fn placed(pen: Pen, spot: Vector, angle: F64, draw: fn()) {
  pen.save()
  pen.translate(spot.x, spot.y)
  pen.rotate(angle)
  draw()
  pen.restore()
}

// Draws at a spot, the right way up and large enough to read.
pub fn upright(pen: Pen, lens: Lens, spot: Vector, draw: fn()) {
  placed(pen, spot, if lens.is_turned() { -pi / 2.0 } else { 0.0 }, () => {
    pen.scale(lens.lettering(), lens.lettering())
    pen.text_align = :center
    pen.text_baseline = :middle
    draw()
  })
}

pub fn disc(pen: Pen, center: Vector, radius: F64, color: Str) {
  pen.begin_path()
  pen.arc(center.x, center.y, radius, 0, tau)
  pen.fill_style = color
  pen.fill()
}

pub fn ring(pen: Pen, center: Vector, radius: F64, color: Str, width: F64) {
  pen.begin_path()
  pen.arc(center.x, center.y, radius, 0, tau)
  stroke(pen, color, width)
}

pub fn block(pen: Pen, x: F64, y: F64, width: F64, height: F64, color: Str) {
  pen.fill_style = color
  pen.fill_rect(x, y, width, height)
}

pub fn line(pen: Pen, spots: [Vector], color: Str, width: F64) {
  pen.begin_path()
  for spot in spots { pen.line_to(spot.x, spot.y) }
  stroke(pen, color, width)
}

pub fn stroke(pen: Pen, color: Str, width: F64) {
  pen.line_cap = :round
  pen.line_join = :round
  pen.stroke_style = color
  pen.line_width = width
  pen.stroke()
}

// Starts a path round all the ground that's below a height.
pub fn trace_below(pen: Pen, seabed: Seabed, height: Int) {
  pen.begin_path()
  add_outlines(pen, seabed, height)
}

// Clips to the ground that's between two heights.
pub fn clip_between(pen: Pen, seabed: Seabed, low: Int, high: Int) {
  trace_below(pen, seabed, high)
  add_outlines(pen, seabed, low)
  pen.clip(:evenodd)
}

fn add_outlines(pen: Pen, seabed: Seabed, height: Int) {
  for outline in contour.outlines(seabed, height) {
    pen.move_to(outline[0].x, outline[0].y)
    for spot in outline { pen.line_to(spot.x, spot.y) }
    pen.close_path()
  }
}

// A canvas that isn't on the page, for a picture that's drawn once and shown many times.
pub fn blank_sheet(width: Int, height: Int) -> Pen {
  canvas = document.create_element("canvas")
  canvas.width = width
  canvas.height = height
  canvas.get_context("2d") else panic("a new canvas has a 2D context")
}
