// The water, as washes of blue that build up with its depth.
import browser
import ../rules/point { chart_height, chart_width }
import ../rules/seabed { Seabed }
import ./shapes { Pen }

// Each wash covers whatever is deeper than so many centimeters.
const washes = [
  (0, "rgb(132 216 216 / 0.62)"),
  (50, "rgb(66 182 204 / 0.34)"),
  (100, "rgb(40 156 194 / 0.3)"),
  (175, "rgb(26 130 180 / 0.3)"),
  (275, "rgb(18 104 164 / 0.32)"),
  (400, "rgb(16 88 142 / 0.3)"),
  (550, "rgb(12 66 120 / 0.3)"),
]

pub fn draw(pen: Pen, seabed: Seabed, level: Int) {
  for (depth, color) in washes {
    shapes.trace_below(pen, seabed, level - depth)
    if depth == 0 { shapes.stroke(pen, "rgb(70 56 36 / 0.16)", 7.0) }
    pen.fill_style = color
    pen.fill()
    if depth == 0 { shapes.stroke(pen, "rgb(255 255 255 / 0.7)", 1.4) }
  }
}

// Hatches the water that's too shallow for a draft.
pub fn draw_shoals(pen: Pen, seabed: Seabed, level: Int, draft: Int) {
  lowest_shoal = level - draft + 1
  pen.save()
  shapes.clip_between(pen, seabed, lowest_shoal, level)
  pen.begin_path()
  for x in 0..chart_width + chart_height by 11 {
    pen.move_to(x, 0)
    pen.line_to(x - chart_height, chart_height)
  }

  shapes.stroke(pen, "rgb(190 50 30 / 0.36)", 1.3)
  pen.restore()
  shapes.trace_below(pen, seabed, lowest_shoal)
  shapes.stroke(pen, "rgb(190 50 30 / 0.75)", 1.3)
}
