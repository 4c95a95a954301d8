// The water, as washes of blue that build up with its depth.
import browser
import ../rules/seabed { Seabed }
import ./shapes { Pen }

// Each wash covers whatever is deeper than so many centimeters.
const washes = [
  (0, "rgb(104 200 204 / 0.55)"),
  (50, "rgb(62 176 196 / 0.3)"),
  (100, "rgb(44 158 188 / 0.26)"),
  (175, "rgb(30 136 176 / 0.26)"),
  (275, "rgb(22 112 162 / 0.28)"),
  (400, "rgb(16 88 142 / 0.3)"),
  (550, "rgb(12 66 120 / 0.3)"),
]

pub fn draw(pen: Pen, seabed: Seabed, level: Int) {
  for (depth, color) in washes {
    shapes.trace_below(pen, seabed, level - depth)
    if depth == 0 { shapes.stroke(pen, "rgb(70 56 36 / 0.16)", 7.0) }
    pen.fill_style = color
    pen.fill()
    if depth == 0 { shapes.stroke(pen, "rgb(255 255 255 / 0.7)", 1.4) }
  }
}
