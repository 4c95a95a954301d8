// The harbor with all its water taken out.
import browser
import random
import ../rules/point { Point, chart_height, chart_width }
import ../rules/seabed { Seabed, columns, rows, shore_height, spacing }
import ../vector { Vector }
import ./shapes { Pen }

// A color, and the height of the ground that has it. Heights in between are blended.
data Tint { height: Int, rgb: [F64; 3] }

const sand_tints = [
  Tint { height: -200, rgb: [128.0, 124.0, 104.0] },
  Tint { height: 40, rgb: [158.0, 136.0, 104.0] },
  Tint { height: 150, rgb: [205.0, 180.0, 134.0] },
  Tint { height: 260, rgb: [243.0, 224.0, 172.0] },
]

const land_tints = [
  Tint { height: 280, rgb: [150.0, 158.0, 104.0] },
  Tint { height: 640, rgb: [164.0, 186.0, 120.0] },
  Tint { height: 1400, rgb: [112.0, 152.0, 102.0] },
]

pub fn draw(pen: Pen, seabed: Seabed) {
  draw_relief(pen, seabed, sand_tints)
  draw_ripple_marks(pen, seabed)

  pen.save()
  shapes.clip_between(pen, seabed, shore_height, Int.max_value())
  draw_relief(pen, seabed, land_tints)
  pen.restore()

  for height in 700..1500 by 120 {
    shapes.trace_below(pen, seabed, height)
    shapes.stroke(pen, "rgb(50 80 45 / 0.16)", 1.0)
  }

  shapes.trace_below(pen, seabed, shore_height)
  shapes.stroke(pen, "rgb(70 76 48 / 0.6)", 1.5)
}

// Paints a pixel for each sounding, lit from the northwest, and lets the browser smooth it out.
fn draw_relief(pen: Pen, seabed: Seabed, tints: [Tint]) {
  var pixels = List<u8>()
  for index, height in seabed.soundings {
    northwest = max(index / columns - 1, 0) * columns + max(index % columns - 1, 0)
    light = 1.0 + (F64(height - seabed.soundings[northwest]) / 900.0).clamp(-0.09, 0.07)
    for channel in color_at(tints, height) {
      pixels.push(u8((channel * light).to_int_clamped(0, 255)))
    }

    pixels.push(255)
  }

  small = shapes.blank_sheet(columns, rows)
  small.put_image_data(ImageData(pixels, columns, rows), 0, 0)
  pen.image_smoothing_quality = :high
  pen.draw_image(small.canvas, -spacing / 2, -spacing / 2, columns * spacing, rows * spacing)
}

fn color_at(tints: [Tint], height: Int) -> List<F64> {
  index = tints.partition_point(tint => tint.height <= height).clamp(1, tints.size - 1)
  (low, high) = (tints[index - 1], tints[index])
  share = (F64(height - low.height) / F64(high.height - low.height)).clamp(0.0, 1.0)
  List.filled_by(3, channel => low.rgb[channel] + (high.rgb[channel] - low.rgb[channel]) * share)
}

fn draw_ripple_marks(pen: Pen, seabed: Seabed) {
  var rng = random.new(1)
  pen.begin_path()
  for _ in 0..2600 {
    point = Point { x: rng.below(chart_width), y: rng.below(chart_height) }
    if not (70 < seabed.height_at(point) < 240) { continue }
    Vector { x, y } = point.vector()
    pen.move_to(x, y)
    pen.bezier_curve_to(x + 3.0, y + 2.0, x - 1.0, y + 6.0, x + 2.0, y + 6.0 + 5.0 * rng.float())
  }

  shapes.stroke(pen, "rgb(96 72 40 / 0.14)", 0.9)
}
