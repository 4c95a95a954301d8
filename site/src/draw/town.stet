// Cottages, woods and the lighthouse. None of them is part of the rules.
import browser
import random
import extra/perlin
import ../rules/point { Point, chart_height, chart_width }
import ../rules/seabed { Seabed }
import ../survey/layout { Layout, vary }
import ../survey/terrain { dry_land }
import ../vector { Vector }
import ./shapes { Pen, block, disc }

const roofs = ["#b5583f", "#c9744d", "#66727f", "#8a4f43", "#d8cdb6"]
const shadow = "rgb(30 45 30 / 0.25)"

pub fn draw(pen: Pen, layout: Layout, seabed: Seabed) {
  var rng = random.stream(layout.seed, 2)
  var cottages = List<Vector>()
  woods = perlin.Noise { grid_spacing: 210.0, seed: u64(layout.seed) }
  for _ in 0..4200 {
    point = Point { x: rng.below(chart_width), y: rng.below(chart_height) }
    spot = point.vector()
    dock = layout.docks.min_by(each_dock => each_dock.quay.wall.distance(spot)) else continue
    from_quay = dock.offing(-20.0).distance(spot)
    if F64(seabed.height_at(point)) < dry_land + 40.0 or from_quay < 100.0 { continue }

    town_size = if dock.berth == :market { 260.0 } else { 150.0 }
    if from_quay < town_size and cottages.all(other => other.distance(spot) > 24.0) {
      cottages.push(spot)
      shapes.placed(pen, spot, dock.quay.outward.angle() + vary(edit rng, 0.2), () => {
        draw_cottage(pen, 13.0 + 7.0 * rng.float(), roofs[rng.below(roofs.size)])
      })
    } else if from_quay > town_size + 15.0 and woods.sample(spot.x, spot.y) > 0.3 {
      draw_tree(pen, spot, 5.0 + 4.0 * rng.float())
    }
  }

  draw_lighthouse(pen, lighthouse(layout, seabed))
}

fn draw_cottage(pen: Pen, length: F64, roof: Str) {
  block(pen, -6.5, -length / 2.0 - 1.0, 13.0, length + 2.0, shadow)
  block(pen, -5.5, -length / 2.0, 11.0, length, roof)
  block(pen, 0.0, -length / 2.0, 5.5, length, "rgb(255 255 255 / 0.18)")
}

fn draw_tree(pen: Pen, spot: Vector, radius: F64) {
  disc(pen, spot + Vector(2.0, 2.0), radius, shadow)
  disc(pen, spot, radius, "#56834f")
  disc(pen, spot - Vector(1.5, 1.5), radius * 0.6, "#6c9a5c")
}

// The lighthouse stands on the first dry ground north of the mouth.
pub fn lighthouse(layout: Layout, seabed: Seabed) -> Vector {
  var spot = layout.mouth
  while spot.y > 40.0 and F64(seabed.height_at(Point.nearest(spot))) < dry_land { spot.y -= 4.0 }
  spot - Vector(0.0, 10.0)
}

fn draw_lighthouse(pen: Pen, spot: Vector) {
  shapes.line(pen, [spot, spot + Vector(12.0, 12.0)], shadow, 15.0)
  for (radius, color) in [(11.0, "#f7f3e8"), (7.5, "#c8402f"), (3.5, "#ffe9a8")] {
    disc(pen, spot, radius, color)
  }
}
