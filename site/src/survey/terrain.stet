// Turns a harbor's plan into the height of the ground at any spot.
import extra/perlin
import ../rules/chart { line_reach }
import ../rules/seabed { shore_height }
import ../vector { Vector }
import ./layout { Channel, Dock, Layout, basin_center, basin_radii }

const sea_floor = -480.0
const highest_sand = 250.0

// This is above the highest tide.
pub const dry_land = 600.0

pub fn height(layout: Layout, spot: Vector) -> F64 {
  inland = meters_inland(layout, spot)
  if inland > 0.0 { return land_height(layout, spot, inland) }

  var ground = mix(bottom(layout, spot), F64(shore_height), ramp(inland, -55.0, 0.0).powi(2))
  for dock in layout.docks {
    ground = mix(ground, dock.bed, nearness(dock, spot, F64(line_reach) + 12.0, 100.0))
  }

  ground
}

// Roughly how far a spot is from the shore. It's negative on the water's side.
fn meters_inland(layout: Layout, spot: Vector) -> F64 {
  offset = spot - basin_center
  from_basin = ((offset.x / basin_radii.x).hypot(offset.y / basin_radii.y) - 1.04) * basin_radii.y
  from_sea = spot.x - 225.0
  from_mouth = max((spot.y - layout.mouth.y).abs() - 125.0, spot.x - basin_center.x)
  var inland =
    soft_min(soft_min(from_basin, from_sea), from_mouth) + 42.0 * noise(layout, 1, spot, 230.0)

  // The shore is straight along a quay.
  for dock in layout.docks {
    behind_wall = (dock.quay.wall - spot).dot(dock.quay.outward)
    inland = mix(inland, behind_wall, nearness(dock, spot, 85.0, 170.0))
  }

  inland
}

fn land_height(layout: Layout, spot: Vector, inland: F64) -> F64 {
  hills = ramp(inland, 20.0, 150.0) * (500.0 + 450.0 * noise(layout, 2, spot, 190.0))
  mix(F64(shore_height), dry_land + 40.0, ramp(inland, -1.5, 22.0)) + hills
}

fn bottom(layout: Layout, spot: Vector) -> F64 {
  var ground = 135.0 + 85.0 * noise(layout, 3, spot, 170.0)
  for bar in layout.sandbars {
    distance = distance_to([bar.from, bar.to], spot) + 22.0 * noise(layout, 4, spot, 110.0)
    ground = mix(ground, highest_sand, ramp(distance, 62.0, 0.0))
  }

  for creek in layout.creeks { ground = carve(ground, creek, spot) }
  ground = carve(ground, layout.fairway, spot)

  // A bar lies across the mouth, as it does where any river meets the sea.
  sill = mix(ground, layout.bar_height, ramp((spot.x - layout.mouth.x - 20.0).abs(), 60.0, 12.0))
  mix(
    max(ground, sill),
    sea_floor,
    ramp(spot.x + 30.0 * noise(layout, 5, spot, 200.0), 290.0, 70.0),
  )
}

fn carve(ground: F64, channel: Channel, spot: Vector) -> F64 {
  share = ramp(distance_to(channel.line, spot), channel.half_width * 1.5, channel.half_width * 0.3)
  min(ground, mix(ground, channel.bed, share))
}

fn distance_to(line: [Vector], spot: Vector) -> F64 {
  var nearest = F64.infinity()
  for index in 1..line.size {
    (from, along) = (line[index - 1], line[index] - line[index - 1])
    share = ((spot - from).dot(along) / along.dot(along)).clamp(0.0, 1.0)
    nearest = min(nearest, spot.distance(from + along * share))
  }

  nearest
}

// This is 1 within `near` meters of the berth's middle, and 0 beyond `far`.
fn nearness(dock: Dock, spot: Vector, near: F64, far: F64) -> F64 {
  ramp(spot.distance(dock.quay.middle().vector()), far, near)
}

fn noise(layout: Layout, layer: u8, spot: Vector, size: F64) -> F64 {
  perlin.Noise { grid_spacing: size, seed: u64(layout.seed) * 8 + layer, octaves: 3 }.sample(
    spot.x, spot.y,
  )
}

// Rises smoothly from 0 to 1 as the value goes from `from` to `to`.
fn ramp(value: F64, from: F64, to: F64) -> F64 {
  share = ((value - from) / (to - from)).clamp(0.0, 1.0)
  share * share * (3.0 - 2.0 * share)
}

fn mix(from: F64, to: F64, share: F64) -> F64 { from + (to - from) * share }

// The lesser of two distances, with the corner between them rounded off.
fn soft_min(a: F64, b: F64) -> F64 {
  overlap = max(70.0 - (a - b).abs(), 0.0)
  min(a, b) - overlap * overlap / 280.0
}
