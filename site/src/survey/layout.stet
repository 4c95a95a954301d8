// The plan of a harbor: where a seed puts its mouth, quays, channels and sandbars.
import random
import ../rules/chart { Berth, Quay }
import ../rules/point { chart_height }
import ../vector { Vector }

pub const last_seed = 9999
pub type Seed = Int where 1 <= it <= last_seed, "Choose a number from 1 to 9999."

// The harbor is an oval basin, with the sea to its west.
pub const basin_center = Vector(715.0, 400.0)
pub const basin_radii = Vector(385.0, 300.0)
const sandbar_sites = [(590.0, 450.0), (850.0, 340.0), (800.0, 190.0)]

// `bed` is the height of the bottom along the middle of the channel.
pub data Channel { line: List<Vector>, half_width: F64, bed: F64 }
pub data Sandbar { from: Vector, to: Vector }

// A quay, with the height of the level pocket that's dredged in front of it.
pub data Dock { berth: Berth, quay: Quay, bed: F64 }

pub data Layout {
  seed: Seed,
  mouth: Vector,
  bar_height: F64,
  docks: List<Dock>,
  fairway: Channel,
  creeks: List<Channel>,
  sandbars: List<Sandbar>,
}

pub fn Layout.new(seed: Seed) -> Layout {
  var rng = random.stream(seed, 0)

  // Half of all harbors are mirrored north to south.
  side = if rng.chance(0.5) { 1.0 } else { -1.0 }
  mouth = spot(edit rng, 285.0, 430.0, side, leeway: 0.0) + Vector(0.0, vary(edit rng, 50.0))
  market = dock(:market, vary(edit rng, 22.0), bed: vary(edit rng, 20.0))
  pier = dock(:pier, side * (-108.0 + vary(edit rng, 14.0)), bed: -170.0 + vary(edit rng, 20.0))
  jetty = dock(:jetty, side * (100.0 + vary(edit rng, 18.0)), bed: 50.0 + vary(edit rng, 15.0))

  first_bend = spot(edit rng, 560.0, 255.0, side)
  second_bend = spot(edit rng, 830.0, 555.0, side)
  creek_bend = spot(edit rng, 720.0, 590.0, side)
  back_way = [spot(edit rng, 520.0, 600.0, side), spot(edit rng, 470.0, 490.0, side), mouth]

  Layout {
    seed,
    mouth,
    bar_height: -45.0 + vary(edit rng, 20.0),
    docks: [market, pier, jetty],
    fairway: fairway(mouth, first_bend, second_bend, market),
    creeks: [
      channel([first_bend, pier.offing(90.0), pier.offing(30.0)], 40.0, bed: -150.0),
      channel([second_bend, creek_bend, jetty.offing(120.0), jetty.offing(30.0)], 30.0, bed: 0.0),
      channel([jetty.offing(70.0)] + back_way, 26.0, bed: 45.0),
    ],
    sandbars: sandbar_sites.map(((x, y)) => sandbar(edit rng, x, y, side)),
  }
}

// The fairway winds in an S, so that there are always corners to cut at high water.
fn fairway(mouth: Vector, first_bend: Vector, second_bend: Vector, market: Dock) -> Channel {
  corners = [
    mouth - Vector(200.0, 0.0),
    mouth + Vector(130.0, 0.0),
    first_bend - Vector(70.0, 0.0),
    first_bend + Vector(120.0, 0.0),
    second_bend - Vector(90.0, 0.0),
    second_bend + Vector(100.0, 0.0),
    market.offing(130.0),
    market.offing(30.0),
  ]
  channel(corners, 44.0, bed: -150.0)
}

fn channel(corners: [Vector], half_width: F64, bed: F64) -> Channel {
  Channel { line: rounded(corners), half_width, bed }
}

pub fn Layout.dock(self, berth: Berth) -> Dock { @docks[Int(berth)] }

// The spot that's so many meters straight out from the wall.
pub fn Dock.offing(self, meters: F64) -> Vector { @quay.wall + @quay.outward * meters }

// A dock on the basin's shore, at a bearing that's clockwise from east.
fn dock(berth: Berth, degrees: F64, bed: F64) -> Dock {
  ray = Vector.at_angle(degrees.to_radians())
  wall = basin_center + Vector(ray.x * basin_radii.x, ray.y * basin_radii.y)
  normal = Vector(-ray.x / basin_radii.x, -ray.y / basin_radii.y)
  Dock { berth, quay: Quay { wall, outward: normal / normal.length() }, bed: bed.round() }
}

fn sandbar(edit rng: random.Rng, x: F64, y: F64, side: F64) -> Sandbar {
  middle = spot(edit rng, x, y, side)
  reach = Vector.at_angle(vary(edit rng, 1.5)) * (60.0 + vary(edit rng, 25.0))
  Sandbar { from: middle - reach, to: middle + reach }
}

// Somewhere near x and y, or near their mirror image if `side` is negative.
fn spot(edit rng: random.Rng, x: F64, y: F64, side: F64, leeway: F64 = 35.0) -> Vector {
  middle = F64(chart_height) / 2.0
  Vector(x + vary(edit rng, leeway), middle + side * (y - middle) + vary(edit rng, leeway))
}

pub fn vary(edit rng: random.Rng, most: F64) -> F64 { (rng.float() * 2.0 - 1.0) * most }

// Cuts a line's corners again and again, which leaves a curve (Chaikin's method).
fn rounded(corners: [Vector]) -> List<Vector> {
  var line: List<Vector> = corners
  for _ in 0..3 {
    var cut: List<Vector> = [line[0]]
    for index in 1..line.size {
      cut.push(line[index - 1].toward(line[index], 0.25))
      cut.push(line[index - 1].toward(line[index], 0.75))
    }

    cut.push(line[line.size - 1])
    line = cut
  }

  line
}
