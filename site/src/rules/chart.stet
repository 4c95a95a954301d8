// The harbormaster's chart: everything about a harbor that the boats can't change.
import ../vector { Vector }
import ./point { Point }
import ./rulebook { are_within }
import ./seabed { Seabed }
import ./tide { Minute, Tide }

// Up to three boats lie side by side in a raft. Slot 0 is against the wall.
pub const raft_size = 3
pub type Slot = Int where 0 <= it < raft_size
const slot_width = 21.0

// A boat this near the middle of a berth can get her lines ashore.
pub const line_reach = 50

// Everything west of this is the open sea.
pub const sea_edge = 44

pub table Berth | title: Str    | sells_fuel: Bool | pace: Int {
  market        | "Market Quay" | false            | 2
  pier          | "Deep Pier"   | false            | 5
  jetty         | "Fuel Jetty"  | true             | 4
}

// How long a crate or a drum takes. Each deck that it's passed across adds a minute.
pub fn Berth.minutes_each(self, slot: Slot) -> Int { @pace + slot }

// Where a course ends. A boat anchors if that's neither a berth nor the sea.
pub type Goal = anchor | berth(Berth) | sea

pub const destinations: List<Goal> = [:berth(:market), :berth(:pier), :berth(:jetty), :sea]

// `wall` is the middle of the quay's face, and `outward` points from there to the water.
pub data Quay { wall: Vector, outward: Vector }

pub fn Quay.slot_point(self, slot: Slot) -> Point {
  Point.nearest(@wall + @outward * (slot_width * (F64(slot) + 0.6)))
}

pub fn Quay.middle(self) -> Point { @slot_point(1) }

pub data Chart { seabed: Seabed, tide: Tide, market: Quay, pier: Quay, jetty: Quay }

pub fn Chart.quay(self, berth: Berth) -> Quay {
  match berth {
    :market => @market
    :pier => @pier
    :jetty => @jetty
  }
}

// The depth of water in centimeters, which is negative where the bottom has dried.
pub fn Chart.depth(self, point: Point, minute: Minute) -> Int {
  @tide.level(minute) - @seabed.height_at(point)
}

pub fn Chart.goal_at(self, point: Point) -> Goal {
  claim (result == :sea) == (point.x <= 44)
  claim if result is :berth(berth) { are_within(50, point, @quay(berth).middle()) }
  claim if result == :anchor {
    every berth: Berth { not are_within(50, point, @quay(berth).middle()) }
  }

  if point.x <= sea_edge { return :sea }
  for berth in Berth.all {
    if point.is_within(line_reach, @quay(berth).middle()) { return :berth(berth) }
  }

  :anchor
}
