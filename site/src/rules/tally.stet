// The totals for the whole fleet, and the score.
import ./boat { Boat }

// A crate that's landed earns a point, and this long on the mud costs one.
pub const mud_minutes_per_point = 15

pub data Tally { caught: Int, aboard: Int, landed: Int, spoiled: Int, mud_minutes: Int }

pub fn Tally.new(boats: [Boat]) -> Tally {
  claim result.caught == result.aboard + result.landed + result.spoiled
  claim result.caught == boats.sum(boat => boat.hold.caught)
  claim result.landed == boats.sum(boat => boat.hold.landed)
  claim result.spoiled == boats.sum(boat => boat.hold.spoiled)
  claim result.mud_minutes == boats.sum(boat => boat.mud_minutes)

  Tally {
    caught: boats.sum(boat => boat.hold.caught),
    aboard: boats.sum(boat => Int(boat.hold.aboard)),
    landed: boats.sum(boat => boat.hold.landed),
    spoiled: boats.sum(boat => boat.hold.spoiled),
    mud_minutes: boats.sum(boat => boat.mud_minutes),
  }
}

pub fn Tally.mud_penalty(self) -> Int { @mud_minutes / mud_minutes_per_point }

pub fn Tally.score(self) -> Int {
  claim result == @landed - @mud_minutes / 15

  @landed - @mud_penalty()
}

expect Tally { caught: 50, aboard: 3, landed: 40, spoiled: 7, mud_minutes: 74 }.score() == 36
