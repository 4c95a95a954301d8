// The rules in README.md, written out again for the claims to quote. They read a boat's fields, and
// have their own numbers. If they called the code that they judge, one slip would change both.
import ./boat { Boat, Room }
import ./chart { Berth, Chart, Slot }
import ./course { Course }
import ./plan { Leg, Orders, Start }
import ./point { Point }
import ./seabed { Seabed }
import ./step { Meter, Step }
import ./tide { Minute }

// Each subject has its own part. This file has only the words that they share.
part rulebook/mud
part rulebook/plans
part rulebook/rafts
part rulebook/cargo
part rulebook/undo

pub spec fn are_within(meters: Int, one: Point, other: Point) -> Bool {
  (east, south) = (other.x - one.x, other.y - one.y)
  east * east + south * south <= meters * meters
}

pub spec fn is_away(boat: Boat) -> Bool { boat.place is :at_sea(_) }

pub spec fn stays_put(before: Boat, after: Boat) -> Bool {
  after.place == before.place and after.position == before.position
}
