// The rules in README.md, written out again for the claims to quote. They read a boat's fields, and
// have their own numbers. If they called the code that they judge, one slip would change both.
import ./boat { Boat }
import ./chart { Chart }
import ./tide { Minute }

// A crate weighs her down 3 cm, and a drum of fuel 6 cm.
pub spec fn hull_reach(boat: Boat) -> Int {
  boat.vessel.hull.light_draft + 3 * boat.hold.aboard + 6 * boat.fuel
}

pub spec fn is_away(boat: Boat) -> Bool { boat.place is :at_sea(_) }

// Whether her keel would be below the bottom if she floated.
pub spec fn touches_bottom(boat: Boat, chart: Chart, minute: Minute) -> Bool {
  keel = chart.tide.level(minute) - hull_reach(boat)
  not is_away(boat) and keel < chart.seabed.height_at(boat.position)
}

// Whether she's under a crane with crates left, or at the pump with room in her tanks.
pub spec fn has_work_left(boat: Boat) -> Bool {
  match boat.place {
    :moored(:market | :pier, _) => boat.hold.aboard > 0
    :moored(:jetty, _) => boat.fuel < 10
    else => false
  }
}

// A boat with a course finishes at the crane or the pump first, unless she's been given a time.
pub spec fn wants_to_go(boat: Boat, minute: Minute) -> Bool {
  orders = boat.orders else return false
  if orders.start is :from(start) { start <= minute } else { not has_work_left(boat) }
}

// A minute aground is a minute on the mud, in which she goes nowhere. No other minute counts.
pub spec fn obeys_the_water(before: Boat, after: Boat, chart: Chart, minute: Minute) -> Bool {
  if touches_bottom(before, chart, minute) {
    stays_put(before, after) and after.mud_minutes == before.mud_minutes + 1
  } else {
    after.mud_minutes == before.mud_minutes
  }
}

pub spec fn stays_put(before: Boat, after: Boat) -> Bool {
  after.place == before.place and after.position == before.position
}

// Nothing but the mud stops a boat that's under way.
pub spec fn sails_if_afloat(before: Boat, after: Boat, chart: Chart, minute: Minute) -> Bool {
  orders = before.orders else return true
  next = orders.course.points.get(orders.progress + 1) else return true
  is_under_way = before.place == :open_water and wants_to_go(before, minute)
  not is_under_way or touches_bottom(before, chart, minute) or after.position == next
}

// No crate appears or vanishes while she's home, and none is landed except alongside a fish quay.
pub spec fn accounts_for_her_crates(before: Boat, after: Boat) -> Bool {
  is_at_a_crane = after.place is :moored(:market | :pier, _)
  (after.hold.caught == before.hold.caught or is_away(before))
    and (after.hold.landed == before.hold.landed or is_at_a_crane)
    and after.hold.landed >= before.hold.landed
    and after.hold.spoiled >= before.hold.spoiled
}
