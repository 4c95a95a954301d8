// The rules in README.md, written out again for the claims to quote. They read a boat's fields, and
// have their own numbers. If they called the code that they judge, one slip would change both.
import ./boat { Boat, Room }
import ./chart { Berth, Chart, Slot }
import ./course { Course }
import ./plan { Leg, Orders, Start }
import ./point { Point }
import ./seabed { Seabed }
import ./step { Meter, Step }
import ./tide { Minute }

pub spec fn are_within(meters: Int, one: Point, other: Point) -> Bool {
  (east, south) = (other.x - one.x, other.y - one.y)
  east * east + south * south <= meters * meters
}

// A crate weighs her down 3 cm, and a drum of fuel 6 cm.
pub spec fn hull_reach(boat: Boat) -> Int {
  boat.vessel.hull.light_draft + 3 * boat.hold.aboard + 6 * boat.fuel
}

pub spec fn is_away(boat: Boat) -> Bool { boat.place is :at_sea(_) }

// Whether her keel would be below the bottom if she floated.
pub spec fn touches_bottom(boat: Boat, chart: Chart, minute: Minute) -> Bool {
  keel = chart.tide.level(minute) - hull_reach(boat)
  not is_away(boat) and keel < chart.seabed.height_at(boat.position)
}

// Whether she's under a crane with crates left, or at the pump with less than her load.
pub spec fn has_work_left(boat: Boat) -> Bool {
  match boat.place {
    :moored(:market | :pier, _) => boat.hold.aboard > 0
    :moored(:jetty, _) => boat.fuel < boat.load
    else => false
  }
}

// A boat with a course finishes at the crane or the pump first, unless she's told to go at once.
pub spec fn wants_to_go(boat: Boat, minute: Minute) -> Bool {
  orders = boat.orders else return false
  if orders.start is :from(start) and minute < start { return false }
  orders.start == :at_once or not has_work_left(boat)
}

// A minute aground is a minute on the mud, in which she goes nowhere. No other minute counts.
pub spec fn obeys_the_water(before: Boat, after: Boat, chart: Chart, minute: Minute) -> Bool {
  if touches_bottom(before, chart, minute) {
    stays_put(before, after) and after.mud_minutes == before.mud_minutes + 1
  } else {
    after.mud_minutes == before.mud_minutes
  }
}

pub spec fn stays_put(before: Boat, after: Boat) -> Bool {
  after.place == before.place and after.position == before.position
}

// Nothing but the mud stops a boat that's under way. A crest stops her aground on its highest
// meter, with the rest of that step still to go.
pub spec fn sails_if_afloat(before: Boat, after: Boat, chart: Chart, minute: Minute) -> Bool {
  orders = before.orders else return true
  next = orders.course.points.get(orders.progress + 1) else return true
  is_under_way = before.place == :open_water and wants_to_go(before, minute)
  if not is_under_way or touches_bottom(before, chart, minute) { return true }

  ended = Minute.of(minute + 1) else return false
  step = Step { from: orders.course.points[orders.progress], to: next }
  if has_crest_in_the_way(step, before.position, after, chart, ended) {
    is_highest_ahead(after.position, step, before.position, chart.seabed)
      and touches_bottom(after, chart, ended)
      and after.orders?.progress == orders.progress
  } else {
    after.position == next and after.orders?.progress == orders.progress + 1
  }
}

spec fn is_on_step(point: Point, step: Step) -> Bool {
  any meter: Meter { step.at(meter) == point }
}

// Whether a meter of a step is still to be sailed by a boat that has got to this point of it.
pub spec fn lies_ahead(meter: Meter, step: Step, point: Point) -> Bool {
  opaque
  any hers: Meter { hers <= meter and step.at(hers) == point }
}

pub spec fn is_highest_ahead(top: Point, step: Step, point: Point, seabed: Seabed) -> Bool {
  (any meter: Meter { lies_ahead(meter, step, point) and step.at(meter) == top })
    and every meter: Meter {
      if lies_ahead(meter, step, point) {
        seabed.height_at(step.at(meter)) <= seabed.height_at(top)
      }
    }
}

// Whether a meter of the rest of a step is above both ends of that, and above this boat's keel.
spec fn has_crest_in_the_way(
  step: Step,
  point: Point,
  boat: Boat,
  chart: Chart,
  minute: Minute,
) -> Bool {
  keel = chart.tide.level(minute) - hull_reach(boat)
  ends = max(chart.seabed.height_at(point), chart.seabed.height_at(step.to))
  any meter: Meter {
    lies_ahead(meter, step, point) and chart.seabed.height_at(step.at(meter)) > max(ends, keel)
  }
}

// From wherever in a step she moves, no meter of the rest is too shallow for her when that minute
// has ended, unless she was afloat over ground as high, or is now aground on it.
pub spec fn jumps_no_crest(before: Boat, after: Boat, chart: Chart, ended: Minute) -> Bool {
  orders = before.orders else return true
  to = orders.course.points.get(orders.progress + 1) else return true
  if is_away(before) or after.position == before.position { return true }

  step = Step { from: orders.course.points[orders.progress], to }
  keel = chart.tide.level(ended) - hull_reach(after)
  ends = max(chart.seabed.height_at(before.position), chart.seabed.height_at(after.position))
  every meter: Meter {
    if lies_ahead(meter, step, before.position) {
      chart.seabed.height_at(step.at(meter)) <= max(ends, keel)
    }
  }
}

pub spec fn touches_shore(step: Step, seabed: Seabed) -> Bool {
  any meter: Meter { seabed.height_at(step.at(meter)) >= 280 }
}

// No meter of a course through these points is on the shore.
pub spec fn keeps_off_shore(points: [Point], seabed: Seabed) -> Bool {
  every index in 1..points.size {
    not touches_shore(Step { from: points[index - 1], to: points[index] }, seabed)
  }
}

// She only moves when she wants to, and then by one step of her orders: casting off, a stride or
// part of one, or arriving.
pub spec fn moves_only_as_ordered(before: Boat, after: Boat, minute: Minute) -> Bool {
  if is_away(before) { return after.orders is none }
  if stays_put(before, after) and identical(after.orders, before.orders) { return true }
  orders = before.orders else return false
  if not wants_to_go(before, minute) { return false }
  if before.place is :moored(_, _) {
    return after.place == :open_water and identical(after.orders, before.orders)
  }

  if orders.progress + 1 < orders.course.points.size {
    advanced = Orders { ..orders, progress: orders.progress + 1 }
    return after.place == :open_water
      and (identical(after.orders, some(advanced)) or identical(after.orders, before.orders))
  }

  has_her_next_leg(orders, after) and match orders.goal {
    :anchor => stays_put(before, after)
    :sea => after.place is :at_sea(due) and due == minute + 1 + before.timetable.trip_minutes
    :berth(berth) => after.place is :moored(hers, _) and hers == berth
  }
}

// Whether she's done with these orders' present leg. If there's another, it's hers from its first
// step, by its course for the place where she lies, and the rest follow as they did.
pub spec fn has_her_next_leg(ended: Orders, boat: Boat) -> Bool {
  opaque
  leg = ended.later.first() else return boat.orders is none
  orders = boat.orders else return false
  slot = if boat.place is :moored(_, hers) { hers } else { 0 }
  identical(orders.course, leg.courses[slot])
    and orders.course.points[0] == boat.position
    and orders.progress == 0
    and orders.start == leg.start
    and identical(orders.later[..], ended.later[1..])
}

// Whether a boat that had this plan a minute ago is just like one that only had its present leg,
// but for still having the rest. If that leg has ended, she has the next.
pub spec fn is_as_if_by_hand(plan: Orders, planned: Boat, by_hand: Boat) -> Bool {
  identical(planned, Boat { ..by_hand, orders: planned.orders })
    and if by_hand.orders is some(orders) {
      identical(planned.orders, some(Orders { ..orders, later: plan.later }))
    } else {
      has_her_next_leg(plan, planned)
    }
}

// A leg sets out from each place where the course before it may leave her. None follows the sea.
pub spec fn leads_on(course: Course, leg: Leg, chart: Chart) -> Bool {
  match chart.goal_at(course.end()) {
    :anchor => every slot: Slot { leg.courses[slot].start() == course.end() }
    :berth(berth) => every slot: Slot {
      leg.courses[slot].start() == chart.quay(berth).slot_point(slot)
    }
    :sea => false
  }
}

// Wherever a leg sets out from, it takes her to the same berth, the same anchorage or the sea.
pub spec fn ends_at_one_stop(leg: Leg, chart: Chart) -> Bool {
  end = leg.courses[0].end()
  every slot: Slot {
    chart.goal_at(leg.courses[slot].end()) == chart.goal_at(end)
      and (chart.goal_at(end) != :anchor or leg.courses[slot].end() == end)
  }
}

// Whether two courses end at the same berth, the same anchorage or the sea.
pub spec fn share_a_stop(one: Course, other: Course, chart: Chart) -> Bool {
  chart.goal_at(one.end()) == chart.goal_at(other.end())
    and (chart.goal_at(one.end()) != :anchor or one.end() == other.end())
}

// A plan has six legs at most, and each sets out from the stop before it.
pub spec fn has_a_sound_plan(boat: Boat, chart: Chart) -> Bool {
  if boat.orders is some(orders) { is_sound(orders, chart) }
}

pub spec fn is_sound(orders: Orders, chart: Chart) -> Bool {
  opaque
  orders.goal == chart.goal_at(orders.course.end())
    and orders.later.size <= 5
    and every index, leg in orders.later {
      before = if index == 0 { orders.course } else { orders.later[index - 1].courses[0] }
      leads_on(before, leg, chart) and ends_at_one_stop(leg, chart)
    }
}

// Whether she has the plan that she had, with its stops and its starts. Only her way to the first
// stop may be new, and only if she's off the old one.
pub spec fn has_her_plan_back(had: Orders?, boat: Boat, chart: Chart) -> Bool {
  if is_shipshape(Boat { ..boat, orders: had }) { return identical(boat.orders, had) }
  was = had else return false
  now = boat.orders else return false
  identical(now, Orders { ..was, course: now.course, progress: 0 })
    and now.course.start() == boat.position
    and share_a_stop(now.course, was.course, chart)
    and keeps_off_shore(now.course.points, chart.seabed)
}

// Whether a plan takes her from where she is to a berth, and then makes the stops of the plan that
// she had, with its starts. Only her ways to the berth and to the first of those may be new.
pub spec fn goes_back_first(
  plan: Orders,
  place: Point,
  berth: Berth,
  had: Orders?,
  chart: Chart,
) -> Bool {
  (plan.goal, plan.start, plan.progress) == (:berth(berth), :when_ready, 0)
    and plan.course.start() == place
    and keeps_off_shore(plan.course.points, chart.seabed)
    and if had is some(was) {
      plan.later.first() is some(leg)
        and leg.start == was.start
        and identical(plan.later[1..], was.later[..])
        and every course in leg.courses {
          share_a_stop(course, was.course, chart) and keeps_off_shore(course.points, chart.seabed)
        }
    } else {
      plan.later.is_empty()
    }
}

// Whether two plans differ in the way that's left to sail, in a later leg, or in a start that
// still matters to this boat.
pub spec fn are_different_plans(one: Orders?, other: Orders?, boat: Boat, now: Minute) -> Bool {
  first = one else return other is not none
  second = other else return true
  first.course.points[first.progress..] != second.course.points[second.progress..]
    or first.later != second.later
    or (first.start != second.start
      and (still_matters(first.start, boat, now) or still_matters(second.start, boat, now)))
}

spec fn still_matters(start: Start, boat: Boat, now: Minute) -> Bool {
  if start is :from(minute) {
    now < minute
  } else {
    start == :at_once and boat.place != :open_water
  }
}

// Whether two records of a boat are the same, but for when her legs start.
pub spec fn differ_only_in_starts(one: Boat, other: Boat) -> Bool {
  plan = one.orders else return identical(one, other)
  retimed = other.orders else return false
  identical(other, Boat { ..one, orders: other.orders })
    and identical(retimed, Orders { ..plan, start: retimed.start, later: retimed.later })
    and retimed.later.size == plan.later.size
    and every index, leg in plan.later { identical(retimed.later[index].courses, leg.courses) }
}

// A boat with orders is on her course, and a boat at sea has neither orders nor fish.
pub spec fn is_shipshape(boat: Boat) -> Bool {
  if is_away(boat) { return boat.orders is none and boat.hold.aboard == 0 }
  orders = boat.orders else return true
  from = orders.course.points.get(orders.progress) else return false
  if boat.position == from { return true }
  to = orders.course.points.get(orders.progress + 1) else return false
  boat.place == :open_water and is_on_step(boat.position, Step { from, to })
}

pub spec fn starts_afresh(boat: Boat) -> Bool {
  due = boat.timetable.first_due
  first_catch = boat.vessel.hull.capacity * (10 + 3 * boat.timetable.first_fuel) / 40
  boat.orders is none
    and boat.position == boat.timetable.anchorage
    and boat.load == 10
    and boat.hold.landed == 0
    and boat.hold.spoiled == 0
    and if due == 0 {
      boat.place == :open_water
        and boat.ice_until == 270
        and boat.fuel == 0
        and boat.hold.aboard == first_catch
    } else {
      boat.place == :at_sea(due) and boat.fuel == boat.timetable.first_fuel
    }
}

// No crate appears or vanishes while she's home, and none is landed except alongside a fish quay.
pub spec fn accounts_for_her_crates(before: Boat, after: Boat) -> Bool {
  is_at_a_crane = after.place is :moored(:market | :pier, _)
  (after.hold.caught == before.hold.caught or is_away(before))
    and (after.hold.landed == before.hold.landed or is_at_a_crane)
    and after.hold.landed >= before.hold.landed
    and after.hold.spoiled >= before.hold.spoiled
}

// Whether a crate or a drum comes across at this minute. Each deck that it crosses slows it.
spec fn is_served(boat: Boat, minute: Int) -> Bool {
  match boat.place {
    :moored(:market, slot) => minute % (2 + slot) == 0
    :moored(:pier, slot) => minute % (5 + slot) == 0
    :moored(:jetty, slot) => minute % (4 + slot) == 0
    else => false
  }
}

// The crane and the pump keep their pace, afloat or not, and nothing else lands fish or adds fuel.
pub spec fn is_worked_on_time(before: Boat, after: Boat, minute: Minute) -> Bool {
  if is_away(before) { return after.hold.landed == before.hold.landed }
  loads = if is_served(after, minute + 1) { 1 } else { 0 }
  if after.place is :moored(:jetty, _) {
    after.fuel == max(before.fuel, min(before.fuel + loads, before.load))
      and after.hold.landed == before.hold.landed
  } else {
    after.fuel == before.fuel
      and after.hold.landed == before.hold.landed + min(loads, before.hold.aboard)
  }
}

// While she's home, time never changes her load, takes her past it, or takes fuel out of her.
pub spec fn keeps_to_her_load(before: Boat, after: Boat) -> Bool {
  is_away(before)
    or (after.load == before.load
      and (after.fuel == before.fuel or before.fuel < after.fuel <= before.load))
}

// Once the ice has gone a crate spoils every 6 minutes, and all that's carried to sea spoils.
pub spec fn spoils_on_time(before: Boat, after: Boat, minute: Minute) -> Bool {
  lost = after.hold.spoiled - before.hold.spoiled
  if is_away(before) { return lost == 0 }
  if is_away(after) { return lost == before.hold.aboard }

  left = before.hold.aboard - (after.hold.landed - before.hold.landed)
  is_due = minute >= before.ice_until and (minute + 1 - before.ice_until) % 6 == 0
  after.ice_until == before.ice_until and lost == if is_due { min(1, left) } else { 0 }
}

// She comes home just when she's due, with 4½ hours of ice and the catch that her fuel bought.
pub spec fn comes_home_on_time(before: Boat, after: Boat, minute: Minute) -> Bool {
  :at_sea(due) = before.place else return true
  if minute + 1 < due { return identical(after, before) }
  after.place == :open_water
    and after.position == before.timetable.anchorage
    and after.ice_until == minute + 1 + 270
    and after.fuel == 0
    and after.load == 10
    and after.hold.aboard == before.vessel.hull.capacity * (10 + 3 * before.fuel) / 40
}

// A raft is three boats deep, and slot 0 is against the wall.
pub spec fn shuts_in(outer: Boat, inner: Boat) -> Bool {
  match inner.place {
    :moored(berth, 0) => outer.place == :moored(berth, 1) or outer.place == :moored(berth, 2)
    :moored(berth, 1) => outer.place == :moored(berth, 2)
    else => false
  }
}

pub spec fn is_shut_in(boat: Boat, boats: [Boat]) -> Bool {
  any other in boats { shuts_in(other, boat) }
}

pub spec fn is_taken(berth: Berth, slot: Slot, boats: [Boat]) -> Bool {
  any boat in boats { boat.place == :moored(berth, slot) }
}

pub spec fn is_at_course_end(boat: Boat) -> Bool {
  boat.orders is some(orders) and orders.progress == orders.course.points.size - 1
}

pub spec fn finds_no_room(boat: Boat, boats: [Boat]) -> Bool {
  is_at_course_end(boat) and boat.orders?.goal is some(:berth(berth)) and is_taken(berth, 2, boats)
}

// What the other boats leave her free to do.
pub spec fn room_among(boats: [Boat], boat: Boat) -> Room {
  opaque
  free_slot = if boat.orders?.goal is some(:berth(berth)) {
    first_free_slot(berth, boats)
  } else {
    none
  }

  Room { is_trapped: is_shut_in(boat, boats), free_slot }
}

spec fn first_free_slot(berth: Berth, boats: [Boat]) -> Slot? {
  if not is_taken(berth, 0, boats) { return 0 }
  if not is_taken(berth, 1, boats) { return 1 }
  if is_taken(berth, 2, boats) { none } else { 2 }
}

// No two boats are ever tied up in the same place.
pub spec fn have_their_own_slots(boats: [Boat]) -> Bool {
  every one in 0..boats.size {
    every other in 0..boats.size {
      one == other
        or boats[one].place is not :moored(_, _)
        or boats[one].place != boats[other].place
    }
  }
}

// Every boat in a raft has the wall or another boat to tie to, so none has slipped out from inside.
pub spec fn rafts_have_no_gaps(boats: [Boat]) -> Bool {
  every boat in boats {
    if boat.place is :moored(berth, slot) and slot > 0 { is_taken(berth, slot - 1, boats) }
  }
}

// An inner boat stays where she is, unless each boat that lay outside her has cast off.
pub spec fn inner_boats_wait(before: [Boat], after: [Boat]) -> Bool {
  after.size == before.size and every inner in 0..before.size {
    every outer in 0..before.size {
      if shuts_in(before[outer], before[inner]) {
        stays_put(before[inner], after[inner]) or after[outer].place == :open_water
      }
    }
  }
}

// A boat that's afloat and wants to go casts off, unless a boat lay outside her at the start of the
// minute or does at its end.
pub spec fn free_boats_leave(before: [Boat], after: [Boat], chart: Chart, minute: Minute) -> Bool {
  after.size == before.size and every id, boat in before {
    if boat.place is :moored(_, _)
        and wants_to_go(boat, minute)
        and not touches_bottom(boat, chart, minute) {
      after[id].place == :open_water or is_shut_in(boat, before) or is_shut_in(boat, after)
    }
  }
}

// A boat that's afloat at the end of her course is done with it, unless her raft was full at the
// start of the minute or is at its end.
pub spec fn boats_arrive(before: [Boat], after: [Boat], chart: Chart, minute: Minute) -> Bool {
  after.size == before.size and every id, boat in before {
    if boat.place == :open_water
        and is_at_course_end(boat)
        and wants_to_go(boat, minute)
        and not touches_bottom(boat, chart, minute) {
      (boat.orders is some(orders) and has_her_next_leg(orders, after[id]))
        or finds_no_room(boat, before)
        or finds_no_room(boat, after)
    }
  }
}
