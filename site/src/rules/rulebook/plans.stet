// What a plan is, and how a boat follows it.
part of rulebook

// A boat with orders is on her course, and a boat at sea has neither orders nor fish.
pub spec fn is_shipshape(boat: Boat) -> Bool {
  if is_away(boat) { return boat.orders is none and boat.hold.aboard == 0 }
  orders = boat.orders else return true
  from = orders.course.points.get(orders.progress) else return false
  if boat.position == from { return true }
  to = orders.course.points.get(orders.progress + 1) else return false
  boat.place == :open_water and is_on_step(boat.position, Step { from, to })
}

spec fn is_on_step(point: Point, step: Step) -> Bool {
  any meter: Meter { step.at(meter) == point }
}

pub spec fn is_at_course_end(boat: Boat) -> Bool {
  boat.orders is some(orders) and orders.progress == orders.course.points.size - 1
}

// A boat with a course finishes at the crane or the pump first, unless she's told to go at once.
pub spec fn wants_to_go(boat: Boat, minute: Minute) -> Bool {
  orders = boat.orders else return false
  if orders.start is :from(start) and minute < start { return false }
  orders.start == :at_once or not has_work_left(boat)
}

// She only moves when she wants to, and then by one step of her orders: casting off, a stride or
// part of one, or arriving.
pub spec fn moves_only_as_ordered(before: Boat, after: Boat, minute: Minute) -> Bool {
  if is_away(before) { return after.orders is none }
  if stays_put(before, after) and identical(after.orders, before.orders) { return true }
  orders = before.orders else return false
  if not wants_to_go(before, minute) { return false }
  if before.place is :moored(_, _) {
    return after.place == :open_water and identical(after.orders, before.orders)
  }

  if orders.progress + 1 < orders.course.points.size {
    advanced = Orders { ..orders, progress: orders.progress + 1 }
    return after.place == :open_water
      and (identical(after.orders, some(advanced)) or identical(after.orders, before.orders))
  }

  has_her_next_leg(orders, after) and match orders.goal {
    :anchor => stays_put(before, after)
    :sea => after.place is :at_sea(due) and due == minute + 1 + before.timetable.trip_minutes
    :berth(berth) => after.place is :moored(hers, _) and hers == berth
  }
}

// Whether she's done with these orders' present leg. If there's another, it's hers from its first
// step, by its course for the place where she lies, and the rest follow as they did.
pub spec fn has_her_next_leg(ended: Orders, boat: Boat) -> Bool {
  opaque
  leg = ended.later.first() else return boat.orders is none
  orders = boat.orders else return false
  slot = if boat.place is :moored(_, hers) { hers } else { 0 }
  identical(orders.course, leg.courses[slot])
    and orders.course.points[0] == boat.position
    and orders.progress == 0
    and orders.start == leg.start
    and identical(orders.later[..], ended.later[1..])
}

// Whether a boat that had this plan a minute ago is just like one that only had its present leg,
// but for still having the rest. If that leg has ended, she has the next.
pub spec fn is_as_if_by_hand(plan: Orders, planned: Boat, by_hand: Boat) -> Bool {
  identical(planned, Boat { ..by_hand, orders: planned.orders })
    and if by_hand.orders is some(orders) {
      identical(planned.orders, some(Orders { ..orders, later: plan.later }))
    } else {
      has_her_next_leg(plan, planned)
    }
}

// A plan has six legs at most, and each sets out from the stop before it.
pub spec fn has_a_sound_plan(boat: Boat, chart: Chart) -> Bool {
  if boat.orders is some(orders) { is_sound(orders, chart) }
}

pub spec fn is_sound(orders: Orders, chart: Chart) -> Bool {
  opaque
  orders.goal == chart.goal_at(orders.course.end())
    and orders.later.size <= 5
    and every index, leg in orders.later {
      before = if index == 0 { orders.course } else { orders.later[index - 1].courses[0] }
      leads_on(before, leg, chart) and ends_at_one_stop(leg, chart)
    }
}

// A leg sets out from each place where the course before it may leave her. None follows the sea.
pub spec fn leads_on(course: Course, leg: Leg, chart: Chart) -> Bool {
  match chart.goal_at(course.end()) {
    :anchor => every slot: Slot { leg.courses[slot].start() == course.end() }
    :berth(berth) => every slot: Slot {
      leg.courses[slot].start() == chart.quay(berth).slot_point(slot)
    }
    :sea => false
  }
}

// Wherever a leg sets out from, it takes her to the same berth, the same anchorage or the sea.
pub spec fn ends_at_one_stop(leg: Leg, chart: Chart) -> Bool {
  end = leg.courses[0].end()
  every slot: Slot {
    chart.goal_at(leg.courses[slot].end()) == chart.goal_at(end)
      and (chart.goal_at(end) != :anchor or leg.courses[slot].end() == end)
  }
}

// Whether two records of a boat are the same, but for when her legs start.
pub spec fn differ_only_in_starts(one: Boat, other: Boat) -> Bool {
  plan = one.orders else return identical(one, other)
  retimed = other.orders else return false
  identical(other, Boat { ..one, orders: other.orders })
    and identical(retimed, Orders { ..plan, start: retimed.start, later: retimed.later })
    and retimed.later.size == plan.later.size
    and every index, leg in plan.later { identical(retimed.later[index].courses, leg.courses) }
}
