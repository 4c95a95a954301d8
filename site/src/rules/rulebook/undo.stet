// What counts as an order, and what she gets when it's taken back.
part of rulebook

// Whether two plans differ in the way that's left to sail, in a later leg, or in a start that
// still matters to this boat.
pub spec fn are_different_plans(one: Orders?, other: Orders?, boat: Boat, now: Minute) -> Bool {
  first = one else return other is not none
  second = other else return true
  first.course.points[first.progress..] != second.course.points[second.progress..]
    or first.later != second.later
    or (first.start != second.start
      and (still_matters(first.start, boat, now) or still_matters(second.start, boat, now)))
}

spec fn still_matters(start: Start, boat: Boat, now: Minute) -> Bool {
  if start is :from(minute) {
    now < minute
  } else {
    start == :at_once and boat.place != :open_water
  }
}

// Whether she has the plan that she had, with its stops and its starts. Only her way to the first
// stop may be new, and only if she's off the old one.
pub spec fn has_her_plan_back(had: Orders?, boat: Boat, chart: Chart) -> Bool {
  if is_shipshape(Boat { ..boat, orders: had }) { return identical(boat.orders, had) }
  was = had else return false
  now = boat.orders else return false
  identical(now, Orders { ..was, course: now.course, progress: 0 })
    and now.course.start() == boat.position
    and share_a_stop(now.course, was.course, chart)
    and keeps_off_shore(now.course.points, chart.seabed)
}

// Whether a plan takes her from where she is to a berth, and then makes the stops of the plan that
// she had, with its starts. Only her ways to the berth and to the first of those may be new.
pub spec fn goes_back_first(
  plan: Orders,
  place: Point,
  berth: Berth,
  had: Orders?,
  chart: Chart,
) -> Bool {
  (plan.goal, plan.start, plan.progress) == (:berth(berth), :when_ready, 0)
    and plan.course.start() == place
    and keeps_off_shore(plan.course.points, chart.seabed)
    and if had is some(was) {
      plan.later.first() is some(leg)
        and leg.start == was.start
        and identical(plan.later[1..], was.later[..])
        and every course in leg.courses {
          share_a_stop(course, was.course, chart) and keeps_off_shore(course.points, chart.seabed)
        }
    } else {
      plan.later.is_empty()
    }
}

// Whether two courses end at the same berth, the same anchorage or the sea.
pub spec fn share_a_stop(one: Course, other: Course, chart: Chart) -> Bool {
  chart.goal_at(one.end()) == chart.goal_at(other.end())
    and (chart.goal_at(one.end()) != :anchor or one.end() == other.end())
}
