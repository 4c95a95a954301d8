// The pilot lays off a course for anyone who'd rather not draw one. He keeps to the deepest water
// whatever the tide is doing, so a short cut drawn by hand will often beat him.
import ./boat { Boat }
import ./chart { Berth, Chart, Goal, Slot }
import ./course { Course }
import ./harbor { Harbor, changes_only }
import ./plan { Leg, Orders, place_after }
import ./point { Point }
import ./rulebook { finds_no_room, is_at_course_end, keeps_off_shore }
import ./steering { steer_by_channel, steer_for }

// A boat that goes out and back turns this many meters from the wall.
const offing = 105.0

// Replaces her plan with his course to the goal. If she's already waiting for room there, she only
// loses her later legs. Returns false if he can't find a course.
pub fn take_to(edit harbor: Harbor, id: Int, goal: Goal) -> Bool {
  require 0 <= id < harbor.boats.size
  spec her = old harbor.boats[id]
  claim if result { harbor.boats[id].orders?.goal == goal } else { identical(harbor, old harbor) }
  claim if result { harbor.boats[id].legs_left() == 1 }

  // A boat that could get her lines ashore already is never taken anywhere first.
  claim if her.place == :open_water
      and goal is :berth(_)
      and harbor.chart.goal_at(her.position) == goal {
    result and is_at_course_end(harbor.boats[id])
  }

  claim if finds_no_room(her, old harbor.boats) and her.orders is some(was) and was.goal == goal {
    result
      and changes_only(id, old harbor, harbor)
      and identical(harbor.boats[id], Boat { ..her, orders: Orders { ..was, later: [] } })
  }

  if harbor.is_standing_off(id) and harbor.boats[id].orders?.goal == goal {
    harbor.keep_legs(id, 1)
    return true
  }

  (boat, chart) = (harbor.boats[id], harbor.chart.value)
  course = if boat.place is :moored(_, _) {
    course_from_stop(chart, boat.position, goal)
  } else {
    course_to(chart, boat.position, goal)
  }

  harbor.order(id, course else return false)
  true
}

// His course to the goal from each place where another course may leave her.
pub fn leg_after(before: Course, goal: Goal, chart: Chart) -> Leg? {
  claim if result is some(leg) {
    leg.start == :when_ready and every slot: Slot {
      identical(
        course_from_stop(chart, place_after(before, slot, chart), goal),
        some(leg.courses[slot]),
      )
    }
  }

  Leg.after(before, chart, place => course_from_stop(chart, place, goal))
}

// His course from a slot or an anchorage. If it's to the berth where she lies, she goes out and
// back, to let an inner boat go.
pub fn course_from_stop(chart: Chart, stop: Point, goal: Goal) -> Course? {
  claim if result is some(laid) { keeps_off_shore(laid.points, chart.seabed) }
  claim if result is some(laid) { chart.goal_at(laid.end()) == goal }
  claim if result is some(laid) { laid.start() == stop }

  if goal is :berth(berth) and chart.goal_at(stop) == goal {
    out_and_back(chart, stop, berth)
  } else {
    course_to(chart, stop, goal)
  }
}

fn out_and_back(chart: Chart, start: Point, berth: Berth) -> Course? {
  quay = chart.quay(berth)
  var course = Course(start)
  steer_for(edit course, Point.nearest(quay.wall + quay.outward * offing), chart.seabed)
  steer_for(edit course, quay.middle(), chart.seabed)
  arriving_at(:berth(berth), course, chart)
}

// His course by the channel. A boat that's in the berth's reach already has no way to go.
pub fn course_to(chart: Chart, start: Point, goal: Goal) -> Course? {
  claim if result is some(laid) { keeps_off_shore(laid.points, chart.seabed) }
  claim if result is some(laid) { chart.goal_at(laid.end()) == goal }
  claim if result is some(laid) { laid.start() == start }

  var course = Course(start)
  match goal {
    :anchor => return none
    :sea => {
      steer_by_channel(edit course, chart, mark => chart.goal_at(mark) == goal)
      steer_for(edit course, Point { x: 0, y: course.end().y }, chart.seabed)
    }
    :berth(berth) => {
      if chart.goal_at(start) == goal { return course }
      steer_by_channel(edit course, chart, mark => chart.goal_at(mark) == goal)
      steer_for(edit course, chart.quay(berth).middle(), chart.seabed)
    }
  }

  arriving_at(goal, course, chart)
}

// Ends a course where it reaches the goal. There's none if it doesn't.
fn arriving_at(goal: Goal, take course: Course, chart: Chart) -> Course? {
  course.stop_on_arrival(chart)
  if chart.goal_at(course.end()) == goal { course } else { none }
}
