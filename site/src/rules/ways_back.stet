// The pilot's ways back for Undo: to a course that she has left, or to a berth.
import ./chart { Berth, Chart }
import ./course { Course }
import ./pilot { course_from_stop, course_to }
import ./plan { Leg, Orders }
import ./point { Point }
import ./rulebook { goes_back_first, keeps_off_shore, share_a_stop }
import ./searches { mark_spacing }
import ./steering { go_round, steer_by_channel, steer_for }

// A course to the same stop as one that she left after so many steps. If that was his own, he lays
// it afresh from where she is. If it was drawn, she makes straight for the nearest point of what's
// left of the line, and he only takes her round if the shore or the mud bars that way.
pub fn course_back(
  chart: Chart,
  start: Point,
  left: Course,
  progress: Size,
  is_muddy: fn(Course) -> Bool,
) -> Course? {
  require progress <= left.minutes()
  claim if result is some(laid) { laid.start() == start and share_a_stop(laid, left, chart) }
  claim if result is some(laid) { keeps_off_shore(laid.points, chart.seabed) }

  if is_his_own(left, chart) and course_to(chart, start, chart.goal_at(left.end())) is some(fresh) {
    return fresh
  }

  line = left.points[progress..]
  way = if straight_to(line, start, chart) is some(straight) and not is_muddy(straight) {
    straight
  } else {
    by_channel_to(line, start, chart)
  }

  on_along(line, way, chart)
}

// A plan that returns her to a berth, and goes on with the one that she had there, if any.
pub fn plan_back(chart: Chart, start: Point, berth: Berth, had: Orders?) -> Orders? {
  claim if result is some(plan) { goes_back_first(plan, start, berth, had, chart) }

  course = try course_to(chart, start, :berth(berth))
  onward = had else return Orders { course, goal: :berth(berth) }
  leg = try Leg.after(course, chart, place => course_from_slot(chart, place, onward))
  Orders { course, goal: :berth(berth), later: [Leg { ..leg, start: onward.start }] + onward.later }
}

// A course to the next stop of a plan that sets out from this slot's berth. There's only that
// berth's level water between her and a drawn line, so no mud can bar the straight way to it.
fn course_from_slot(chart: Chart, place: Point, plan: Orders) -> Course? {
  claim if result is some(laid) {
    laid.start() == place and share_a_stop(laid, plan.course, chart)
  }

  claim if result is some(laid) { keeps_off_shore(laid.points, chart.seabed) }

  if is_his_own(plan.course, chart)
      and course_from_stop(chart, place, chart.goal_at(plan.course.end())) is some(fresh) {
    return fresh
  }

  line = plan.course.points[plan.progress..]
  on_along(line, straight_to(line, place, chart) else by_channel_to(line, place, chart), chart)
}

// A course is only its points, so that two orders for the same way are the same order, whoever gave
// them. So he knows his own by laying it again, which is cheap enough for a press of Undo. One with
// no steps counts as his, since there's no line in it to go back to.
fn is_his_own(course: Course, chart: Chart) -> Bool {
  course.minutes() == 0
    or course_from_stop(chart, course.start(), chart.goal_at(course.end())) == course
}

// The way to the nearest point of a line. There's none if the shore is in the way.
fn straight_to(line: [Point], start: Point, chart: Chart) -> Course? {
  claim if result is some(way) {
    way.start() == start and keeps_off_shore(way.points, chart.seabed)
  }

  end = try nearest_of(line, start)
  var way = Course(start)
  way.extend(end, chart.seabed)
  if way.end() == end or way.step_to(end, chart.seabed) { way } else { none }
}

// The way by the deepest water, until it's near a line.
fn by_channel_to(line: [Point], start: Point, chart: Chart) -> Course {
  claim result.start() == start and keeps_off_shore(result.points, chart.seabed)

  var way = Course(start)
  steer_by_channel(edit way, chart, mark => line.any(point => point.is_within(mark_spacing, mark)))
  way
}

// Carries a way on to the nearest point of a line, and along that to its end.
fn on_along(line: [Point], take course: Course, chart: Chart) -> Course? {
  claim if result is some(laid) {
    laid.start() == old course.start()
      and line.last() is some(end)
      and chart.goal_at(laid.end()) == chart.goal_at(end)
      and (chart.goal_at(end) != :anchor or laid.end() == end)
  }

  claim if result is some(laid) and keeps_off_shore(old course.points, chart.seabed) {
    keeps_off_shore(laid.points, chart.seabed)
  }

  nearest = try nearest_of(line, course.end())
  steer_for(edit course, nearest, chart.seabed)
  for point in line[try line.find(nearest)..] {
    if point != course.end() and not course.step_to(point, chart.seabed) {
      go_round(edit course, point, chart.seabed)
    }
  }

  if course.end() != line.last() { return none }
  course.stop_on_arrival(chart)
  course
}

fn nearest_of(line: [Point], place: Point) -> Point? {
  line.min_by(point => point.vector().distance(place.vector()))
}
