// The pilot's ways back for Undo: to a course that she has left, or to a berth.
import ./chart { Berth, Chart }
import ./course { Course }
import ./pilot { course_to }
import ./plan { Leg, Orders }
import ./point { Point }
import ./rulebook { goes_back_first, keeps_off_shore, share_a_stop }
import ./seabed { Seabed }
import ./searches { mark_spacing }
import ./steering { go_round, steer_by_channel, steer_for }

// A course to the same stop as one that she left after so many steps. If that was his own, he lays
// it afresh from where she is. If it was drawn, she makes straight for the nearest point of what's
// left of the line, and he only takes her round if the shore or the mud bars that way.
pub fn course_back(
  chart: Chart,
  start: Point,
  left: Course,
  progress: Size,
  is_muddy: fn(Course) -> Bool,
  is_tied_up: Bool = false,
) -> Course? {
  require progress <= left.minutes()
  claim if result is some(laid) { laid.start() == start and share_a_stop(laid, left, chart) }
  claim if result is some(laid) { keeps_off_shore(laid.points, chart.seabed) }

  if is_his_own(left, chart)
      and course_to(chart, start, chart.goal_at(left.end()), is_tied_up: is_tied_up)
        is some(fresh) {
    return fresh
  }

  line = left.points[progress..]
  var course = Course(start)
  if straight_to(start, try nearest_of(line, start), chart.seabed) is some(way)
      and not is_muddy(way) {
    course = way
  } else {
    steer_by_channel(
      edit course,
      chart,
      mark => line.any(point => point.is_within(mark_spacing, mark)),
    )
  }

  nearest = try nearest_of(line, course.end())
  steer_for(edit course, nearest, chart.seabed)
  for point in line[try line.find(nearest)..] {
    if point != course.end() and not course.step_to(point, chart.seabed) {
      go_round(edit course, point, chart.seabed)
    }
  }

  if course.end() != left.end() { return none }
  course.stop_on_arrival(chart)
  course
}

// A plan that returns her to a berth, and goes on with the one that she had there, if any.
pub fn plan_back(chart: Chart, start: Point, berth: Berth, had: Orders?) -> Orders? {
  claim if result is some(plan) { goes_back_first(plan, start, berth, had, chart) }

  course = try course_to(chart, start, :berth(berth))
  onward = had else return Orders { course, goal: :berth(berth) }

  // That plan sets out from this berth, so there's only its level water between her slot and it.
  leg = try Leg.after(
    course,
    chart,
    place => course_back(
      chart,
      place,
      onward.course,
      onward.progress,
      _ => false,
      is_tied_up: true,
    ),
  )
  Orders { course, goal: :berth(berth), later: [Leg { ..leg, start: onward.start }] + onward.later }
}

// One with no steps counts as his, since there's no line in it to go back to.
fn is_his_own(course: Course, chart: Chart) -> Bool {
  course.minutes() == 0
    or course_to(chart, course.start(), chart.goal_at(course.end()), is_tied_up: true) == course
}

fn nearest_of(line: [Point], place: Point) -> Point? {
  line.min_by(point => point.vector().distance(place.vector()))
}

// There's none if the shore is in the way.
fn straight_to(start: Point, end: Point, seabed: Seabed) -> Course? {
  claim if result is some(way) { way.start() == start and keeps_off_shore(way.points, seabed) }

  var way = Course(start)
  way.extend(end, seabed)
  if way.end() == end or way.step_to(end, seabed) { way } else { none }
}
