// The pilot lays off a course for anyone who'd rather not draw one. He keeps to the deepest water
// whatever the tide is doing, so a short cut drawn by hand will often beat him.
import ../vector { Vector }
import ./boat { Boat }
import ./chart { Berth, Chart, Goal, Slot }
import ./course { Course, step_toward, stride }
import ./harbor { Harbor, changes_only }
import ./plan { Leg, Orders, place_after }
import ./point { Point, chart_height, chart_width }
import ./rulebook {
  finds_no_room, goes_back_first, is_at_course_end, keeps_off_shore, share_a_stop,
}
import ./seabed { Seabed }

// The pilot searches a grid of marks that are this many meters apart.
const mark_spacing = 16
const columns = chart_width / mark_spacing
const rows = chart_height / mark_spacing

// A king's moves and a knight's, which together make a course that doesn't zigzag.
const moves = [
  (1, 0), (2, 1), (1, 1), (1, 2), (0, 1), (-1, 2), (-1, 1), (-2, 1), (-1, 0), (-2, -1), (-1, -1),
  (-1, -2), (0, -1), (1, -2), (1, -1), (2, -1),
]

const neighbors = [(1, 0), (0, 1), (-1, 0), (0, -1), (1, 1), (-1, 1), (-1, -1), (1, -1)]

// Replaces her plan with his course to the goal. If she's already waiting for room there, she only
// loses her later legs. Returns false if he can't find a course.
pub fn take_to(edit harbor: Harbor, id: Int, goal: Goal) -> Bool {
  require 0 <= id < harbor.boats.size
  spec her = old harbor.boats[id]
  claim if result { harbor.boats[id].orders?.goal == goal } else { identical(harbor, old harbor) }
  claim if result { harbor.boats[id].legs_left() == 1 }

  // A boat that could get her lines ashore already is never taken anywhere first.
  claim if her.place == :open_water
      and goal is :berth(_)
      and harbor.chart.goal_at(her.position) == goal {
    result and is_at_course_end(harbor.boats[id])
  }

  claim if finds_no_room(her, old harbor.boats) and her.orders is some(was) and was.goal == goal {
    result
      and changes_only(id, old harbor, harbor)
      and identical(harbor.boats[id], Boat { ..her, orders: Orders { ..was, later: [] } })
  }

  if harbor.is_standing_off(id) and harbor.boats[id].orders?.goal == goal {
    harbor.keep_legs(id, 1)
    return true
  }

  boat = harbor.boats[id]
  is_tied_up = boat.place is :moored(_, _)
  course =
    course_to(harbor.chart.value, boat.position, goal, is_tied_up: is_tied_up) else return false
  harbor.order(id, course)
  true
}

// His course to the goal from each place where another course may leave her.
pub fn leg_after(before: Course, goal: Goal, chart: Chart) -> Leg? {
  claim if result is some(leg) {
    leg.start == :when_ready and every slot: Slot {
      identical(
        course_to(chart, place_after(before, slot, chart), goal, is_tied_up: true),
        some(leg.courses[slot]),
      )
    }
  }

  Leg.after(before, chart, place => course_to(chart, place, goal, is_tied_up: true))
}

// A boat that's in the berth's reach already has no way to go, unless she's tied up there. Then she
// goes out and back, to let an inner boat go.
pub fn course_to(chart: Chart, start: Point, goal: Goal, is_tied_up: Bool = false) -> Course? {
  claim if result is some(laid) { keeps_off_shore(laid.points, chart.seabed) }
  claim if result is some(laid) { chart.goal_at(laid.end()) == goal }
  claim if result is some(laid) { laid.start() == start }

  var course = Course(start)
  match goal {
    :anchor => return none
    :sea => {
      steer_by_channel(edit course, chart, mark => chart.goal_at(mark) == goal)
      steer_for(edit course, Point { x: 0, y: course.end().y }, chart.seabed)
    }
    :berth(berth) => {
      quay = chart.quay(berth)
      if chart.goal_at(start) == goal {
        if not is_tied_up { return course }
        steer_for(edit course, Point.nearest(quay.wall + quay.outward * 105.0), chart.seabed)
      } else {
        steer_by_channel(edit course, chart, mark => chart.goal_at(mark) == goal)
      }

      steer_for(edit course, quay.middle(), chart.seabed)
    }
  }

  course.stop_on_arrival(chart)
  if chart.goal_at(course.end()) == goal { course } else { none }
}

// A course to the same stop as one that she left after so many steps. If that was his own, he lays
// it afresh from where she is. If it was drawn, she makes straight for the nearest point of what's
// left of the line, and he only takes her round if the shore or the mud bars that way.
pub fn course_back(
  chart: Chart,
  start: Point,
  left: Course,
  progress: Size,
  is_muddy: fn(Course) -> Bool,
  is_tied_up: Bool = false,
) -> Course? {
  require progress <= left.minutes()
  claim if result is some(laid) { laid.start() == start and share_a_stop(laid, left, chart) }
  claim if result is some(laid) { keeps_off_shore(laid.points, chart.seabed) }

  if is_his_own(left, chart)
      and course_to(chart, start, chart.goal_at(left.end()), is_tied_up: is_tied_up)
        is some(fresh) {
    return fresh
  }

  line = left.points[progress..]
  var course = Course(start)
  if straight_to(start, try nearest_of(line, start), chart.seabed) is some(way)
      and not is_muddy(way) {
    course = way
  } else {
    steer_by_channel(
      edit course,
      chart,
      mark => line.any(point => point.is_within(mark_spacing, mark)),
    )
  }

  nearest = try nearest_of(line, course.end())
  steer_for(edit course, nearest, chart.seabed)
  for point in line[try line.find(nearest)..] {
    if point != course.end() and not course.step_to(point, chart.seabed) {
      go_round(edit course, point, chart.seabed)
    }
  }

  if course.end() != left.end() { return none }
  course.stop_on_arrival(chart)
  course
}

// A plan that returns her to a berth, and goes on with the one that she had there, if any.
pub fn plan_back(chart: Chart, start: Point, berth: Berth, had: Orders?) -> Orders? {
  claim if result is some(plan) { goes_back_first(plan, start, berth, had, chart) }

  course = try course_to(chart, start, :berth(berth))
  onward = had else return Orders { course, goal: :berth(berth) }

  // That plan sets out from this berth, so there's only its level water between her slot and it.
  leg = try Leg.after(
    course,
    chart,
    place => course_back(
      chart,
      place,
      onward.course,
      onward.progress,
      _ => false,
      is_tied_up: true,
    ),
  )
  Orders { course, goal: :berth(berth), later: [Leg { ..leg, start: onward.start }] + onward.later }
}

// One with no steps counts as his, since there's no line in it to go back to.
fn is_his_own(course: Course, chart: Chart) -> Bool {
  course.minutes() == 0
    or course_to(chart, course.start(), chart.goal_at(course.end()), is_tied_up: true) == course
}

fn nearest_of(line: [Point], place: Point) -> Point? {
  line.min_by(point => point.vector().distance(place.vector()))
}

// There's none if the shore is in the way.
fn straight_to(start: Point, end: Point, seabed: Seabed) -> Course? {
  claim if result is some(way) { way.start() == start and keeps_off_shore(way.points, seabed) }

  var way = Course(start)
  way.extend(end, seabed)
  if way.end() == end or way.step_to(end, seabed) { way } else { none }
}

// Keeps to the deepest water, as far as a mark that will do.
fn steer_by_channel(edit course: Course, chart: Chart, will_do: fn(Point) -> Bool) {
  claim course.start() == old course.start()
  claim if keeps_off_shore(old course.points, chart.seabed) {
    keeps_off_shore(course.points, chart.seabed)
  }

  for mark in deepest_way(chart, course.end(), will_do) {
    steer_for(edit course, mark, chart.seabed)
  }
}

// Goes straight on until the mark is within a stride, or a step would end on the shore. If a step
// would cross it, he goes round.
fn steer_for(edit course: Course, mark: Point, seabed: Seabed) {
  claim course.start() == old course.start()
  claim if keeps_off_shore(old course.points, seabed) { keeps_off_shore(course.points, seabed) }

  var next = course.end()
  while not next.is_within(stride, mark) {
    next = step_toward(next, mark)
    if seabed.is_shore(next) { return }
    if not course.step_to(next, seabed) { go_round(edit course, next, seabed) }
  }
}

// Each step goes as far along the way as it can.
fn go_round(edit course: Course, target: Point, seabed: Seabed) {
  claim course.start() == old course.start()
  claim if keeps_off_shore(old course.points, seabed) { keeps_off_shore(course.points, seabed) }

  way = way_by_water(course.end(), target, seabed) else return
  while course.end() != target {
    for point in reverse way {
      if course.step_to(point, seabed) { break }
    }
  }
}

// A shortest chain of neighboring meters that are off the shore, by a search back from its end.
fn way_by_water(from: Point, to: Point, seabed: Seabed) -> List<Point>? {
  var leads_to = Map<Point, Point>(), frontier = Deque<Point>()
  frontier.push_back(to)
  while not leads_to.has(from) {
    point = try frontier.pop_front()
    for (east, south) in neighbors {
      near = Point.nearest(point.vector() + Vector(F64(east), F64(south)))
      if leads_to.has(near) or seabed.is_shore(near) { continue }
      leads_to[near] = point
      frontier.push_back(near)
    }
  }

  var way = List<Point>(), last = from
  while last != to {
    last = leads_to[last]
    way.push(last)
  }

  way
}

// The marks that lead to one that will do at the least cost, by Dijkstra's search.
fn deepest_way(chart: Chart, start: Point, will_do: fn(Point) -> Bool) -> List<Point> {
  first = start.y / mark_spacing * columns + start.x / mark_spacing
  cautions = List.filled_by(columns * rows, mark => caution(chart, point_of(mark)))
  var costs = List.filled(columns * rows, F64.infinity())
  var came_from = List.filled(columns * rows, first)
  var frontier = Heap<(F64, Int)>()
  frontier.push((0.0, first), is_cheaper)
  costs[first] = 0.0
  while frontier.pop(is_cheaper) is some((cost, mark)) {
    if cost > costs[mark] { continue }
    if will_do(point_of(mark)) { return way_back(came_from, first, mark) }
    for (east, south) in moves {
      (column, row) = (mark % columns + east, mark / columns + south)
      if not (0 <= column < columns and 0 <= row < rows) { continue }
      next = row * columns + column
      total = cost + F64(east * east + south * south).sqrt() * cautions[next]
      if total < costs[next] {
        (costs[next], came_from[next]) = (total, mark)
        frontier.push((total, next), is_cheaper)
      }
    }
  }

  []
}

fn is_cheaper(a: (F64, Int), b: (F64, Int)) -> Bool { a.0 < b.0 }

// How many meters of deep water the pilot would sail to avoid one meter here. A course cuts the
// corners between marks, so he goes by the highest ground that's near.
fn caution(chart: Chart, point: Point) -> F64 {
  var highest = chart.seabed.height_at(point)
  for corner in [
    Vector(-12.0, -12.0), Vector(12.0, -12.0), Vector(-12.0, 12.0), Vector(12.0, 12.0),
  ] {
    highest = max(highest, chart.seabed.height_at(Point.nearest(point.vector() + corner)))
  }

  1.0 + (F64(max(highest + 120, 0)) / 125.0).powi(4)
}

fn point_of(mark: Int) -> Point {
  Point { x: mark % columns * mark_spacing, y: mark / columns * mark_spacing }
}

fn way_back(came_from: [Int], first: Int, last: Int) -> List<Point> {
  var way = List<Point>(), mark = last
  while mark != first {
    way.push(point_of(mark))
    mark = came_from[mark]
  }

  way.reversed()
}
