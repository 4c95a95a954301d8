// The pilot lays off a course for anyone who'd rather not draw one. He keeps to the deepest water
// whatever the tide is doing, so a short cut drawn by hand will often beat him.
import ../vector { Vector }
import ./chart { Chart, Goal }
import ./course { Course }
import ./point { Point, chart_height, chart_width }
import ./rulebook { keeps_off_shore }

// The pilot searches a grid of marks that are this many meters apart.
const mark_spacing = 16
const columns = chart_width / mark_spacing
const rows = chart_height / mark_spacing

// A king's moves and a knight's, which together make a course that doesn't zigzag.
const moves = [
  (1, 0), (2, 1), (1, 1), (1, 2), (0, 1), (-1, 2), (-1, 1), (-2, 1), (-1, 0), (-2, -1), (-1, -1),
  (-1, -2), (0, -1), (1, -2), (1, -1), (2, -1),
]

// For a boat that's at the berth already, the course goes out and back, to let an inner boat go.
pub fn course_to(chart: Chart, start: Point, goal: Goal) -> Course? {
  claim if result is some(laid) { keeps_off_shore(laid.points, chart.seabed) }

  var course = Course(start)
  match goal {
    :anchor => return none
    :sea => {
      for mark in deepest_way(chart, start, goal) { course.extend(mark, chart.seabed) }
      course.extend(Point { x: 0, y: course.end().y }, chart.seabed)
    }
    :berth(berth) => {
      quay = chart.quay(berth)
      if chart.goal_at(start) == goal {
        course.extend(Point.nearest(quay.wall + quay.outward * 105.0), chart.seabed)
      } else {
        for mark in deepest_way(chart, start, goal) { course.extend(mark, chart.seabed) }
      }

      course.extend(quay.middle(), chart.seabed)
    }
  }

  course.stop_on_arrival(chart)
  if chart.goal_at(course.end()) == goal { course } else { none }
}

// The marks that lead to the goal at the least cost, by Dijkstra's search.
fn deepest_way(chart: Chart, start: Point, goal: Goal) -> List<Point> {
  first = start.y / mark_spacing * columns + start.x / mark_spacing
  cautions = List.filled_by(columns * rows, mark => caution(chart, point_of(mark)))
  var costs = List.filled(columns * rows, F64.infinity())
  var came_from = List.filled(columns * rows, first)
  var frontier = Heap<(F64, Int)>()
  frontier.push((0.0, first), is_cheaper)
  costs[first] = 0.0
  while frontier.pop(is_cheaper) is some((cost, mark)) {
    if cost > costs[mark] { continue }
    if chart.goal_at(point_of(mark)) == goal { return way_back(came_from, first, mark) }
    for (east, south) in moves {
      (column, row) = (mark % columns + east, mark / columns + south)
      if not (0 <= column < columns and 0 <= row < rows) { continue }
      next = row * columns + column
      total = cost + F64(east * east + south * south).sqrt() * cautions[next]
      if total < costs[next] {
        (costs[next], came_from[next]) = (total, mark)
        frontier.push((total, next), is_cheaper)
      }
    }
  }

  []
}

fn is_cheaper(a: (F64, Int), b: (F64, Int)) -> Bool { a.0 < b.0 }

// How many meters of deep water the pilot would sail to avoid one meter here. A course cuts the
// corners between marks, so he goes by the highest ground that's near.
fn caution(chart: Chart, point: Point) -> F64 {
  var highest = chart.seabed.height_at(point)
  for corner in [
    Vector(-12.0, -12.0), Vector(12.0, -12.0), Vector(-12.0, 12.0), Vector(12.0, 12.0),
  ] {
    highest = max(highest, chart.seabed.height_at(Point.nearest(point.vector() + corner)))
  }

  1.0 + (F64(max(highest + 120, 0)) / 125.0).powi(4)
}

fn point_of(mark: Int) -> Point {
  Point { x: mark % columns * mark_spacing, y: mark / columns * mark_spacing }
}

fn way_back(came_from: [Int], first: Int, last: Int) -> List<Point> {
  var way = List<Point>(), mark = last
  while mark != first {
    way.push(point_of(mark))
    mark = came_from[mark]
  }

  way.reversed()
}
