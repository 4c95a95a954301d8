// The pilot's two searches: a coarse one for the channel, and a fine one for a way round the shore.
import ../vector { Vector }
import ./chart { Chart }
import ./point { Point, chart_height, chart_width }
import ./seabed { Seabed }

// The channel is sought on a grid of marks that are this many meters apart.
pub const mark_spacing = 16
const columns = chart_width / mark_spacing
const rows = chart_height / mark_spacing

// A king's moves and a knight's, which together make a course that doesn't zigzag.
const moves = [
  (1, 0), (2, 1), (1, 1), (1, 2), (0, 1), (-1, 2), (-1, 1), (-2, 1), (-1, 0), (-2, -1), (-1, -1),
  (-1, -2), (0, -1), (1, -2), (1, -1), (2, -1),
]

// The marks that lead to one that will do at the least cost, by Dijkstra's search.
pub fn deepest_way(chart: Chart, start: Point, will_do: fn(Point) -> Bool) -> List<Point> {
  first = start.y / mark_spacing * columns + start.x / mark_spacing
  cautions = List.filled_by(columns * rows, mark => caution(chart, point_of(mark)))
  var costs = List.filled(columns * rows, F64.infinity())
  var came_from = List.filled(columns * rows, first)
  var frontier = Heap<(F64, Int)>()
  frontier.push((0.0, first), is_cheaper)
  costs[first] = 0.0
  while frontier.pop(is_cheaper) is some((cost, mark)) {
    if cost > costs[mark] { continue }
    if will_do(point_of(mark)) { return trace_marks(came_from, first, mark) }
    for (east, south) in moves {
      (column, row) = (mark % columns + east, mark / columns + south)
      if not (0 <= column < columns and 0 <= row < rows) { continue }
      next = row * columns + column
      total = cost + F64(east * east + south * south).sqrt() * cautions[next]
      if total < costs[next] {
        (costs[next], came_from[next]) = (total, mark)
        frontier.push((total, next), is_cheaper)
      }
    }
  }

  []
}

fn is_cheaper(a: (F64, Int), b: (F64, Int)) -> Bool { a.0 < b.0 }

// How many meters of deep water the pilot would sail to avoid one meter here. A course cuts the
// corners between marks, so he goes by the highest ground that's near.
fn caution(chart: Chart, point: Point) -> F64 {
  var highest = chart.seabed.height_at(point)
  for corner in [
    Vector(-12.0, -12.0), Vector(12.0, -12.0), Vector(-12.0, 12.0), Vector(12.0, 12.0),
  ] {
    highest = max(highest, chart.seabed.height_at(Point.nearest(point.vector() + corner)))
  }

  1.0 + (F64(max(highest + 120, 0)) / 125.0).powi(4)
}

fn point_of(mark: Int) -> Point {
  Point { x: mark % columns * mark_spacing, y: mark / columns * mark_spacing }
}

// The marks from just after the first to the last, by where the search came to each from.
fn trace_marks(came_from: [Int], first: Int, last: Int) -> List<Point> {
  var way = List<Point>(), mark = last
  while mark != first {
    way.push(point_of(mark))
    mark = came_from[mark]
  }

  way.reversed()
}

const neighbors = [(1, 0), (0, 1), (-1, 0), (0, -1), (1, 1), (-1, 1), (-1, -1), (1, -1)]

// A shortest chain of neighboring meters that are off the shore, by a search back from its end.
pub fn way_by_water(from: Point, to: Point, seabed: Seabed) -> List<Point>? {
  var leads_to = Map<Point, Point>(), frontier = Deque<Point>()
  frontier.push_back(to)
  while not leads_to.has(from) {
    point = try frontier.pop_front()
    for (east, south) in neighbors {
      near = Point.nearest(point.vector() + Vector(F64(east), F64(south)))
      if leads_to.has(near) or seabed.is_shore(near) { continue }
      leads_to[near] = point
      frontier.push_back(near)
    }
  }

  var way = List<Point>(), last = from
  while last != to {
    last = leads_to[last]
    way.push(last)
  }

  way
}
