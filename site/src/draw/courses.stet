// The boats' courses.
import browser
import ../rules/boat { Boat }
import ../rules/forecast { Fix, strandings }
import ../rules/point { Point }
import ../vector { Vector }
import ./shapes { Pen }

const later_color = "#ffd166"

// What's left of her course, as a dotted line in her color.
pub fn draw_orders(pen: Pen, boat: Boat) {
  orders = boat.orders else return
  for point in orders.course.points[orders.progress..] {
    shapes.disc(pen, point.vector(), 2.7, "rgb(255 255 255 / 0.7)")
    shapes.disc(pen, point.vector(), 1.9, boat.vessel.color)
  }
}

// The forecast: a line as far as she'll get, which is red wherever she'll be aground. Her present
// leg is solid and white, and her later legs are dashed and gold.
pub fn draw_track(pen: Pen, fixes: [Fix]) {
  if spots_on(fixes).size < 2 { return }
  first_stop = fixes.find_where(fix => fix.legs_left < fixes[0].legs_left) else fixes.size - 1
  draw_way(pen, spots_on(fixes[first_stop..]), later_color, 3.5, [11.0, 11.0])
  draw_way(pen, spots_on(fixes[..first_stop + 1]), "#fff", 4.5, [])
  shoals = shoals_on(fixes)
  for spot in shoals { shapes.disc(pen, spot, 10.0, "#fff") }
  for spot in shoals { shapes.disc(pen, spot, 8.0, "#d92d16") }
}

fn spots_on(fixes: [Fix]) -> List<Vector> {
  var spots = List<Vector>()
  for fix in fixes {
    if fix.place is :at_sea(_) { break }
    spot = fix.position.vector()
    if spots.last() != spot { spots.push(spot) }
  }

  spots
}

fn draw_way(pen: Pen, spots: [Vector], color: Str, width: F64, dashes: List<F64>) {
  if spots.size < 2 { return }
  pen.set_line_dash(dashes)
  shapes.line(pen, spots, "rgb(8 30 48 / 0.45)", width + 3.0)
  shapes.line(pen, spots, color, width)
  pen.set_line_dash(List<F64>())
  shapes.disc(pen, spots[spots.size - 1], 7.0, color)
}

// The later legs that she won't have sailed when the preview ends, as a thin line.
pub fn draw_legs_beyond(pen: Pen, boat: Boat, last: Fix) {
  orders = boat.orders else return
  for leg in orders.later[max(orders.later.size - last.legs_left, 0)..] {
    shapes.line(pen, leg.courses[1].points.map(point => point.vector()), later_color, 1.5)
  }
}

// Where the next leg would be drawn from.
pub fn draw_last_stop(pen: Pen, stop: Point) {
  shapes.ring(pen, stop.vector(), 37.0, later_color, 3.0)
}

// A faint line, which ends in a ring where the shore stopped it.
pub fn draw_blocked_line(pen: Pen, points: [Point]) {
  end = points.last() else return
  shapes.line(pen, points.map(point => point.vector()), "rgb(255 255 255 / 0.6)", 3.0)
  shapes.ring(pen, end.vector(), 7.0, "#fff", 2.5)
}

pub fn shoals_on(fixes: [Fix]) -> List<Vector> {
  var shoals = List<Vector>()
  for fix in strandings(fixes) {
    spot = fix.position.vector()
    if shoals.last() != spot { shoals.push(spot) }
  }

  shoals
}
