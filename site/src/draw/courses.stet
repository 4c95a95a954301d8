// The boats' courses.
import browser
import ../rules/boat { Boat }
import ../rules/forecast { Fix, strandings }
import ../rules/point { Point }
import ../vector { Vector }
import ./shapes { Pen }

// What's left of her course, as a dotted line in her color.
pub fn draw_orders(pen: Pen, boat: Boat) {
  orders = boat.orders else return
  for point in orders.course.points[orders.progress..] {
    shapes.disc(pen, point.vector(), 2.7, "rgb(255 255 255 / 0.7)")
    shapes.disc(pen, point.vector(), 1.9, boat.vessel.color)
  }
}

// The forecast: a line as far as she'll get, which is red wherever she'll be aground.
pub fn draw_track(pen: Pen, fixes: [Fix]) {
  var spots = List<Vector>()
  for fix in fixes {
    if fix.place is :at_sea(_) { break }
    spot = fix.position.vector()
    if spots.last() != spot { spots.push(spot) }
  }

  if spots.size < 2 { return }
  shapes.line(pen, spots, "rgb(8 30 48 / 0.45)", 7.5)
  shapes.line(pen, spots, "#fff", 4.5)
  shapes.disc(pen, spots[spots.size - 1], 7.0, "#fff")
  shoals = shoals_on(fixes)
  for spot in shoals { shapes.disc(pen, spot, 10.0, "#fff") }
  for spot in shoals { shapes.disc(pen, spot, 8.0, "#d92d16") }
}

// A faint line, which ends in a ring where the shore stopped it.
pub fn draw_blocked_line(pen: Pen, points: [Point]) {
  end = points.last() else return
  shapes.line(pen, points.map(point => point.vector()), "rgb(255 255 255 / 0.6)", 3.0)
  shapes.ring(pen, end.vector(), 7.0, "#fff", 2.5)
}

pub fn shoals_on(fixes: [Fix]) -> List<Vector> {
  var shoals = List<Vector>()
  for fix in strandings(fixes) {
    spot = fix.position.vector()
    if shoals.last() != spot { shoals.push(spot) }
  }

  shoals
}
