// The boats' courses.
import browser
import ../rules/boat { Boat }
import ./shapes { Pen }

// What's left of her course, as a dotted line in her color.
pub fn draw_orders(pen: Pen, boat: Boat) {
  orders = boat.orders else return
  for point in orders.course.points[orders.progress..] {
    shapes.disc(pen, point.vector(), 2.7, "rgb(255 255 255 / 0.7)")
    shapes.disc(pen, point.vector(), 1.9, boat.vessel.color)
  }
}
