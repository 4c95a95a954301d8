// One press on the chart: what it's on, and whether it's a click or a drag.
import ../vector { Vector }
import ./chart { Berth, Chart, Goal }
import ./harbor { Harbor }
import ./plan { Orders }
import ./point { Point }

// A press that wanders less than this many meters is only a click.
pub const click_wobble = 14

// A finger that never strays more than 15 pixels from where it pressed has tapped. The hundredth is
// for the browser's rounding.
const tap_pixels = 15.01

// A boat is picked up from this many meters away. A finger is less exact than a mouse.
const mouse_reach = 42
const finger_reach = 60

// The back corners of a quay are within this many meters of the middle of its wall.
const quay_reach = 87

// A press this near the anchorage where her plan ends is aimed at it, even with a finger.
const anchorage_reach = 60

// Where a pointer is on the chart. For a finger, there's also where it is in the window, in pixels.
pub data Pointer { point: Point, finger: Vector? = none }

// A boat can be picked up by her tag too, which is the easier target in a raft.
pub type Target = hull(id: Int) | tag(id: Int) | no_boat

// `tag` is the id of the boat whose tag is under the pointer.
pub fn target_of(pointer: Pointer, tag: Int?, harbor: Harbor) -> Target {
  if tag is some(id) { return :tag(id) }
  reach: u16 = if pointer.finger is none { mouse_reach } else { finger_reach }
  :hull(boat_near(harbor, pointer.point, reach) else return :no_boat)
}

// The nearest boat that's within so many meters of a point.
fn boat_near(harbor: Harbor, point: Point, meters: u16) -> Int? {
  near = harbor.ids_at_home().filter(id => harbor.boats[id].position.is_within(meters, point))
  near.min_by(id => harbor.boats[id].position.vector().distance(point.vector()))
}

pub type Press {
  pub readonly target: Target,
  pub readonly start: Point,
  // Where the pointer counts as being now.
  pub readonly end: Point,
  // Where a finger pressed in the window, until it has strayed too far for a tap.
  tap: Vector?,
}

pub fn Press.new(pointer: Pointer, target: Target) -> Press {
  Press { target, start: pointer.point, end: pointer.point, tap: pointer.finger }
}

pub fn Press.boat(self) -> Int? {
  match @target {
    :hull(id) | :tag(id) => id
    :no_boat => none
  }
}

// Until a finger has strayed too far for a tap, it counts as being just where it pressed.
pub fn Press.follow(edit self, pointer: Pointer) {
  is_tapping =
    @tap is some(tap) and pointer.finger is some(finger) and tap.distance(finger) <= tap_pixels
  if not is_tapping { (@end, @tap) = (pointer.point, none) }
}

// Whether it would only be a click, if it were let go now.
pub fn Press.is_a_click(self) -> Bool { @is_a_click_at(@end) }
pub fn Press.is_a_click_at(self, point: Point) -> Bool { point.is_within(click_wobble, @start) }

// The berth or the sea that it would ask the pilot for, if it were let go now.
pub fn Press.goal_clicked(self, chart: Chart) -> Goal? {
  goal = aimed_at(chart, @end)
  if goal != :anchor and @is_a_click() { goal } else { none }
}

pub fn Press.is_at_last_stop(self, plan: Orders, chart: Chart) -> Bool {
  stop = plan.last_stop(chart)
  goal = chart.goal_at(stop)
  if goal is :berth(_) {
    aimed_at(chart, @start) == goal
  } else {
    @start.is_within(anchorage_reach, stop)
  }
}

// The quay and its signboard count as part of a berth, so that nobody has to aim finely.
pub fn aimed_at(chart: Chart, point: Point) -> Goal {
  for berth in Berth.all {
    if point.is_within(quay_reach, Point.nearest(chart.quay(berth).wall)) { return :berth(berth) }
  }

  chart.goal_at(point)
}
