// A course while it's being drawn, and what it would order.
import math { pi }
import ../vector { Vector }
import ./chart { Berth, Chart }
import ./course { Course, stride }
import ./harbor { Harbor }
import ./plan { Leg, Orders, Refusal }
import ./point { Point }
import ./press { Pointer, Press, aimed_at }
import ./rulebook { are_within }

// An arrow key moves the pen this many meters, which is more than a click's wobble.
const key_step = 15.0

// A stroke is straight until it bends by more than this many meters, which allows for a finger.
const stroke_wobble = 25.0

// `trail` follows the pen. The course that's ordered is the trail with its end tidied.
pub type Sketch {
  id: Int,
  press: Press,
  pen: Point,
  pub readonly trail: Course,
  // The berth that the line is drawn from.
  leaves: Berth?,
  // Where the pen has been, if it took her by her tag and has yet to turn.
  first_stroke: List<Point>?,
}

// `start` is where she lies, or the last stop of a plan that the line is to extend.
pub fn Sketch.new(id: Int, start: Point, press: Press, chart: Chart) -> Sketch {
  Sketch {
    id,
    press,
    pen: press.start,
    trail: Course(start),
    leaves: if chart.goal_at(start) is :berth(berth) { some(berth) } else { none },
    first_stroke: if press.target == :tag(id) { some([press.start]) } else { none },
  }
}

pub fn Sketch.follow(edit self, pointer: Pointer, chart: Chart) {
  @press.follow(pointer)
  @move_pen(@press.end, chart)
}

// Her tag may lie anywhere, even ashore, so only the far end of a stroke from it says where she's
// to go. The line runs straight to the pen until that turns on the water, and follows it from
// there.
fn Sketch.move_pen(edit self, pen: Point, chart: Chart) {
  var stroke = @first_stroke.take() else return @draw_to(pen, chart)
  stroke.push(pen)
  @trail = Course(@trail.start())
  if corner_of(stroke) is some(corner) {
    for point in stroke[corner..] { @draw_to(point, chart) }
    return
  }

  @draw_to(pen, chart)
  is_on_the_water = not chart.seabed.is_shore(pen) and not @is_behind_the_raft(chart)
  @first_stroke = if is_on_the_water { stroke } else { [pen] }
}

// The index of the point where a stroke turned, if it has. Going back along it isn't a turn.
fn corner_of(stroke: [Point]) -> Int? {
  offsets = stroke.map(point => point.vector() - stroke[0].vector())
  tip = try offsets.max_by(offset => offset.length())
  across = Vector.at_angle(tip.angle() + pi / 2.0)
  bend = try offsets.max_by(offset => offset.dot(across).abs())
  if bend.dot(across).abs() <= stroke_wobble { return none }
  offsets.find_where(offset => offset == bend or offset == tip)
}

fn Sketch.draw_to(edit self, pen: Point, chart: Chart) {
  @pen = pen
  if @trail.minutes() == 0 and (@press.is_a_click_at(@pen) or @is_behind_the_raft(chart)) { return }
  @trail.retrace(pen)
  @trail.extend(pen, chart.seabed)
}

// A drag may begin on the quay itself, and mustn't take her in to the shallows by its wall first.
fn Sketch.is_behind_the_raft(self, chart: Chart) -> Bool {
  berth = @leaves else return false
  quay = chart.quay(berth)
  aimed_at(chart, @pen) == :berth(berth)
    and (@pen.vector() - quay.slot_point(0).vector()).dot(quay.outward) < 0.0
}

// Keys move a pen that can't be seen, so it isn't let wander ashore.
pub fn Sketch.nudge_pen(edit self, way: Vector, chart: Chart) {
  pen = Point.nearest(@pen.vector() + way * key_step)
  if not chart.seabed.is_shore(pen) { @move_pen(pen, chart) }
}

// Whether a course gets to the quay or the water that the pen is on. One that ends just by a berth
// or the sea is cut where it arrives there.
spec fn Sketch.is_honored_by(self, course: Course, chart: Chart) -> Bool {
  (aim, goal) = (aimed_at(chart, @pen), chart.goal_at(course.end()))
  if aim != :anchor { return goal == aim }
  end = if goal == :anchor { course.end() } else { @trail.end() }
  chart.seabed.is_shore(@pen) or are_within(10, end, @pen)
}

// What comes of lifting the pen. A course replaces her plan, and a leg goes on the end of it.
pub type Outcome = nothing | course(Course) | leg(Leg) | refused(Refusal)

// The preview and the order both go by this, so they can't disagree.
pub fn Sketch.outcome(self, harbor: Harbor, plan_to_extend: Orders?) -> Outcome {
  chart = harbor.chart.value
  if plan_to_extend is some(plan) {
    if @leg(plan, chart) is some(leg) { return :leg(leg) }
    if @goes_nowhere(chart) { return :nothing }
    return :refused(plan.refusal(chart) else :shore_in_the_way)
  }

  if @course(harbor) is some(course) { return :course(course) }
  if @is_blocked(chart) { :refused(:shore_in_the_way) } else { :nothing }
}

// The course that lifting the pen would order. There's none if the pen is back where it began, or
// the shore is in the way.
fn Sketch.course(self, harbor: Harbor) -> Course? {
  // So the harbor will always accept it.
  claim if result is some(drawn) {
    harbor.boats[@id].is_home() and drawn.start() == harbor.boats[@id].position
  }

  claim if result is some(drawn) { @is_honored_by(drawn, harbor.chart.value) }

  boat = harbor.boats[@id]
  if @press.is_a_click_at(@pen) { return none }
  if not boat.is_home() or boat.position != @trail.start() { return none }

  course = try @tidied(harbor.chart.value)
  if course.minutes() == 0 and boat.place != :open_water { none } else { course }
}

// The leg that lifting the pen would add to her plan, if her plan can take one.
fn Sketch.leg(self, plan: Orders, chart: Chart) -> Leg? {
  // So the harbor will always accept it.
  claim if result is some(leg) {
    plan.refusal(chart) is none and leg.can_follow(plan.last_course(), chart)
  }

  claim if result is some(leg) {
    every course in leg.courses { @is_honored_by(course, chart) }
  }

  if plan.refusal(chart) is not none or @goes_nowhere(chart) { return none }
  line = try @tidied(chart)
  Leg.after(plan.last_course(), chart, place => line.joined_from(place, chart))
}

// Whether the pen is back where it began, or the line has never left her stop.
fn Sketch.goes_nowhere(self, chart: Chart) -> Bool {
  @press.is_a_click_at(@pen) or @tidied(chart)?.minutes() == 0
}

// Whether the pen is at a quay or on the water, and the shore keeps her course from getting there.
fn Sketch.is_blocked(self, chart: Chart) -> Bool {
  not @press.is_a_click_at(@pen) and @tidied(chart) is none
}

fn Sketch.tidied(self, chart: Chart) -> Course? {
  claim if result is some(drawn) {
    drawn.start() == @trail.start() and @is_honored_by(drawn, chart)
  }

  aim = aimed_at(chart, @pen)
  var course = @trail
  match aim {
    :berth(berth) => {
      // The trail follows the pen right up to the shore, where she'd ground.
      course.stop_on_entering(point => aimed_at(chart, point) == :berth(berth))
      course.extend(chart.quay(berth).middle(), chart.seabed)
    }
    :sea => course.extend(Point { x: 0, y: @pen.y }, chart.seabed)
    :anchor => {
      // A line that's let go on land anchors her short of it.
      if not course.end().is_within(stride, @pen) and not chart.seabed.is_shore(@pen) {
        return none
      }
    }
  }

  course.stop_on_arrival(chart)
  if aim == :anchor or chart.goal_at(course.end()) == aim { course } else { none }
}
