// A course is where a boat will be after each minute that she spends under way.
import ./chart { Chart }
import ./point { Point }
import ./rulebook { are_within, keeps_off_shore, touches_shore }
import ./seabed { Seabed }
import ./step { Step }

// The meters that a boat makes in a minute. Rounding to whole meters can add a little.
pub const stride = 10
pub const longest_stride = stride + 1

pub type Course { pub readonly points: List<Point> }
  claim @points.size >= 1
  // However fast the pointer moved, no step is over 11 m.
  claim every index in 1..@points.size { are_within(11, @points[index - 1], @points[index]) }

pub fn Course.new(start: Point) -> Course { Course { points: [start] } }

pub fn Course.start(self) -> Point { @points[0] }
pub fn Course.end(self) -> Point { @points[@points.size - 1] }
pub fn Course.minutes(self) -> Int { @points.size - 1 }

pub fn Course.step(self, index: Int) -> Step {
  Step { from: @points[index], to: @points[index + 1] }
}

// Goes straight on until the target is within a stride, or the shore is in the way.
pub fn Course.extend(edit self, target: Point, seabed: Seabed) {
  claim @points.starts_with(old @points)
  claim every index in old @points.size..@points.size { not seabed.is_shore(@points[index]) }
  claim if keeps_off_shore(old @points, seabed) { keeps_off_shore(@points, seabed) }
  claim are_within(10, @end(), target) or any next: Point {
    are_within(11, @end(), next) and touches_shore(Step { from: @end(), to: next }, seabed)
  }

  while not @end().is_within(stride, target) {
    next = step_toward(@end(), target)
    if not @step_to(next, seabed) { return }
  }
}

// Adds a step, or returns false if it's too long or the shore is in its way.
pub fn Course.step_to(edit self, next: Point, seabed: Seabed) -> Bool {
  spec step = Step { from: old @end(), to: next }
  claim result == (are_within(11, step.from, next) and not touches_shore(step, seabed))
  claim @points == if result { old @points + [next] } else { old @points }
  claim if result { not seabed.is_shore(next) } by { prove step.at(11) == next }

  is_fair =
    @end().is_within(longest_stride, next) and Step { from: @end(), to: next }.is_off_shore(seabed)
  if is_fair { @points.push(next) }
  is_fair
}

// This course from another place in the berth where it starts: straight to where it leaves that
// berth, and along it from there. There's none if the shore is in the way.
pub fn Course.joined_from(self, place: Point, chart: Chart) -> Course? {
  claim if result is some(joined) { joined.start() == place and joined.end() == @end() }
  claim if result is some(joined) and keeps_off_shore(@points, chart.seabed) {
    keeps_off_shore(joined.points, chart.seabed)
  }

  if place == @start() { return self }
  berth = chart.goal_at(@start())
  outside = try @points.find_where(point => chart.goal_at(point) != berth)
  var course = Course(place)
  course.extend(@points[outside], chart.seabed)
  for point in @points[outside..] {
    if point != course.end() and not course.step_to(point, chart.seabed) { return none }
  }

  course
}

pub fn step_toward(from: Point, target: Point) -> Point {
  claim from.is_within(longest_stride, result)

  share = F64(stride) / from.vector().distance(target.vector())
  next = Point.nearest(from.vector().toward(target.vector(), share))
  if not from.is_within(longest_stride, next) { panic("rounding adds less than a meter") }
  next
}

// Drawing back along the last few strides rubs them out.
pub fn Course.retrace(edit self, pen: Point) {
  claim (old @points).starts_with(@points)
  claim @points.size >= old @points.size - 4
  claim if @points.size < old @points.size { are_within(6, @end(), pen) }
  claim every index in max(0, old @points.size - 5)..@points.size - 1 {
    not are_within(6, @points[index], pen)
  }

  for index in max(0, @points.size - 5)..@points.size - 1 {
    if @points[index].is_within(stride / 2 + 1, pen) {
      @points.truncate(index + 1)
      return
    }
  }
}

// A course ends at the edge of the sea, or where the boat's lines first reach her berth, so that
// she never rams the raft.
pub fn Course.stop_on_arrival(edit self, chart: Chart) {
  claim (old @points).starts_with(@points)
  spec bound_for = chart.goal_at(old @end())
  claim every point in (old @points)[@points.size - 1..] { chart.goal_at(point) == bound_for }
  claim chart.goal_at(@end()) == bound_for
  claim if bound_for == :anchor {
    @points == old @points
  } else {
    @points.size == 1 or chart.goal_at(@points[@points.size - 2]) != bound_for
  }

  goal = chart.goal_at(@end())
  if goal != :anchor { @stop_on_entering(point => chart.goal_at(point) == goal) }
}

// Cuts a course that ends in an area back to where it last came in.
pub fn Course.stop_on_entering(edit self, is_inside: fn(Point) -> Bool) {
  while @points.size > 1 and is_inside(@points[@points.size - 2]) {
    @points.truncate(@points.size - 1)
  }
}
