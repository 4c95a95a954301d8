// A boat's orders: the leg that she's on, and those that come after it.
import ./chart { Chart, Goal, Slot, raft_size }
import ./course { Course }
import ./point { Point }
import ./rulebook { ends_at_one_stop, is_sound, leads_on }
import ./tide { Minute }

pub const most_legs = 6

// A boat is ready once the crane or the pump has finished with her. One that starts from a minute
// waits for that as well.
pub type Start = when_ready | from(Minute) | at_once

// Nobody knows yet which slot she'll get at the stop before it, so a later leg has a course from
// each. From an anchorage they're all the same.
pub type Courses = List<Course> where it.size == raft_size
pub data Leg { courses: Courses, start: Start = :when_ready }

// She has covered `progress` whole steps of the course, and perhaps part of the next.
pub data Orders {
  course: Course,
  goal: Goal,
  start: Start = :when_ready,
  progress: Size = 0,
  later: List<Leg> = [],
}

// Where she'll lie once she has sailed a course, if this is the slot that she gets.
pub fn place_after(course: Course, slot: Slot, chart: Chart) -> Point {
  :berth(berth) = chart.goal_at(course.end()) else return course.end()
  chart.quay(berth).slot_point(slot)
}

// A leg with a course from each place where the one before it may leave her. There's none if any of
// them can't be laid.
pub fn Leg.after(before: Course, chart: Chart, lay_from: fn(Point) -> Course?) -> Leg? {
  var courses = List<Course>()
  for slot in 0..raft_size { courses.push(try lay_from(place_after(before, slot, chart))) }
  Leg { courses }
}

// Whether it sets out from wherever a course leaves her, and all its own courses end alike.
pub fn Leg.can_follow(self, course: Course, chart: Chart) -> Bool {
  claim result == (leads_on(course, self, chart) and ends_at_one_stop(self, chart))

  if chart.goal_at(course.end()) == :sea { return false }
  goal = chart.goal_at(@courses[0].end())
  for slot, hers in @courses {
    if hers.start() != place_after(course, slot, chart) { return false }
    if chart.goal_at(hers.end()) != goal { return false }
    if goal == :anchor and hers.end() != @courses[0].end() { return false }
  }

  true
}

// Whether it's a plan that a boat may have.
pub fn Orders.holds_together(self, chart: Chart) -> Bool {
  claim result == is_sound(self, chart)

  if @goal != chart.goal_at(@course.end()) or 1 + @later.size > most_legs { return false }
  for index, leg in @later {
    before = if index == 0 { @course } else { @later[index - 1].courses[0] }
    if not leg.can_follow(before, chart) { return false }
  }

  true
}

// A course to her last stop.
pub fn Orders.last_course(self) -> read Course {
  if @later.is_empty() { @course } else { @later[@later.size - 1].courses[0] }
}

// Where a line that's drawn on from her plan begins: her anchorage, or the middle of the raft.
pub fn Orders.last_stop(self, chart: Chart) -> Point { place_after(@last_course(), 1, chart) }

pub fn Orders.is_full(self) -> Bool { 1 + @later.size >= most_legs }

// Why an order can't be given, or can't be taken back.
pub type Refusal = plan_is_full | at_sea_by_then | shore_in_the_way | no_way_there | no_way_back

// Why no leg can be added, if none can.
pub fn Orders.refusal(self, chart: Chart) -> Refusal? {
  claim (result is none) == (@later.size < 5 and chart.goal_at(@last_course().end()) != :sea)
  claim result is none | some(:plan_is_full | :at_sea_by_then)

  if @is_full() { return :plan_is_full }
  if chart.goal_at(@last_course().end()) == :sea { :at_sea_by_then } else { none }
}

// Goes on to the next leg, now that this one has ended in a slot, or in slot 0 if she has anchored.
pub fn Orders.begin_next_leg(edit self, slot: Slot, chart: Chart) {
  require not @later.is_empty()
  claim if is_sound(old self, chart) {
    is_sound(self, chart) and @course.start() == place_after(old @course, slot, chart)
  }

  leg = @later.remove(0)
  @course = leg.courses[slot]
  @goal = chart.goal_at(@course.end())
  @start = leg.start
  @progress = 0
}
