// One boat, and what a minute does to her.
import ./chart { Berth, Chart, Goal, Slot }
import ./course { Course }
import ./fleet { Drums, Vessel, full_tanks }
import ./hold { Crates, Hold }
import ./point { Point }
import ./tide { Minute }

// A catch keeps this long after the boat comes home. Then a crate spoils every few minutes.
pub const ice_minutes = 270
pub const minutes_to_spoil_a_crate = 6

pub type Place = at_sea(due: Int) | open_water | moored(berth: Berth, slot: Slot)

// A boat is ready once the crane or the pump has finished with her.
pub type Start = when_ready | from(Minute)

// She has covered `progress` minutes of the course.
pub data Orders { course: Course, goal: Goal, start: Start = :when_ready, progress: Size = 0 }

// When a boat first comes home and with what, how long each later trip takes, and where she
// anchors.
pub data Timetable { first_due: Minute, first_fuel: Drums, trip_minutes: Minute, anchorage: Point }

pub data Boat {
  key vessel: Vessel,
  timetable: Timetable,
  place: Place,
  position: Point,
  fuel: Drums,
  hold: Hold = Hold(),
  orders: Orders? = none,
  ice_until: Int = 0,
  mud_minutes: Int = 0,
}

pub fn Boat.new(vessel: Vessel, timetable: Timetable) -> Boat {
  Boat {
    vessel,
    timetable,
    place: :at_sea(timetable.first_due),
    position: timetable.anchorage,
    fuel: timetable.first_fuel,
  }
}

pub fn Boat.draft(self) -> Int { @vessel.hull.draft(@hold.aboard, @fuel) }
pub fn Boat.is_home(self) -> Bool { @place is not :at_sea(_) }

// This is never stored, so it can't fall behind the tide or the cargo.
pub fn Boat.is_aground(self, chart: Chart, minute: Minute) -> Bool {
  spec keel = chart.tide.level(minute) - @draft()
  claim result == (@is_home() and keel < chart.seabed.height_at(@position))

  @is_home() and chart.depth(@position, minute) < @draft()
}

// Whether the crane or the pump is still at work on her.
pub fn Boat.is_working(self) -> Bool {
  :moored(berth, _) = @place else return false
  if berth.sells_fuel { @fuel < full_tanks } else { @hold.aboard > 0 }
}

pub fn Boat.needs_orders(self) -> Bool { @is_home() and @orders is none and not @is_working() }

pub fn Boat.is_due_to_move(self, minute: Minute) -> Bool {
  orders = @orders else return false
  match orders.start {
    :when_ready => not @is_working()
    :from(start) => minute >= start
  }
}

// What the other boats leave her free to do. `free_slot` is at the berth that she's bound for.
pub data Room { is_trapped: Bool = false, free_slot: Slot? = none }

// A minute aground is a minute on the mud, in which she goes nowhere. No other minute counts.
pub spec fn obeys_the_water(before: Boat, after: Boat, chart: Chart, minute: Minute) -> Bool {
  if before.is_aground(chart, minute) {
    stays_put(before, after) and after.mud_minutes == before.mud_minutes + 1
  } else {
    after.mud_minutes == before.mud_minutes
  }
}

pub spec fn stays_put(before: Boat, after: Boat) -> Bool {
  after.place == before.place and after.position == before.position
}

// Nothing but the mud stops a boat that's under way.
pub spec fn sails_if_afloat(before: Boat, after: Boat, chart: Chart, minute: Minute) -> Bool {
  orders = before.orders else return true
  next = orders.course.points.get(orders.progress + 1) else return true
  is_under_way = before.place == :open_water and before.is_due_to_move(minute)
  not is_under_way or before.is_aground(chart, minute) or after.position == next
}

// No crate appears or vanishes while she's home, and none is landed except alongside a fish quay.
pub spec fn accounts_for_her_crates(before: Boat, after: Boat) -> Bool {
  is_at_a_crane = after.place is :moored(:market | :pier, _)
  (after.hold.caught == before.hold.caught or not before.is_home())
    and (after.hold.landed == before.hold.landed or is_at_a_crane)
    and after.hold.landed >= before.hold.landed
    and after.hold.spoiled >= before.hold.spoiled
}

// Takes her from `minute` to the one after it.
pub fn Boat.pass_minute(edit self, chart: Chart, minute: Minute, room: Room) {
  claim obeys_the_water(old self, self, chart, minute)
  claim room.is_trapped or sails_if_afloat(old self, self, chart, minute)

  if @place is :at_sea(due) {
    if minute + 1 >= due { @come_home(minute + 1) }
    return
  }

  if @is_aground(chart, minute) {
    @mud_minutes += 1
  } else if @is_due_to_move(minute) and not room.is_trapped {
    @follow_orders(chart, minute, room.free_slot)
  }

  @work_cargo(minute + 1)
  @let_catch_age(minute + 1)
}

pub fn Boat.come_home(edit self, minute: Int) {
  @hold.stow(@vessel.hull.catch_with(@fuel))
  @fuel = 0
  @place = :open_water
  @position = @timetable.anchorage
  @ice_until = minute + ice_minutes
}

// Casting off takes a minute, and so do each stride and tying up.
fn Boat.follow_orders(edit self, chart: Chart, minute: Minute, free_slot: Slot?) {
  edit orders = @orders else return
  if @place is :moored(_, _) {
    @place = :open_water
  } else if orders.progress < orders.course.minutes() {
    orders.progress += 1
    @position = orders.course.points[orders.progress]
  } else {
    match orders.goal {
      :anchor => @orders = none
      :sea => @put_to_sea(minute + 1)
      :berth(berth) => if free_slot is some(slot) { @tie_up(chart, berth, slot) }
    }
  }
}

fn Boat.tie_up(edit self, chart: Chart, berth: Berth, slot: Slot) {
  @place = :moored(berth, slot)
  @position = chart.quay(berth).slot_point(slot)
  @orders = none
}

// Fish that's carried back out to sea doesn't last the trip.
fn Boat.put_to_sea(edit self, minute: Int) {
  @hold.spoil(@hold.aboard)
  @place = :at_sea(minute + @timetable.trip_minutes)
  @orders = none
}

// The work goes on even while she sits on the mud, so a crane can float her and a pump can ground
// her.
fn Boat.work_cargo(edit self, minute: Int) {
  :moored(berth, slot) = @place else return
  if minute % berth.minutes_each(slot) != 0 { return }
  if berth.sells_fuel { @fuel = min(@fuel + 1, full_tanks) } else { @hold.land() }
}

fn Boat.let_catch_age(edit self, minute: Int) {
  warm_minutes = minute - @ice_until
  if warm_minutes > 0 and warm_minutes % minutes_to_spoil_a_crate == 0 { @hold.spoil(1) }
}
