// One boat, and what a minute does to her.
import ./chart { Berth, Chart, Slot }
import ./fleet { Drums, Vessel, full_tanks }
import ./hold { Crates, Hold }
import ./plan { Orders }
import ./point { Point }
import ./rulebook {
  has_work_left, hull_reach, jumps_no_crest, obeys_the_water, sails_if_afloat, touches_bottom,
  wants_to_go, has_a_sound_plan, is_shipshape, moves_only_as_ordered,
}
import ./tide { Minute, watch_minutes }

// A catch keeps this long after the boat comes home. Then a crate spoils every few minutes.
pub const ice_minutes = 270
pub const minutes_to_spoil_a_crate = 6

pub type Place = at_sea(due: Int) | open_water | moored(berth: Berth, slot: Slot)

// When a boat first comes home and with what, how long each later trip takes, and where she
// anchors.
pub data Timetable { first_due: Minute, first_fuel: Drums, trip_minutes: Minute, anchorage: Point }

pub data Boat {
  key vessel: Vessel,
  timetable: Timetable,
  place: Place,
  position: Point,
  fuel: Drums,
  // The pump stops at this many drums.
  load: Drums = full_tanks,
  hold: Hold = Hold(),
  orders: Orders? = none,
  ice_until: Size = 0,
  mud_minutes: Int = 0,
}

pub fn Boat.new(vessel: Vessel, timetable: Timetable) -> Boat {
  Boat {
    vessel,
    timetable,
    place: :at_sea(timetable.first_due),
    position: timetable.anchorage,
    fuel: timetable.first_fuel,
  }
}

pub fn Boat.draft(self) -> Int {
  claim result == hull_reach(self)

  @vessel.hull.draft(@hold.aboard, @fuel)
}

pub fn Boat.is_home(self) -> Bool { @place is not :at_sea(_) }

// This is never stored, so it can't fall behind the tide or the cargo.
pub fn Boat.is_aground(self, chart: Chart, minute: Minute) -> Bool {
  claim result == touches_bottom(self, chart, minute)

  @is_home() and chart.depth(@position, minute) < @draft()
}

// Taking crates or fuel out of a boat always lifts her, and is never what grounds her.
pub proof fn a_lighter_boat_rides_higher(light: Boat, heavy: Boat, chart: Chart, minute: Minute) {
  require light.vessel == heavy.vessel
    and light.place == heavy.place
    and light.position == heavy.position
  require light.hold.aboard <= heavy.hold.aboard and light.fuel <= heavy.fuel
  claim (light.draft() < heavy.draft())
    == (light.hold.aboard < heavy.hold.aboard or light.fuel < heavy.fuel)
  claim if light.is_aground(chart, minute) { heavy.is_aground(chart, minute) }
}

pub fn Boat.needs_fuel(self) -> Bool { @fuel < @load }

// Whether the crane or the pump is still at work on her.
pub fn Boat.is_working(self) -> Bool {
  claim result == has_work_left(self)

  :moored(berth, _) = @place else return false
  if berth.sells_fuel { @needs_fuel() } else { @hold.aboard > 0 }
}

pub fn Boat.needs_orders(self) -> Bool { @is_home() and @orders is none and not @is_working() }

pub fn Boat.legs_left(self) -> Int {
  if @orders is some(orders) { 1 + orders.later.size } else { 0 }
}

pub fn Boat.has_way_to_go(self) -> Bool {
  @orders is some(orders) and orders.progress < orders.course.minutes()
}

// Whether she's just where these orders have got to, or partway along their next step.
pub fn Boat.is_on_course(self, orders: Orders) -> Bool {
  claim result == is_shipshape(Boat { ..self, orders })

  if not @is_home() { return false }
  if orders.course.points.get(orders.progress) == @position { return true }
  @place == :open_water
    and orders.progress < orders.course.minutes()
    and orders.course.step(orders.progress).meter_at(@position) is not none
}

pub fn Boat.is_due_to_move(self, minute: Minute) -> Bool {
  claim result == wants_to_go(self, minute)

  orders = @orders else return false
  match orders.start {
    :when_ready => not @is_working()
    :from(start) => minute >= start and not @is_working()
    :at_once => true
  }
}

// Being trapped doesn't matter while she's staying for the crane or the pump.
pub fn Boat.is_idle_or_due(self, minute: Minute) -> Bool {
  not @is_working() or @is_due_to_move(minute)
}

// What the other boats leave her free to do. `free_slot` is at the berth that she's bound for.
pub data Room { is_trapped: Bool = false, free_slot: Slot? = none }

// Takes her from `minute` to the one after it.
pub fn Boat.pass_minute(edit self, chart: Chart, minute: Minute, room: Room) {
  require minute < watch_minutes and @mud_minutes < watch_minutes
  require @is_home() or @hold.aboard == 0
  require @hold.caught <= 100 * (minute + 1)
  claim never panics
  claim terminates
  claim obeys_the_water(old self, self, chart, minute)
  claim room.is_trapped or sails_if_afloat(old self, self, chart, minute)
  claim jumps_no_crest(old self, self, chart, minute + 1)
  spec was_in_order = is_shipshape(old self) and has_a_sound_plan(old self, chart)
  claim if was_in_order { is_shipshape(self) }
  claim if was_in_order { has_a_sound_plan(self, chart) }
  claim if was_in_order { moves_only_as_ordered(old self, self, minute) }

  if @place is :at_sea(due) {
    if minute + 1 >= due { @come_home(minute + 1) }
    return
  }

  if @is_aground(chart, minute) {
    @mud_minutes += 1
  } else if @is_due_to_move(minute) and not room.is_trapped {
    @follow_orders(chart, minute, room.free_slot)
  }

  @work_cargo(minute + 1)
  @hold.spoil(@crates_spoiling(minute + 1))
}

pub fn Boat.come_home(edit self, minute: Minute) {
  require @hold.aboard == 0

  @hold.stow(@vessel.hull.catch_with(@fuel))
  @fuel = 0
  @load = full_tanks
  @place = :open_water
  @position = @timetable.anchorage
  @ice_until = minute + ice_minutes
}

// Casting off takes a minute, and so do each stride and tying up.
fn Boat.follow_orders(edit self, chart: Chart, minute: Minute, free_slot: Slot?) {
  // A crate that spoils in this minute has lifted her by the end of it.
  draft_at_end = @vessel.hull.draft(@hold.aboard - @crates_spoiling(minute + 1), @fuel)

  edit orders = @orders else return
  if @place is :moored(_, _) {
    @place = :open_water
  } else if orders.progress < orders.course.minutes() {
    step = orders.course.step(orders.progress)
    if step.crest_after(@position, chart.seabed) is some(crest)
        and chart.depth(crest, minute + 1) < draft_at_end {
      @position = crest
    } else {
      orders.progress += 1
      @position = step.to
    }
  } else {
    match orders.goal {
      :anchor => @take_next_leg(0, chart)
      :sea => @put_to_sea(minute + 1)
      :berth(berth) => if free_slot is some(slot) { @tie_up(chart, berth, slot) }
    }
  }
}

fn Boat.tie_up(edit self, chart: Chart, berth: Berth, slot: Slot) {
  @place = :moored(berth, slot)
  @position = chart.quay(berth).slot_point(slot)
  @take_next_leg(slot, chart)
}

fn Boat.take_next_leg(edit self, slot: Slot, chart: Chart) {
  edit orders = @orders else return
  if orders.later.is_empty() { @orders = none } else { orders.begin_next_leg(slot, chart) }
}

// Fish that's carried back out to sea doesn't last the trip.
fn Boat.put_to_sea(edit self, minute: Minute) {
  @hold.spoil(@hold.aboard)
  @place = :at_sea(minute + @timetable.trip_minutes)
  @orders = none
}

// The work goes on even while she sits on the mud, so a crane can float her and a pump can ground
// her.
fn Boat.work_cargo(edit self, minute: Minute) {
  :moored(berth, slot) = @place else return
  if minute % berth.minutes_each(slot) != 0 or not @is_working() { return }
  if berth.sells_fuel { @fuel += 1 } else { @hold.land() }
}

fn Boat.crates_spoiling(self, minute: Minute) -> Crates {
  warm_minutes = minute - @ice_until
  is_due = warm_minutes > 0 and warm_minutes % minutes_to_spoil_a_crate == 0
  if is_due { min(@hold.aboard, 1) } else { 0 }
}
