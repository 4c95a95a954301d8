// The course preview. It has no arithmetic of its own: it plays a copy of the harbor forward.
import ./boat { Boat, Place, Room }
import ./chart { Chart }
import ./fleet { Drums, Vessel }
import ./harbor { Harbor, boats_take_turns, changes_only, lies_outside, took_turn }
import ./plan { Orders }
import ./point { Point }
import ./rulebook {
  finds_no_room, has_a_sound_plan, has_work_left, is_as_if_by_hand, is_shipshape, has_her_next_leg,
  moves_only_as_ordered, hull_reach, is_at_course_end, is_shut_in, room_among, shuts_in,
  touches_bottom, wants_to_go,
}
import ./tide { Minute, watch_minutes }

part proofs/forecast
part proofs/plan

// The preview looks about one tide ahead.
pub const horizon = 12 * 60

// A boat that lies inside her, and is idle or due to go.
pub data Held { vessel: Vessel, is_aground: Bool }

// How one boat stands at one minute.
pub data Fix {
  minute: Minute,
  position: Point,
  place: Place,
  draft: Int,
  fuel: Drums,
  is_aground: Bool,
  is_trapped: Bool,
  is_standing_off: Bool,
  is_working: Bool,
  legs_left: Int,
  is_due_to_move: Bool,
  spoiled: Int,
  holds_in: List<Held>,
}

pub fn Fix.has_orders(self) -> Bool { @legs_left > 0 }
pub fn Fix.holds(self, vessel: Vessel) -> Bool { @holds_in.any(held => held.vessel == vessel) }

// Whether a fix is true of a boat, by the same rules that each minute is proved to keep.
spec fn Fix.describes(self, harbor: Harbor, id: Int) -> Bool {
  boat = harbor.boats.get(id) else return false
  @minute == harbor.minute
    and @position == boat.position
    and @place == boat.place
    and @draft == hull_reach(boat)
    and @fuel == boat.fuel
    and @is_aground == touches_bottom(boat, harbor.chart.value, harbor.minute)
    and @is_trapped == is_shut_in(boat, harbor.boats)
    and @is_standing_off == finds_no_room(boat, harbor.boats)
    and @is_working == has_work_left(boat)
    and @legs_left == (if boat.orders is some(orders) { orders.later.size + 1 } else { 0 })
    and @is_due_to_move == wants_to_go(boat, harbor.minute)
    and @spoiled == boat.hold.spoiled
    and lists_whom_she_holds_in(@holds_in, boat, harbor)
}

spec fn lists_whom_she_holds_in(listed: [Held], boat: Boat, harbor: Harbor) -> Bool {
  every held: Held {
    listed.has(held) == any inner in harbor.boats {
      shuts_in(boat, inner)
        and (wants_to_go(inner, harbor.minute) or not has_work_left(inner))
        and held.vessel == inner.vessel
        and held.is_aground == touches_bottom(inner, harbor.chart.value, harbor.minute)
    }
  }
}

pub fn fix_of(harbor: Harbor, id: Int) -> Fix {
  claim result.describes(harbor, id)

  boat = harbor.boats[id]
  Fix {
    minute: harbor.minute,
    position: boat.position,
    place: boat.place,
    draft: boat.draft(),
    fuel: boat.fuel,
    is_aground: harbor.is_aground(id),
    is_trapped: harbor.is_trapped(id),
    is_standing_off: harbor.is_standing_off(id),
    is_working: boat.is_working(),
    legs_left: boat.legs_left(),
    is_due_to_move: boat.is_due_to_move(harbor.minute),
    spoiled: boat.hold.spoiled,
    holds_in: held_in_by(boat, harbor),
  }
}

fn held_in_by(boat: Boat, harbor: Harbor) -> List<Held> {
  claim lists_whom_she_holds_in(result, boat, harbor)

  var found = List<Held>()
  for id, inner in harbor.boats {
    if lies_outside(boat, inner) and inner.is_idle_or_due(harbor.minute) {
      found.push(Held { vessel: inner.vessel, is_aground: harbor.is_aground(id) })
    }
  }

  found
}

// The harbor as it really will be after so many minutes, if nobody gives another order.
spec fn later(harbor: Harbor, minutes: Int) -> Harbor {
  if minutes <= 0 { harbor } else { ticked(later(harbor, minutes - 1)) }
}

// Only claims call this. If the forecast did too, a slip here would change both.
fn ticked(take harbor: Harbor) -> Harbor {
  claim never panics

  if not harbor.is_over() { harbor.tick() }
  harbor
}

// Her later legs change nothing for her or for any other boat, except that she's given the next in
// the minute when she'd otherwise be left with no orders.
pub proof fn a_plan_does_what_its_orders_would_by_hand(harbor: Harbor, id: Int, plan: Orders) {
  require 0 <= id < harbor.boats.size and not harbor.is_over()
  require identical(harbor.boats[id].orders, some(plan))

  spec bare = with_one_leg(harbor, id)
  spec (planned, by_hand) = (ticked(harbor), ticked(bare))
  claim changes_only(id, by_hand, planned)
  claim is_as_if_by_hand(plan, planned.boats[id], by_hand.boats[id])

  turns_keep_step(
    harbor.boats, planned.boats, bare.boats, by_hand.boats, harbor.chart.value, harbor.minute, id,
    plan, harbor.boats.size,
  )
}

// Only claims call this.
fn with_one_leg(take harbor: Harbor, id: Int) -> Harbor {
  claim never panics

  if 0 <= id < harbor.boats.size and harbor.boats[id].orders is not none { harbor.keep_legs(id, 1) }
  harbor
}

// A boat's fix for now, and for each minute up to the horizon or the end of the watch.
pub fn track(harbor: Harbor, id: Int) -> List<Fix> {
  claim result.size == min(horizon, watch_minutes - harbor.minute) + 1
  claim every minutes in 0..result.size { result[minutes].describes(later(harbor, minutes), id) }

  var future = copy harbor
  var fixes: List<Fix> = [fix_of(future, id)]
  for done in 0..min(horizon, watch_minutes - harbor.minute) {
    invariant fixes.size == done + 1 and identical(future, later(harbor, done))

    future.tick()
    fixes.push(fix_of(future, id))
  }

  fixes
}

// The whole harbor at a later minute.
pub fn harbor_at(harbor: Harbor, minute: Minute) -> Harbor {
  claim identical(result, later(harbor, minute - harbor.minute))

  var future = copy harbor
  while future.minute < minute { future.tick() }
  future
}

// The fixes at which she's aground between one end of her course and the other. Her last stride
// counts, even if the raft is full, but drying out later while she waits for room doesn't.
pub fn strandings(fixes: [Fix]) -> List<Fix> {
  claim every fix in result { fix.is_aground and fixes.has(fix) }
  claim every index in 1..fixes.size {
    if fixes[index].is_aground
        and fixes[index].has_orders()
        and fixes[index].place == :open_water
        and fixes[index].position != fixes[index - 1].position {
      result.has(fixes[index])
    }
  }

  var found = List<Fix>()
  for index, fix in fixes {
    has_just_moved = index > 0 and fix.position != fixes[index - 1].position
    is_on_passage =
      fix.has_orders() and fix.place == :open_water and (has_just_moved or not fix.is_standing_off)
    if fix.is_aground and is_on_passage { found.push(fix) }
  }

  found
}

// Whether her work is done, and from now to the end of her course she's never aground or trapped.
spec fn has_clear_passage(harbor: Harbor, id: Int) -> Bool {
  boat = harbor.boats.get(id) else return false
  minutes = minutes_to_go(boat) else return false
  not has_work_left(boat)
    and harbor.minute + minutes <= watch_minutes
    and every ahead in 0..=minutes { is_free_and_afloat(later(harbor, ahead), id) }
}

// Each stride takes a minute, and so does casting off.
spec fn minutes_to_go(boat: Boat) -> Int? {
  orders = try boat.orders
  strides = orders.course.points.size - 1 - orders.progress
  if boat.place == :open_water { strides } else { strides + 1 }
}

spec fn is_free_and_afloat(harbor: Harbor, id: Int) -> Bool {
  boat = harbor.boats.get(id) else return false
  not touches_bottom(boat, harbor.chart.value, harbor.minute) and not is_shut_in(boat, harbor.boats)
}

// Only claims call this.
fn held_until(take harbor: Harbor, id: Int, start: Minute) -> Harbor {
  claim never panics

  if 0 <= id < harbor.boats.size { harbor.set_start(id, :from(start)) }
  harbor
}

// Whether she really will have a clear passage, if she's given this start now.
spec fn is_clear_start(harbor: Harbor, id: Int, start: Minute) -> Bool {
  has_clear_passage(later(held_until(harbor, id, start), start - harbor.minute), id)
}

// The first time, on a ten-minute mark, at which she could start and sail her course without
// touching bottom. She won't cut short her turn at the crane or the pump for it.
pub fn first_clear_start(harbor: Harbor, id: Int) -> Minute? {
  require 0 <= id < harbor.boats.size
  spec last = min(harbor.minute + 12 * 60, watch_minutes)
  claim if result is some(start) {
    harbor.minute < start <= last and start % 10 == 0 and is_clear_start(harbor, id, start)
  }

  claim every mark in harbor.minute + 1..=last {
    if mark % 10 == 0 and is_clear_start(harbor, id, mark) {
      result is some(start) and start <= mark
    }
  }

  var waiting = copy harbor
  waiting.set_start(id, :from(watch_minutes))
  for done in 0..min(horizon, watch_minutes - harbor.minute) {
    invariant identical(waiting, later(held_until(harbor, id, watch_minutes), done))
    invariant waiting.minute == harbor.minute + done
    invariant every mark in harbor.minute + 1..=waiting.minute {
      mark % 10 != 0 or not is_clear_start(harbor, id, mark)
    }

    waiting.tick()
    proof a_start_can_be_given_late(harbor, id, waiting.minute, done + 1)
    if waiting.minute % 10 == 0 and is_clear_from_now(waiting, id) { return waiting.minute }
  }

  none
}

fn is_clear_from_now(harbor: Harbor, id: Int) -> Bool {
  claim result == has_clear_passage(held_until(harbor, id, harbor.minute), id)

  spec released = held_until(harbor, id, harbor.minute)
  prove identical(later(released, 0), released)

  boat = harbor.boats[id]
  orders = boat.orders else return false
  if boat.is_working() or is_held_fast(harbor, id) { return false }
  var trial = copy harbor
  trial.set_start(id, :from(trial.minute))

  // After the last stride she may have to wait for room, but she's there.
  minutes_to_cast_off = if boat.place is :moored(_, _) { 1 } else { 0 }
  for done in 0..minutes_to_cast_off + orders.course.minutes() - orders.progress {
    invariant identical(trial, later(released, done)) and trial.minute == harbor.minute + done
    invariant every ahead in 0..=done { is_free_and_afloat(later(released, ahead), id) }

    if trial.is_over() { return false }
    trial.tick()
    prove identical(trial, later(released, done + 1))
    if is_held_fast(trial, id) { return false }
  }

  true
}

fn is_held_fast(harbor: Harbor, id: Int) -> Bool {
  claim result == not is_free_and_afloat(harbor, id)

  harbor.is_aground(id) or harbor.is_trapped(id)
}

// A boat that sets out on a clear passage gains a minute's way in each minute of it, and no mud.
pub proof fn a_clear_passage_costs_no_mud(harbor: Harbor, id: Int, ahead: Int) {
  require 0 <= id < harbor.boats.size and wants_to_go(harbor.boats[id], harbor.minute)
  require has_clear_passage(harbor, id) and 0 <= ahead <= (minutes_to_go(harbor.boats[id]) else 0)

  spec future = later(harbor, ahead)
  claim future.minute == harbor.minute + ahead and future.boats.size == harbor.boats.size
  claim future.boats[id].mud_minutes == harbor.boats[id].mud_minutes
  claim minutes_to_go(future.boats[id]) == (minutes_to_go(harbor.boats[id]) else 0) - ahead
  claim wants_to_go(future.boats[id], future.minute)

  if ahead == 0 { return }
  a_clear_passage_costs_no_mud(harbor, id, ahead - 1)
  prove is_free_and_afloat(later(harbor, ahead - 1), id) and is_free_and_afloat(future, id)
}

// Her minutes aground from now until she's afloat at the end of her plan, or the watch ends.
pub spec fn mud_ahead(harbor: Harbor, id: Int) -> Int {
  decreases watch_minutes - harbor.minute

  boat = harbor.boats.get(id) else return 0
  orders = boat.orders else return 0
  if harbor.minute == watch_minutes { return 0 }
  now = if touches_bottom(boat, harbor.chart.value, harbor.minute) { 1 } else { 0 }
  if now == 0 and is_at_course_end(boat) and orders.later.is_empty() { return 0 }
  now + mud_ahead(ticked(harbor), id)
}

// This plays on past the preview's horizon if it has to.
pub fn count_mud_ahead(harbor: Harbor, id: Int) -> Int {
  require 0 <= id < harbor.boats.size
  claim result == mud_ahead(harbor, id)

  before = harbor.boats[id].mud_minutes
  var future = copy harbor
  while not future.is_over() and not is_afloat_at_the_end(future, id) {
    invariant future.boats[id].mud_minutes + mud_ahead(future, id) == before + mud_ahead(harbor, id)

    future.tick()
  }

  future.boats[id].mud_minutes - before
}

fn is_afloat_at_the_end(harbor: Harbor, id: Int) -> Bool {
  boat = harbor.boats[id]
  boat.orders is none
    or (boat.legs_left() == 1 and not boat.has_way_to_go() and not harbor.is_aground(id))
}

// What comes of asking her to wait for water before her present leg.
pub type Advice = wait_until(Minute) | more_mud(waiting: Int, going: Int) | no_water | no_time

pub fn advice_on_waiting(harbor: Harbor, id: Int) -> Advice {
  require 0 <= id < harbor.boats.size

  // Waiting never adds to her mud.
  claim if result is :wait_until(start) {
    mud_ahead(held_until(harbor, id, start), id) <= mud_ahead(harbor, id)
  }

  // The tide is only blamed once twelve hours of it have been tried.
  claim if result == :no_water { harbor.minute + 12 * 60 <= watch_minutes }

  claim if first_clear_start(harbor, id) is some(start) {
    (if_held, if_not) = (mud_ahead(held_until(harbor, id, start), id), mud_ahead(harbor, id))
    if if_held <= if_not {
      result == :wait_until(start)
    } else {
      result is :more_mud(one, other) and one == if_held and other == if_not
    }
  } else {
    result == if harbor.minute + 12 * 60 <= watch_minutes { :no_water } else { :no_time }
  }

  start = first_clear_start(harbor, id) else {
    return if watch_minutes - harbor.minute < horizon { :no_time } else { :no_water }
  }

  var held = copy harbor
  held.set_start(id, :from(start))
  (waiting, going) = (count_mud_ahead(held, id), count_mud_ahead(harbor, id))
  if waiting > going { :more_mud(waiting, going) } else { :wait_until(start) }
}
