// Wait for water: the waits for a whole plan, the advice for one leg, and the search for a clear
// start. Like the preview, it plays a copy of the harbor forward.
import ./boat { Boat, Room }
import ./chart { Chart }
import ./forecast { horizon, strandings, track }
import ./harbor {
  Harbor, boats_take_turns, changes_only, later, only_places_make_room, ticked, took_turn,
}
import ./plan { Orders }
import ./rulebook {
  differ_only_in_starts, has_work_left, is_at_course_end, is_shut_in, room_among, touches_bottom,
  wants_to_go,
}
import ./tide { Minute, watch_minutes }

part proofs/waits

// Gives each of her legs the wait that it needs, unless together they'd cost her more mud. Returns
// why, if that's so, or else why the first leg that couldn't be helped was left as it was.
pub fn wait_for_water(edit harbor: Harbor, id: Int) -> Advice? {
  require 0 <= id < harbor.boats.size

  // Waiting never adds to her mud, between now and the end of her plan.
  claim mud_ahead(harbor, id) <= mud_ahead(old harbor, id)
  claim result is not some(:wait_until(_))
  claim changes_only(id, old harbor, harbor)
  claim differ_only_in_starts(old harbor.boats[id], harbor.boats[id])

  claim if with_waits(old harbor, id) returns (if_waiting, why) {
    (waiting, going) = (mud_ahead(if_waiting, id), mud_ahead(old harbor, id))
    if waiting <= going {
      identical(harbor, if_waiting) and result == why
    } else {
      identical(harbor, old harbor)
        and result is some(:more_mud(one, other))
        and one == waiting
        and other == going
    }
  }

  (timed, first_refusal) = with_waits(harbor, id)
  (waiting, going) = (count_mud_ahead(timed, id), count_mud_ahead(harbor, id))
  if waiting > going { return :more_mud(waiting, going) }
  harbor = timed
  first_refusal
}

// Each leg is advised on as if it were her only one, in the minute that it becomes hers.
fn with_waits(harbor: Harbor, id: Int) -> (Harbor, Advice?) {
  require 0 <= id < harbor.boats.size
  claim result.1 is not some(:wait_until(_))
  claim changes_only(id, harbor, result.0)
  claim differ_only_in_starts(harbor.boats[id], result.0.boats[id])

  var timed = copy harbor, future = copy harbor
  var first_refusal: Advice? = none
  for leg in 0..harbor.boats[id].legs_left() {
    if grounds_on_present_leg(future, id) {
      var alone = copy future
      alone.keep_legs(id, 1)
      advice = advice_on_waiting(alone, id)
      if advice is :wait_until(start) {
        future.set_start(id, :from(start))
        timed.set_start(id, :from(start), leg: leg)
      } else if first_refusal is none {
        first_refusal = advice
      }
    }

    if not play_to_next_leg(edit future, id) { break }
  }

  (timed, first_refusal)
}

// Whether there's anything to wait for, even on a leg that's beyond the preview.
pub fn grounds_on_any_leg(harbor: Harbor, id: Int) -> Bool {
  var future = copy harbor
  while not grounds_on_present_leg(future, id) {
    if not play_to_next_leg(edit future, id) { return false }
  }

  true
}

// Waiting can't help with a grounding on the spot where she'd wait.
fn grounds_on_present_leg(harbor: Harbor, id: Int) -> Bool {
  boat = harbor.boats[id]
  boat.orders is not none and strandings(track(harbor, id)).any(fix => {
    fix.legs_left == boat.legs_left() and fix.position != boat.position
  })
}

// Returns false if she has no next leg, or the watch ends before it's hers.
fn play_to_next_leg(edit harbor: Harbor, id: Int) -> Bool {
  legs = harbor.boats[id].legs_left()
  if legs <= 1 { return false }
  while not harbor.is_over() and harbor.boats[id].legs_left() == legs { harbor.tick() }
  not harbor.is_over()
}

// What comes of asking her to wait for water before her present leg.
pub type Advice = wait_until(Minute) | more_mud(waiting: Int, going: Int) | no_water | no_time

pub fn advice_on_waiting(harbor: Harbor, id: Int) -> Advice {
  require 0 <= id < harbor.boats.size

  // Waiting never adds to her mud.
  claim if result is :wait_until(start) {
    mud_ahead(with_start(harbor, id, start), id) <= mud_ahead(harbor, id)
  }

  // The tide is only blamed once twelve hours of it have been tried.
  claim if result == :no_water { harbor.minute + 12 * 60 <= watch_minutes }

  claim if first_clear_start(harbor, id) is some(start) {
    (if_waiting, if_going) = (mud_ahead(with_start(harbor, id, start), id), mud_ahead(harbor, id))
    if if_waiting <= if_going {
      result == :wait_until(start)
    } else {
      result is :more_mud(one, other) and one == if_waiting and other == if_going
    }
  } else {
    result == if harbor.minute + 12 * 60 <= watch_minutes { :no_water } else { :no_time }
  }

  start = first_clear_start(harbor, id) else {
    return if watch_minutes - harbor.minute < horizon { :no_time } else { :no_water }
  }

  var timed = copy harbor
  timed.set_start(id, :from(start))
  (waiting, going) = (count_mud_ahead(timed, id), count_mud_ahead(harbor, id))
  if waiting > going { :more_mud(waiting, going) } else { :wait_until(start) }
}

// Her minutes aground from now until she's afloat at the end of her plan, or the watch ends.
spec fn mud_ahead(harbor: Harbor, id: Int) -> Int {
  decreases watch_minutes - harbor.minute

  boat = harbor.boats.get(id) else return 0
  orders = boat.orders else return 0
  if harbor.minute == watch_minutes { return 0 }
  now = if touches_bottom(boat, harbor.chart.value, harbor.minute) { 1 } else { 0 }
  if now == 0 and is_at_course_end(boat) and orders.later.is_empty() { return 0 }
  now + mud_ahead(ticked(harbor), id)
}

// This plays on past the preview's horizon if it has to.
fn count_mud_ahead(harbor: Harbor, id: Int) -> Int {
  require 0 <= id < harbor.boats.size
  claim result == mud_ahead(harbor, id)

  before = harbor.boats[id].mud_minutes
  var future = copy harbor
  while not future.is_over() and not is_afloat_at_the_end(future, id) {
    invariant future.boats[id].mud_minutes + mud_ahead(future, id) == before + mud_ahead(harbor, id)

    future.tick()
  }

  future.boats[id].mud_minutes - before
}

fn is_afloat_at_the_end(harbor: Harbor, id: Int) -> Bool {
  boat = harbor.boats[id]
  boat.orders is none
    or (boat.legs_left() == 1 and not boat.has_way_to_go() and not harbor.is_aground(id))
}

// Whether her work is done, and from now to the end of her course she's never aground or trapped.
spec fn has_clear_passage(harbor: Harbor, id: Int) -> Bool {
  boat = harbor.boats.get(id) else return false
  minutes = minutes_to_go(boat) else return false
  not has_work_left(boat)
    and harbor.minute + minutes <= watch_minutes
    and every ahead in 0..=minutes { is_free_and_afloat(later(harbor, ahead), id) }
}

// Each stride takes a minute, and so does casting off.
spec fn minutes_to_go(boat: Boat) -> Int? {
  orders = try boat.orders
  strides = orders.course.points.size - 1 - orders.progress
  if boat.place == :open_water { strides } else { strides + 1 }
}

spec fn is_free_and_afloat(harbor: Harbor, id: Int) -> Bool {
  boat = harbor.boats.get(id) else return false
  not touches_bottom(boat, harbor.chart.value, harbor.minute) and not is_shut_in(boat, harbor.boats)
}

// The harbor once she has been given a start. Only claims call this.
fn with_start(take harbor: Harbor, id: Int, start: Minute) -> Harbor {
  claim never panics

  if 0 <= id < harbor.boats.size { harbor.set_start(id, :from(start)) }
  harbor
}

// Whether she really will have a clear passage, if she's given this start now.
spec fn is_clear_start(harbor: Harbor, id: Int, start: Minute) -> Bool {
  has_clear_passage(later(with_start(harbor, id, start), start - harbor.minute), id)
}

// The first time, on a ten-minute mark, at which she could start and sail her course without
// touching bottom. She won't cut short her turn at the crane or the pump for it.
pub fn first_clear_start(harbor: Harbor, id: Int) -> Minute? {
  require 0 <= id < harbor.boats.size
  spec last = min(harbor.minute + 12 * 60, watch_minutes)
  claim if result is some(start) {
    harbor.minute < start <= last and start % 10 == 0 and is_clear_start(harbor, id, start)
  }

  claim every mark in harbor.minute + 1..=last {
    if mark % 10 == 0 and is_clear_start(harbor, id, mark) {
      result is some(start) and start <= mark
    }
  }

  var waiting = copy harbor
  waiting.set_start(id, :from(watch_minutes))
  for done in 0..min(horizon, watch_minutes - harbor.minute) {
    invariant identical(waiting, later(with_start(harbor, id, watch_minutes), done))
    invariant waiting.minute == harbor.minute + done
    invariant every mark in harbor.minute + 1..=waiting.minute {
      mark % 10 != 0 or not is_clear_start(harbor, id, mark)
    }

    waiting.tick()
    proof a_start_can_be_given_late(harbor, id, waiting.minute, done + 1)
    if waiting.minute % 10 == 0 and is_clear_from_now(waiting, id) { return waiting.minute }
  }

  none
}

fn is_clear_from_now(harbor: Harbor, id: Int) -> Bool {
  claim result == has_clear_passage(with_start(harbor, id, harbor.minute), id)

  spec released = with_start(harbor, id, harbor.minute)
  prove identical(later(released, 0), released)

  boat = harbor.boats[id]
  orders = boat.orders else return false
  if boat.is_working() or is_aground_or_trapped(harbor, id) { return false }
  var trial = copy harbor
  trial.set_start(id, :from(trial.minute))

  // After the last stride she may have to wait for room, but she's there.
  minutes_to_cast_off = if boat.place is :moored(_, _) { 1 } else { 0 }
  for done in 0..minutes_to_cast_off + orders.course.minutes() - orders.progress {
    invariant identical(trial, later(released, done)) and trial.minute == harbor.minute + done
    invariant every ahead in 0..=done { is_free_and_afloat(later(released, ahead), id) }

    if trial.is_over() { return false }
    trial.tick()
    prove identical(trial, later(released, done + 1))
    if is_aground_or_trapped(trial, id) { return false }
  }

  true
}

fn is_aground_or_trapped(harbor: Harbor, id: Int) -> Bool {
  claim result == not is_free_and_afloat(harbor, id)

  harbor.is_aground(id) or harbor.is_trapped(id)
}

// A boat that sets out on a clear passage gains a minute's way in each minute of it, and no mud.
pub proof fn a_clear_passage_costs_no_mud(harbor: Harbor, id: Int, ahead: Int) {
  require 0 <= id < harbor.boats.size and wants_to_go(harbor.boats[id], harbor.minute)
  require has_clear_passage(harbor, id) and 0 <= ahead <= (minutes_to_go(harbor.boats[id]) else 0)

  spec future = later(harbor, ahead)
  claim future.minute == harbor.minute + ahead and future.boats.size == harbor.boats.size
  claim future.boats[id].mud_minutes == harbor.boats[id].mud_minutes
  claim minutes_to_go(future.boats[id]) == (minutes_to_go(harbor.boats[id]) else 0) - ahead
  claim wants_to_go(future.boats[id], future.minute)

  if ahead == 0 { return }
  a_clear_passage_costs_no_mud(harbor, id, ahead - 1)
  prove is_free_and_afloat(later(harbor, ahead - 1), id) and is_free_and_afloat(future, id)
}
