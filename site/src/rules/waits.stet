// Wait for water, over a whole plan.
import ./forecast { Advice, advice_on_waiting, count_mud_ahead, mud_ahead, strandings, track }
import ./harbor { Harbor, changes_only }
import ./rulebook { differ_only_in_starts }

// Gives each of her legs the wait that it needs, unless together they'd cost her more mud. Returns
// why, if that's so, or else why the first leg that couldn't be helped was left as it was.
pub fn wait_for_water(edit harbor: Harbor, id: Int) -> Advice? {
  require 0 <= id < harbor.boats.size

  // Waiting never adds to her mud, between now and the end of her plan.
  claim mud_ahead(harbor, id) <= mud_ahead(old harbor, id)
  claim result is not some(:wait_until(_))
  claim changes_only(id, old harbor, harbor)
  claim differ_only_in_starts(old harbor.boats[id], harbor.boats[id])

  claim if with_waits(old harbor, id) returns (if_held, why) {
    (waiting, going) = (mud_ahead(if_held, id), mud_ahead(old harbor, id))
    if waiting <= going {
      identical(harbor, if_held) and result == why
    } else {
      identical(harbor, old harbor)
        and result is some(:more_mud(one, other))
        and one == waiting
        and other == going
    }
  }

  (held, first_refusal) = with_waits(harbor, id)
  (waiting, going) = (count_mud_ahead(held, id), count_mud_ahead(harbor, id))
  if waiting > going { return :more_mud(waiting, going) }
  harbor = held
  first_refusal
}

// Each leg is advised on as if it were her only one, in the minute that it becomes hers.
fn with_waits(harbor: Harbor, id: Int) -> (Harbor, Advice?) {
  require 0 <= id < harbor.boats.size
  claim result.1 is not some(:wait_until(_))
  claim changes_only(id, harbor, result.0)
  claim differ_only_in_starts(harbor.boats[id], result.0.boats[id])

  var held = copy harbor, future = copy harbor
  var first_refusal: Advice? = none
  for leg in 0..harbor.boats[id].legs_left() {
    if grounds_on_present_leg(future, id) {
      var alone = copy future
      alone.keep_legs(id, 1)
      advice = advice_on_waiting(alone, id)
      if advice is :wait_until(start) {
        future.set_start(id, :from(start))
        held.set_start_of_leg(id, leg, :from(start))
      } else if first_refusal is none {
        first_refusal = advice
      }
    }

    if not play_to_next_leg(edit future, id) { break }
  }

  (held, first_refusal)
}

// Whether there's anything to wait for, even on a leg that's beyond the preview.
pub fn grounds_on_any_leg(harbor: Harbor, id: Int) -> Bool {
  var future = copy harbor
  while not grounds_on_present_leg(future, id) {
    if not play_to_next_leg(edit future, id) { return false }
  }

  true
}

// Waiting can't help with a grounding on the spot where she'd wait.
fn grounds_on_present_leg(harbor: Harbor, id: Int) -> Bool {
  boat = harbor.boats[id]
  boat.orders is not none and strandings(track(harbor, id)).any(fix => {
    fix.legs_left == boat.legs_left() and fix.position != boat.position
  })
}

// Returns false if she has no next leg, or the watch ends before it's hers.
fn play_to_next_leg(edit harbor: Harbor, id: Int) -> Bool {
  legs = harbor.boats[id].legs_left()
  if legs <= 1 { return false }
  while not harbor.is_over() and harbor.boats[id].legs_left() == legs { harbor.tick() }
  not harbor.is_over()
}
