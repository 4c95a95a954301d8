// Who ties up where, and who has to wait for whom.
part of rulebook

// A raft is three boats deep, and slot 0 is against the wall.
pub spec fn shuts_in(outer: Boat, inner: Boat) -> Bool {
  match inner.place {
    :moored(berth, 0) => outer.place == :moored(berth, 1) or outer.place == :moored(berth, 2)
    :moored(berth, 1) => outer.place == :moored(berth, 2)
    else => false
  }
}

pub spec fn is_shut_in(boat: Boat, boats: [Boat]) -> Bool {
  any other in boats { shuts_in(other, boat) }
}

pub spec fn is_taken(berth: Berth, slot: Slot, boats: [Boat]) -> Bool {
  any boat in boats { boat.place == :moored(berth, slot) }
}

pub spec fn finds_no_room(boat: Boat, boats: [Boat]) -> Bool {
  is_at_course_end(boat) and boat.orders?.goal is some(:berth(berth)) and is_taken(berth, 2, boats)
}

// What the other boats leave her free to do.
pub spec fn room_among(boats: [Boat], boat: Boat) -> Room {
  opaque
  free_slot = if boat.orders?.goal is some(:berth(berth)) {
    first_free_slot(berth, boats)
  } else {
    none
  }

  Room { is_trapped: is_shut_in(boat, boats), free_slot }
}

spec fn first_free_slot(berth: Berth, boats: [Boat]) -> Slot? {
  if not is_taken(berth, 0, boats) { return 0 }
  if not is_taken(berth, 1, boats) { return 1 }
  if is_taken(berth, 2, boats) { none } else { 2 }
}

// No two boats are ever tied up in the same place.
pub spec fn have_their_own_slots(boats: [Boat]) -> Bool {
  every one in 0..boats.size {
    every other in 0..boats.size {
      one == other
        or boats[one].place is not :moored(_, _)
        or boats[one].place != boats[other].place
    }
  }
}

// Every boat in a raft has the wall or another boat to tie to, so none has slipped out from inside.
pub spec fn rafts_have_no_gaps(boats: [Boat]) -> Bool {
  every boat in boats {
    if boat.place is :moored(berth, slot) and slot > 0 { is_taken(berth, slot - 1, boats) }
  }
}

// An inner boat stays where she is, unless each boat that lay outside her has cast off.
pub spec fn inner_boats_wait(before: [Boat], after: [Boat]) -> Bool {
  after.size == before.size and every inner in 0..before.size {
    every outer in 0..before.size {
      if shuts_in(before[outer], before[inner]) {
        stays_put(before[inner], after[inner]) or after[outer].place == :open_water
      }
    }
  }
}

// A boat that's afloat and wants to go casts off, unless a boat lay outside her at the start of the
// minute or does at its end.
pub spec fn free_boats_leave(before: [Boat], after: [Boat], chart: Chart, minute: Minute) -> Bool {
  after.size == before.size and every id, boat in before {
    if boat.place is :moored(_, _)
        and wants_to_go(boat, minute)
        and not touches_bottom(boat, chart, minute) {
      after[id].place == :open_water or is_shut_in(boat, before) or is_shut_in(boat, after)
    }
  }
}

// A boat that's afloat at the end of her course is done with it, unless her raft was full at the
// start of the minute or is at its end.
pub spec fn boats_arrive(before: [Boat], after: [Boat], chart: Chart, minute: Minute) -> Bool {
  after.size == before.size and every id, boat in before {
    if boat.place == :open_water
        and is_at_course_end(boat)
        and wants_to_go(boat, minute)
        and not touches_bottom(boat, chart, minute) {
      (boat.orders is some(orders) and has_her_next_leg(orders, after[id]))
        or finds_no_room(boat, before)
        or finds_no_room(boat, after)
    }
  }
}
