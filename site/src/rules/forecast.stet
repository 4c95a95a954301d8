// The course preview. It has no arithmetic of its own: it plays a copy of the harbor forward.
import ./boat { Boat, Place }
import ./fleet { Drums, Vessel }
import ./harbor { Harbor, later, lies_outside }
import ./point { Point }
import ./rulebook {
  finds_no_room, has_work_left, hull_reach, is_shut_in, shuts_in, touches_bottom, wants_to_go,
}
import ./tide { Minute, watch_minutes }

// The preview looks about one tide ahead.
pub const horizon = 12 * 60

// A boat that she holds in: one that lies inside her, and is idle or due to go.
pub data HeldIn { vessel: Vessel, is_aground: Bool }

// How one boat stands at one minute.
pub data Fix {
  minute: Minute,
  position: Point,
  place: Place,
  draft: Int,
  fuel: Drums,
  is_aground: Bool,
  is_trapped: Bool,
  is_standing_off: Bool,
  is_working: Bool,
  legs_left: Int,
  is_due_to_move: Bool,
  spoiled: Int,
  holds_in: List<HeldIn>,
}

pub fn Fix.has_orders(self) -> Bool { @legs_left > 0 }

pub fn Fix.is_holding_in(self, vessel: Vessel) -> Bool {
  @holds_in.any(neighbor => neighbor.vessel == vessel)
}

// Whether a fix is true of a boat, by the same rules that each minute is proved to keep.
spec fn Fix.describes(self, harbor: Harbor, id: Int) -> Bool {
  boat = harbor.boats.get(id) else return false
  @minute == harbor.minute
    and @position == boat.position
    and @place == boat.place
    and @draft == hull_reach(boat)
    and @fuel == boat.fuel
    and @is_aground == touches_bottom(boat, harbor.chart.value, harbor.minute)
    and @is_trapped == is_shut_in(boat, harbor.boats)
    and @is_standing_off == finds_no_room(boat, harbor.boats)
    and @is_working == has_work_left(boat)
    and @legs_left == (if boat.orders is some(orders) { orders.later.size + 1 } else { 0 })
    and @is_due_to_move == wants_to_go(boat, harbor.minute)
    and @spoiled == boat.hold.spoiled
    and lists_whom_she_holds_in(@holds_in, boat, harbor)
}

spec fn lists_whom_she_holds_in(listed: [HeldIn], boat: Boat, harbor: Harbor) -> Bool {
  every neighbor: HeldIn {
    listed.has(neighbor) == any inner in harbor.boats {
      shuts_in(boat, inner)
        and (wants_to_go(inner, harbor.minute) or not has_work_left(inner))
        and neighbor.vessel == inner.vessel
        and neighbor.is_aground == touches_bottom(inner, harbor.chart.value, harbor.minute)
    }
  }
}

pub fn fix_of(harbor: Harbor, id: Int) -> Fix {
  claim result.describes(harbor, id)

  boat = harbor.boats[id]
  Fix {
    minute: harbor.minute,
    position: boat.position,
    place: boat.place,
    draft: boat.draft(),
    fuel: boat.fuel,
    is_aground: harbor.is_aground(id),
    is_trapped: harbor.is_trapped(id),
    is_standing_off: harbor.is_standing_off(id),
    is_working: boat.is_working(),
    legs_left: boat.legs_left(),
    is_due_to_move: boat.is_due_to_move(harbor.minute),
    spoiled: boat.hold.spoiled,
    holds_in: held_in_by(boat, harbor),
  }
}

fn held_in_by(boat: Boat, harbor: Harbor) -> List<HeldIn> {
  claim lists_whom_she_holds_in(result, boat, harbor)

  var found = List<HeldIn>()
  for id, inner in harbor.boats {
    if lies_outside(boat, inner) and inner.is_idle_or_due(harbor.minute) {
      found.push(HeldIn { vessel: inner.vessel, is_aground: harbor.is_aground(id) })
    }
  }

  found
}

// A boat's fix for now, and for each minute up to the horizon or the end of the watch.
pub fn track(harbor: Harbor, id: Int) -> List<Fix> {
  claim result.size == min(horizon, watch_minutes - harbor.minute) + 1
  claim every minutes in 0..result.size { result[minutes].describes(later(harbor, minutes), id) }

  var future = copy harbor
  var fixes: List<Fix> = [fix_of(future, id)]
  for done in 0..min(horizon, watch_minutes - harbor.minute) {
    invariant fixes.size == done + 1 and identical(future, later(harbor, done))

    future.tick()
    fixes.push(fix_of(future, id))
  }

  fixes
}

// The whole harbor at a later minute.
pub fn harbor_at(harbor: Harbor, minute: Minute) -> Harbor {
  claim identical(result, later(harbor, minute - harbor.minute))

  var future = copy harbor
  while future.minute < minute { future.tick() }
  future
}

// The fixes at which she's aground between one end of her course and the other. Her last stride
// counts, even if the raft is full, but drying out later while she waits for room doesn't.
pub fn strandings(fixes: [Fix]) -> List<Fix> {
  claim every fix in result { fix.is_aground and fixes.has(fix) }
  claim every index in 1..fixes.size {
    if fixes[index].is_aground
        and fixes[index].has_orders()
        and fixes[index].place == :open_water
        and fixes[index].position != fixes[index - 1].position {
      result.has(fixes[index])
    }
  }

  var found = List<Fix>()
  for index, fix in fixes {
    has_just_moved = index > 0 and fix.position != fixes[index - 1].position
    is_on_passage =
      fix.has_orders() and fix.place == :open_water and (has_just_moved or not fix.is_standing_off)
    if fix.is_aground and is_on_passage { found.push(fix) }
  }

  found
}
