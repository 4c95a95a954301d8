// The course preview. It has no arithmetic of its own: it plays a copy of the harbor forward.
import ./boat { Place }
import ./harbor { Harbor }
import ./point { Point }
import ./rulebook { finds_no_room, has_work_left, hull_reach, is_shut_in, touches_bottom }
import ./tide { Minute, watch_minutes }

// The preview looks about one tide ahead.
pub const horizon = 12 * 60

// How one boat stands at one minute.
pub data Fix {
  minute: Minute,
  position: Point,
  place: Place,
  draft: Int,
  is_aground: Bool,
  is_trapped: Bool,
  is_standing_off: Bool,
  is_working: Bool,
  has_orders: Bool,
  spoiled: Int,
}

// Whether a fix is true of a boat, by the same rules that each minute is proved to keep.
spec fn Fix.describes(self, harbor: Harbor, id: Int) -> Bool {
  boat = harbor.boats.get(id) else return false
  @minute == harbor.minute
    and @position == boat.position
    and @place == boat.place
    and @draft == hull_reach(boat)
    and @is_aground == touches_bottom(boat, harbor.chart.value, harbor.minute)
    and @is_trapped == is_shut_in(boat, harbor.boats)
    and @is_standing_off == finds_no_room(boat, harbor.boats)
    and @is_working == has_work_left(boat)
    and @has_orders == (boat.orders is not none)
    and @spoiled == boat.hold.spoiled
}

pub fn fix_of(harbor: Harbor, id: Int) -> Fix {
  claim result.describes(harbor, id)

  boat = harbor.boats[id]
  Fix {
    minute: harbor.minute,
    position: boat.position,
    place: boat.place,
    draft: boat.draft(),
    is_aground: harbor.is_aground(id),
    is_trapped: harbor.is_trapped(id),
    is_standing_off: harbor.is_standing_off(id),
    is_working: boat.is_working(),
    has_orders: boat.orders is not none,
    spoiled: boat.hold.spoiled,
  }
}

// The harbor as it really will be after so many minutes, if nobody gives another order.
spec fn later(harbor: Harbor, minutes: Int) -> Harbor {
  if minutes <= 0 { harbor } else { ticked(later(harbor, minutes - 1)) }
}

// Only claims call this. If the forecast did too, a slip here would change both.
fn ticked(take harbor: Harbor) -> Harbor {
  claim never panics

  if not harbor.is_over() { harbor.tick() }
  harbor
}

// A boat's fix for now, and for each minute up to the horizon or the end of the watch.
pub fn track(harbor: Harbor, id: Int) -> List<Fix> {
  claim result.size == min(horizon, watch_minutes - harbor.minute) + 1
  claim every minutes in 0..result.size { result[minutes].describes(later(harbor, minutes), id) }

  var future = copy harbor
  var fixes: List<Fix> = [fix_of(future, id)]
  for done in 0..min(horizon, watch_minutes - harbor.minute) {
    invariant fixes.size == done + 1 and identical(future, later(harbor, done))
    invariant every minutes in 0..=done { fixes[minutes].describes(later(harbor, minutes), id) }

    future.tick()
    fixes.push(fix_of(future, id))
  }

  fixes
}

// The whole harbor at a later minute.
pub fn harbor_at(harbor: Harbor, minute: Minute) -> Harbor {
  claim identical(result, later(harbor, minute - harbor.minute))

  var future = copy harbor
  while future.minute < minute { future.tick() }
  future
}

// Whether she grounds between one end of her course and the other.
pub fn Fix.is_stuck_on_passage(self) -> Bool {
  @is_aground and @has_orders and @place == :open_water and not @is_standing_off
}

// The first time, on a ten-minute mark, at which she could start and sail her course without
// touching bottom. She won't cut short her turn at the crane or the pump for it.
pub fn first_clear_start(harbor: Harbor, id: Int) -> Minute? {
  var waiting = copy harbor
  waiting.set_start(id, :from(watch_minutes))
  for _ in 0..min(horizon, watch_minutes - harbor.minute) {
    waiting.tick()
    if waiting.minute % 10 == 0 and is_clear_from_now(waiting, id) { return waiting.minute }
  }

  none
}

fn is_clear_from_now(harbor: Harbor, id: Int) -> Bool {
  boat = harbor.boats[id]
  orders = boat.orders else return false
  if boat.is_working() or is_held_fast(harbor, id) { return false }
  var trial = copy harbor
  trial.set_start(id, :from(trial.minute))

  // After the last stride she may have to wait for room, but she's there.
  minutes_to_cast_off = if boat.place is :moored(_, _) { 1 } else { 0 }
  for _ in 0..minutes_to_cast_off + orders.course.minutes() - orders.progress {
    if trial.is_over() { return false }
    trial.tick()
    if is_held_fast(trial, id) { return false }
  }

  true
}

fn is_held_fast(harbor: Harbor, id: Int) -> Bool { harbor.is_aground(id) or harbor.is_trapped(id) }
