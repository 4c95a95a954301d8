// The search for a clear start holds a boat back for the whole watch, and tries releasing her along
// the way. These lemmas show that this is the same as giving her that start in the first place.
part of waits

proof fn a_start_can_be_given_late(harbor: Harbor, id: Int, start: Minute, minutes: Int) {
  require 0 <= id < harbor.boats.size and 0 <= minutes <= start - harbor.minute

  spec waiting = later(held_until(harbor, id, watch_minutes), minutes)
  claim waiting.minute == harbor.minute + minutes and waiting.boats.size == harbor.boats.size
  claim if waiting.boats[id].orders is some(orders) { orders.start == :from(watch_minutes) }
  claim identical(later(held_until(harbor, id, start), minutes), held_until(waiting, id, start))

  if minutes == 0 { return }
  a_start_can_be_given_late(harbor, id, start, minutes - 1)
  a_start_changes_nothing_until_it_comes(
    later(held_until(harbor, id, watch_minutes), minutes - 1),
    id,
    start,
  )
}

spec fn retimed(boat: Boat, start: Minute) -> Boat {
  Boat { ..boat, orders: boat.orders.map(orders => Orders { ..orders, start: :from(start) }) }
}

proof fn a_start_changes_nothing_until_it_comes(harbor: Harbor, id: Int, start: Minute) {
  require 0 <= id < harbor.boats.size
  require harbor.minute < start and not wants_to_go(harbor.boats[id], harbor.minute)
  claim identical(ticked(held_until(harbor, id, start)), held_until(ticked(harbor), id, start))

  held = held_until(harbor, id, start)
  turns_agree(
    harbor.boats,
    ticked(harbor).boats,
    held.boats,
    ticked(held).boats,
    harbor.chart.value,
    harbor.minute,
    id,
    start,
    harbor.boats.size,
  )
}

// The first `count` boats are the same in both lists, but for one boat's start.
spec fn agree(boats: [Boat], held: [Boat], id: Int, start: Minute, count: Int) -> Bool {
  boats.size == held.size and 0 <= count <= boats.size and every other in 0..count {
    identical(held[other], if other == id { retimed(boats[other], start) } else { boats[other] })
  }
}

proof fn turns_agree(
  before: [Boat],
  after: [Boat],
  held_before: [Boat],
  held_after: [Boat],
  chart: Chart,
  minute: Minute,
  id: Int,
  start: Minute,
  count: Int,
) {
  require 0 <= id < before.size and 0 <= count <= before.size
  require minute < start and not wants_to_go(before[id], minute)
  require agree(before, held_before, id, start, before.size)
  require boats_take_turns(before, after, chart, minute)
  require boats_take_turns(held_before, held_after, chart, minute)
  claim agree(after, held_after, id, start, count)

  if count == 0 { return }
  last = count - 1
  turns_agree(before, after, held_before, held_after, chart, minute, id, start, last)
  found = after[..last] + before[last..]
  only_places_make_room(
    found,
    held_after[..last] + held_before[last..],
    before[last],
    held_before[last],
  )
  room = room_among(found, before[last])
  if last == id {
    her_turn_agrees(before[id], after[id], held_after[id], chart, minute, room, start)
  }
}

proof fn her_turn_agrees(
  before: Boat,
  after: Boat,
  held_after: Boat,
  chart: Chart,
  minute: Minute,
  room: Room,
  start: Minute,
) {
  require minute < start and not wants_to_go(before, minute)
  require took_turn(before, after, chart, minute, room)
  require took_turn(retimed(before, start), held_after, chart, minute, room)
  claim identical(held_after, retimed(after, start))
}
