// The search for a clear start has a boat wait for the whole watch, and tries releasing her along
// the way. These lemmas show that this is the same as giving her that start in the first place.
part of waits

proof fn a_start_can_be_given_late(harbor: Harbor, id: Int, start: Minute, minutes: Int) {
  require 0 <= id < harbor.boats.size and 0 <= minutes <= start - harbor.minute

  spec waiting = later(with_start(harbor, id, watch_minutes), minutes)
  claim waiting.minute == harbor.minute + minutes and waiting.boats.size == harbor.boats.size
  claim if waiting.boats[id].orders is some(orders) { orders.start == :from(watch_minutes) }
  claim identical(later(with_start(harbor, id, start), minutes), with_start(waiting, id, start))

  if minutes == 0 { return }
  a_start_can_be_given_late(harbor, id, start, minutes - 1)
  a_start_changes_nothing_until_it_comes(
    later(with_start(harbor, id, watch_minutes), minutes - 1),
    id,
    start,
  )
}

spec fn retimed(boat: Boat, start: Minute) -> Boat {
  Boat { ..boat, orders: boat.orders.map(orders => Orders { ..orders, start: :from(start) }) }
}

proof fn a_start_changes_nothing_until_it_comes(harbor: Harbor, id: Int, start: Minute) {
  require 0 <= id < harbor.boats.size
  require harbor.minute < start and not wants_to_go(harbor.boats[id], harbor.minute)
  claim identical(ticked(with_start(harbor, id, start)), with_start(ticked(harbor), id, start))

  timed = with_start(harbor, id, start)
  turns_agree(
    harbor.boats,
    ticked(harbor).boats,
    timed.boats,
    ticked(timed).boats,
    harbor.chart.value,
    harbor.minute,
    id,
    start,
    harbor.boats.size,
  )
}

// The first `count` boats are the same in both lists, but for one boat's start.
spec fn agree(boats: [Boat], timed: [Boat], id: Int, start: Minute, count: Int) -> Bool {
  boats.size == timed.size and 0 <= count <= boats.size and every other in 0..count {
    identical(timed[other], if other == id { retimed(boats[other], start) } else { boats[other] })
  }
}

proof fn turns_agree(
  before: [Boat],
  after: [Boat],
  timed_before: [Boat],
  timed_after: [Boat],
  chart: Chart,
  minute: Minute,
  id: Int,
  start: Minute,
  count: Int,
) {
  require 0 <= id < before.size and 0 <= count <= before.size
  require minute < start and not wants_to_go(before[id], minute)
  require agree(before, timed_before, id, start, before.size)
  require boats_take_turns(before, after, chart, minute)
  require boats_take_turns(timed_before, timed_after, chart, minute)
  claim agree(after, timed_after, id, start, count)

  if count == 0 { return }
  last = count - 1
  turns_agree(before, after, timed_before, timed_after, chart, minute, id, start, last)
  found = after[..last] + before[last..]
  only_places_make_room(
    found,
    timed_after[..last] + timed_before[last..],
    before[last],
    timed_before[last],
  )
  room = room_among(found, before[last])
  if last == id {
    her_turn_agrees(before[id], after[id], timed_after[id], chart, minute, room, start)
  }
}

proof fn her_turn_agrees(
  before: Boat,
  after: Boat,
  timed_after: Boat,
  chart: Chart,
  minute: Minute,
  room: Room,
  start: Minute,
) {
  require minute < start and not wants_to_go(before, minute)
  require took_turn(before, after, chart, minute, room)
  require took_turn(retimed(before, start), timed_after, chart, minute, room)
  claim identical(timed_after, retimed(after, start))
}
