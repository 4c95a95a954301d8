// A minute with a plan is the same as a minute with only its present leg. The lemmas follow the
// boats' turns in order, since each finds the others as the earlier turns left them.
part of harbor

// Her later legs change nothing for her or for any other boat, except that she's given the next in
// the minute when she'd otherwise be left with no orders.
pub proof fn a_plan_does_what_its_orders_would_by_hand(harbor: Harbor, id: Int, plan: Orders) {
  require 0 <= id < harbor.boats.size and not harbor.is_over()
  require identical(harbor.boats[id].orders, some(plan))

  spec bare = with_one_leg(harbor, id)
  spec (planned, by_hand) = (ticked(harbor), ticked(bare))
  claim changes_only(id, by_hand, planned)
  claim is_as_if_by_hand(plan, planned.boats[id], by_hand.boats[id])

  turns_keep_step(
    harbor.boats, planned.boats, bare.boats, by_hand.boats, harbor.chart.value, harbor.minute, id,
    plan, harbor.boats.size,
  )
}

// Only claims call this.
fn with_one_leg(take harbor: Harbor, id: Int) -> Harbor {
  claim never panics

  if 0 <= id < harbor.boats.size and harbor.boats[id].orders is not none { harbor.keep_legs(id, 1) }
  harbor
}

spec fn without_later_legs(boat: Boat) -> Boat {
  Boat { ..boat, orders: boat.orders.map(orders => Orders { ..orders, later: [] }) }
}

// The first `count` boats are the same in both lists, but for one boat's plan.
spec fn keep_step(boats: [Boat], bare: [Boat], id: Int, plan: Orders, count: Int) -> Bool {
  boats.size == bare.size and 0 <= count <= boats.size and every other in 0..count {
    if other == id {
      is_as_if_by_hand(plan, boats[other], bare[other])
    } else {
      identical(boats[other], bare[other])
    }
  }
}

proof fn turns_keep_step(
  before: [Boat],
  after: [Boat],
  bare_before: [Boat],
  bare_after: [Boat],
  chart: Chart,
  minute: Minute,
  id: Int,
  plan: Orders,
  count: Int,
) {
  require 0 <= id < before.size and 0 <= count <= before.size and bare_before.size == before.size
  require identical(before[id].orders, some(plan))
  require is_shipshape(before[id]) and has_a_sound_plan(before[id], chart)
  require every other, boat in before {
    identical(bare_before[other], if other == id { without_later_legs(boat) } else { boat })
  }

  require boats_take_turns(before, after, chart, minute)
  require boats_take_turns(bare_before, bare_after, chart, minute)
  claim keep_step(after, bare_after, id, plan, count)

  if count == 0 { return }
  last = count - 1
  turns_keep_step(before, after, bare_before, bare_after, chart, minute, id, plan, last)
  found = after[..last] + before[last..]
  only_places_make_room(
    found,
    bare_after[..last] + bare_before[last..],
    before[last],
    bare_before[last],
  )
  room = room_among(found, before[last])
  if last == id {
    her_turn_keeps_step(before[id], after[id], bare_after[id], chart, minute, room, plan)
  }
}

proof fn her_turn_keeps_step(
  before: Boat,
  after: Boat,
  bare_after: Boat,
  chart: Chart,
  minute: Minute,
  room: Room,
  plan: Orders,
) {
  require identical(before.orders, some(plan))
  require is_shipshape(before) and has_a_sound_plan(before, chart)
  require took_turn(before, after, chart, minute, room)
  require took_turn(without_later_legs(before), bare_after, chart, minute, room)
  claim is_as_if_by_hand(plan, after, bare_after)

  prove moves_only_as_ordered(before, after, minute)
  prove identical(after, Boat { ..bare_after, orders: after.orders })
  prove if bare_after.orders is some(orders) {
    identical(after.orders, some(Orders { ..orders, later: plan.later }))
  }

  prove if bare_after.orders is none { after.legs_left() == plan.later.size }
  prove if bare_after.orders is none { has_her_next_leg(plan, after) }
}
