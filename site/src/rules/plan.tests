import ./chart { Berth }
import ./harbor { Harbor }
import ./pilot
import ./samples {
  Id, at, banks_and_crests, deep_chart, harbor_with, market, market_slots, run_until, sea, send,
  send_on,
}

test "her next leg is hers in the minute that she ties up, from the slot that she gets" {
  var harbor = harbor_with(deep_chart(), 3)
  for id in 0..3 {
    send(edit harbor, id, market)
    send_on(edit harbor, id, :sea)
  }

  run_until(edit harbor, 12)
  expect harbor.boats.all(boat => boat.place == :open_water and boat.legs_left() == 2)
  harbor.tick()
  expect harbor.boats.all(boat => boat.orders?.goal == :sea and boat.legs_left() == 1)
  expect harbor.boats.filter_map(boat => boat.orders?.course.start()) == market_slots
}

test "a plan has six legs at most, and none follows the sea" {
  var harbor = harbor_with(deep_chart(), 1)
  send(edit harbor, 0, market)
  for _ in 0..5 {
    expect refusal_in(harbor) is none
    send_on(edit harbor, 0, :berth(:pier))
  }

  expect refusal_in(harbor) == :plan_is_full
  harbor.keep_legs(0, 2)
  send_on(edit harbor, 0, :sea)
  expect refusal_in(harbor) == :at_sea_by_then
  send(edit harbor, 0, sea)
  expect refusal_in(harbor) == :at_sea_by_then and harbor.boats[0].legs_left() == 1
}

fn refusal_in(harbor: Harbor) -> Refusal? { harbor.boats[0].orders?.refusal(harbor.chart.value) }

test "a plan does just what its orders do if each is given by hand at the stop before it" (
  calls: List<(Id, Berth)>,
) {
  set_time_limit(2m)

  // Each boat anchors first, and ends her visit at sea.
  var by_hand = harbor_with(banks_and_crests(), 5)
  for id in 0..5 { send(edit by_hand, id, at(400 + 50 * id, 250)) }
  var to_give = List.filled(5, List<Goal>())
  for (id, berth) in calls {
    if to_give[id].size < 4 { to_give[id].push(:berth(berth)) }
  }

  var planned = copy by_hand
  for id, edit goals in to_give {
    goals.push(:sea)
    for goal in goals { send_on(edit planned, id, goal) }
  }

  while not planned.is_over() {
    planned.tick()
    by_hand.tick()
    for id, edit goals in to_give {
      if by_hand.boats[id].orders is none and not goals.is_empty() {
        expect pilot.take_to(edit by_hand, id, goals.remove(0))
      }

      var boat = copy planned.boats[id]
      if edit boat.orders is some(orders) { orders.later.clear() }
      expect boat == by_hand.boats[id]
    }
  }
}
