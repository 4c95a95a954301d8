import ./samples {
  Id, Move, at, banks_and_crests, chart_with, deep_chart, harbor_with, jetty, make, market,
  market_slots, pier, run_until, sea, send,
}

// Sends the boats to Market Quay five minutes apart, so that they tie up in this order.
fn raft_up(ids: [Int]) -> Harbor {
  var harbor = harbor_with(deep_chart(), 4)
  for id in ids {
    send(edit harbor, id, market)
    run_until(edit harbor, harbor.minute + 5)
  }

  run_until(edit harbor, 260)
  harbor
}

test "boats raft outward as they come, and a fourth stands off until there's room" {
  var harbor = raft_up([2, 0, 3, 1])
  expect harbor.boats.map(boat => boat.place)
    == [:moored(:market, 1), :open_water, :moored(:market, 0), :moored(:market, 2)]
  expect [0, 1, 2, 3].map(id => harbor.is_trapped(id)) == [true, false, true, false]

  send(edit harbor, 3, sea)
  run_until(edit harbor, 262)
  expect harbor.boats[1].place == :moored(:market, 2)
}

test "an inner boat holds her orders until both outer boats have cast off" {
  var harbor = raft_up([0, 1, 2])
  send(edit harbor, 0, sea)
  send(edit harbor, 2, sea)
  run_until(edit harbor, 400)
  expect harbor.boats[0].place == :moored(:market, 0)

  send(edit harbor, 1, sea)
  run_until(edit harbor, 402)
  expect harbor.boats[0].place == :open_water
}

test "a boat at another berth traps nobody" {
  var harbor = raft_up([0, 1])
  send(edit harbor, 2, pier)
  run_until(edit harbor, 400)
  expect harbor.boats[2].place == :moored(:pier, 0) and not harbor.is_trapped(2)
}

test "a boat finishes unloading before she sails, unless she's told to go" {
  var harbor = harbor_with(deep_chart(), 1)
  send(edit harbor, 0, market)
  run_until(edit harbor, 20)
  send(edit harbor, 0, sea)
  run_until(edit harbor, 40)
  expect harbor.boats[0].place == :moored(:market, 0)

  harbor.set_start(0, :at_once)
  harbor.tick()
  expect harbor.boats[0].place == :open_water and harbor.boats[0].hold.aboard == 18
}

test "whatever is ordered, rafts have no gaps and no boat jumps" (moves: List<(Id, Move, u8)>) {
  var harbor = harbor_with(banks_and_crests(), 5)
  for (id, move, minutes) in moves {
    make(edit harbor, id, move)
    for _ in 0..min(Int(minutes), watch_minutes - harbor.minute) {
      before = copy harbor.boats
      harbor.tick()
      for index, boat in harbor.boats {
        if boat.place is :moored(berth, slot) and slot > 0 {
          expect harbor.boats.any(other => other.place == :moored(berth, slot - 1))
        }

        if boat.place == :open_water and before[index].is_home() {
          expect boat.position.is_within(11, before[index].position)
        }
      }
    }
  }
}

test "the boats that trap her are those that lie further from her wall" {
  harbor = raft_up([2, 0, 3])
  expect [2, 0, 3].map(id => harbor.boats[id].position) == market_slots
  expect [2, 0, 3].map(id => lies_outside(harbor.boats[id], harbor.boats[0]))
    == [false, false, true]
}

test "a boat that's stopped on a crest takes new orders from there" {
  var harbor = harbor_with(chart_with((_, y) => if y == 296 { 150 } else { -200 }), 1)
  send(edit harbor, 0, market)
  run_until(edit harbor, 20)
  send(edit harbor, 0, at(300, 400))
  run_until(edit harbor, 58)
  expect harbor.boats[0].position == at(300, 306) and harbor.boats[0].mud_minutes == 56
}

test "the pump stops at her load, goes on if it's raised, and takes nothing back if it's lowered" {
  var harbor = harbor_with(deep_chart(), 1)
  send(edit harbor, 0, jetty)
  for (load, fuel, until) in [(0, 0, 100), (4, 4, 150), (6, 6, 200), (2, 6, 250)] {
    harbor.set_load(0, load)
    run_until(edit harbor, until)
    expect harbor.boats[0].fuel == fuel and harbor.boats[0].needs_orders()
  }

  // It's the six drums aboard that buy her next catch.
  send(edit harbor, 0, sea)
  run_until(edit harbor, 1000)
  expect (harbor.boats[0].hold.aboard, harbor.boats[0].load) == (22, 10)
}

test "a boat that's held for water still takes on a load that was raised meanwhile" {
  // She ties up at minute 57. Two drums are aboard by minute 64, and ten by minute 96.
  (load, casts_off) = each((2, 71), (10, 97))
  var harbor = harbor_with(deep_chart(), 1)
  harbor.set_load(0, 2)
  send(edit harbor, 0, jetty)
  run_until(edit harbor, 65)
  send(edit harbor, 0, sea)
  harbor.set_start(0, :from(70))
  harbor.set_load(0, load)
  while harbor.boats[0].place != :open_water { harbor.tick() }
  expect (harbor.boats[0].fuel, harbor.minute) == (load, casts_off)
}
