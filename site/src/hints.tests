import ./rules/samples { deep_chart, harbor_with, jetty, market, run_until, sea, send }

test "the hints follow the first boat round, and then stop" {
  var harbor = harbor_with(deep_chart(), 1)
  var hints = List<Text?>()
  for (target, until) in [(market, 100), (jetty, 250), (sea, 1000)] {
    hints.push(hint_for(harbor, true))
    send(edit harbor, 0, target)
    hints.push(hint_for(harbor, true))
    run_until(edit harbor, until)
  }

  expect hints == [
    "Drag a course from Kittiwake to Market Quay or Deep Pier.",
    "Now press Play, or skip to the next call.",
    "Kittiwake rides higher now. Take her to the Fuel Jetty.",
    none,
    "Draw Kittiwake out to the open sea, for another catch.",
    none,
  ]
  expect harbor.boats[0].needs_orders() and hint_for(harbor, true) is none
}

test "while the first boat is trapped, the hint is to move the boats outside her" {
  var harbor = harbor_with(deep_chart(), 3)
  for id in 0..3 { send(edit harbor, id, market) }
  run_until(edit harbor, 20)
  expect harbor.boats[0].is_working() and hint_for(harbor, true) is none

  run_until(edit harbor, 250)
  expect hint_for(harbor, true)
    == "Kittiwake is trapped by Puffin and North Star. Move the boats outside her."

  for id in 1..3 { send(edit harbor, id, sea) }
  run_until(edit harbor, 252)
  expect hint_for(harbor, true) == "Kittiwake rides higher now. Take her to the Fuel Jetty."
}
