import ./rules/samples { chart_with, deep_chart, harbor_with, market, pier, run_until, sea, send }

fn statuses(harbor: Harbor) -> List<Text> {
  List.filled_by(harbor.boats.size, id => status_of(harbor, id).text())
}

test "each boat in a crowd at the quay says what she's waiting for" {
  var harbor = harbor_with(deep_chart(), 6)
  for id in 0..4 { send(edit harbor, id, market) }
  send(edit harbor, 4, sea)
  run_until(edit harbor, 20)
  expect statuses(harbor)[2..] == [
    "Unloading at Market Quay",
    "Waiting for room at Market Quay",
    "Bound for the sea",
    "Needs a berth",
  ]

  run_until(edit harbor, 250)
  expect statuses(harbor)[..3]
    == ["Trapped by Puffin and North Star", "Trapped by North Star", "Needs fuel"]
  expect statuses(harbor)[4] == "At sea, due 16:27"
}

test "a boat on the mud says so, and a boat that's held back says until when" {
  expect statuses(harbor_with(chart_with((_, _) => 200), 1)) == ["Aground"]

  var harbor = harbor_with(deep_chart(), 1)
  send(edit harbor, 0, market)
  harbor.set_start(0, :from(90))
  expect statuses(harbor) == ["Waiting for water until 07:30"]
}

test "an inner boat that's told to go at once says who's in her way, though she's unloading" {
  var harbor = harbor_with(deep_chart(), 2)
  for id in 0..2 { send(edit harbor, id, market) }
  run_until(edit harbor, 20)
  send(edit harbor, 0, pier)
  expect statuses(harbor)[0] == "Unloading at Market Quay"
  harbor.set_start(0, :at_once)
  expect statuses(harbor)[0] == "Trapped by Puffin"
}
