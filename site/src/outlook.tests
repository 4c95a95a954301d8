import ./rules/harbor { Harbor }
import ./rules/samples {
  Id, Move, at, banks_and_crests, bound_over_the_bar, chart_with, course_through, deep_chart,
  harbor_with, jetty, make, market, run_until, sea, send,
}
import ./rules/tide { watch_minutes }

fn lines(harbor: Harbor, id: Int) -> List<Text> {
  prospects(forecast.track(harbor, id)).map(line => "{words.clock(line.minute)} {line.text()}")
}

test "a passage over a bar is told from grounding to empty hold" {
  // She's on the bar from minute 5 to 57, and has 7 strides left. Then 32 crates take 2 minutes
  // each.
  expect lines(bound_over_the_bar(), 0)
    == ["06:05 Aground for 52 min", "07:05 Ties up at Market Quay", "08:08 Hold empty"]
}

test "the bumps on the way up a bank add up to the time that she really spends on the mud" {
  var harbor = harbor_with(chart_with((x, _) => if 320 <= x <= 600 { x - 340 } else { -900 }), 1)
  send(edit harbor, 0, at(705, 300))
  told = lines(harbor, 0).filter(line => line.contains("Aground"))
  run_until(edit harbor, 300)
  expect told == ["06:12 Aground for {words.span(harbor.boats[0].mud_minutes)}"]
}

test "a boat that's left at anchor loses her whole catch" {
  expect lines(harbor_with(deep_chart(), 1), 0) == ["10:36 Fish spoils: 32 crates in all"]
}

test "the inner boat is warned that she'll be trapped, and the outer one that she's outside" {
  var harbor = harbor_with(deep_chart(), 2)
  for id in 0..2 { send(edit harbor, id, market) }
  expect lines(harbor, 0)[2] == "07:16 Trapped until the boats outside cast off"
  expect lines(harbor, 1) == [
    "06:13 Ties up at Market Quay, outside 1 boat",
    "07:12 Hold empty",
    "07:16 Holds Kittiwake in for 10 h 44 min or more",
  ]
}

test "an inner boat that's told to go at once is warned that she can't, though she's unloading" {
  var harbor = harbor_with(deep_chart(), 2)
  for id in 0..2 { send(edit harbor, id, market) }
  run_until(edit harbor, 20)
  for id in 0..2 { send(edit harbor, id, sea) }
  harbor.set_start(0, :at_once)
  expect lines(harbor, 0)[..2]
    == ["06:20 Trapped until the boats outside cast off", "07:14 Casts off"]
  expect lines(harbor, 1)[0] == "06:20 Holds Kittiwake in for 53 min"
}

test "a boat that's trapped at the quay is warned that she'll be trapped at the pump too" {
  // Puffin lets her out, and then follows her to the jetty by a longer way.
  var harbor = harbor_with(deep_chart(), 2)
  for id in 0..2 { send(edit harbor, id, market) }
  run_until(edit harbor, 100)
  send(edit harbor, 0, jetty)
  way = [at(600, 400), jetty]
  harbor.order(1, course_through(harbor.chart.value, harbor.boats[1].position, way))
  expect prospects(forecast.track(harbor, 0)).map(prospect => prospect.kind)
    == [:trapped, :departure, :arrival, :finished, :trapped]
  expect lines(harbor, 1).count(line => line.contains("Holds Kittiwake in")) == 2
}

test "a fourth boat is warned that the raft will be full" {
  var harbor = harbor_with(deep_chart(), 4)
  for id in 0..4 { send(edit harbor, id, market) }
  expect lines(harbor, 3)[0] == "06:13 No room until a boat casts off"
}

test "a berth that will dry under an idle boat is told apart from a grounding" {
  var harbor = harbor_with(chart_with((_, _) => 0), 1)
  send(edit harbor, 0, market)
  expect prospects(forecast.track(harbor, 0)).map(prospect => prospect.kind)
    == [:arrival, :finished, :drying]
}

test "a visit to the pump is told from casting off to the mud that full tanks put her on" {
  // She has 56 strides to go. Then she draws 145 cm, and has less from minute 479 to 666.
  var harbor = harbor_with(chart_with((_, _) => -25), 1)
  send(edit harbor, 0, market)
  run_until(edit harbor, 100)
  send(edit harbor, 0, jetty)
  expect lines(harbor, 0) == [
    "07:41 Casts off",
    "08:38 Ties up at Fuel Jetty",
    "09:16 Tanks full",
    "13:59 Aground if she stays, for 3 h 08 min",
  ]
}

test "a short load is told in drums, even if it comes aboard as she ties up" {
  (load, told) =
    each<(Int, List<Text>)>((0, []), (1, ["07:00 Fueled: 1 drum"]), (4, ["07:12 Fueled: 4 drums"]))
  var harbor = harbor_with(deep_chart(), 1)
  for _ in 0..8 { harbor.dump_crates(0) }
  run_until(edit harbor, 3)
  harbor.set_load(0, load)
  send(edit harbor, 0, jetty)
  expect lines(harbor, 0) == ["07:00 Ties up at Fuel Jetty"] + told
}

test "a grounding that outlasts the preview says so" {
  expect lines(harbor_with(chart_with((_, _) => 400), 1), 0)[0]
    == "06:00 Aground if she stays, for 12 h 00 min or more"
}

test "a boat that's about to float isn't told the next ebb's mud as part of this one's" {
  // With full tanks she's aground from minute 479 to 666, and again a tide later.
  var harbor = harbor_with(chart_with((_, _) => -25), 1)
  for _ in 0..8 { harbor.dump_crates(0) }
  send(edit harbor, 0, jetty)
  run_until(edit harbor, 660)
  expect lines(harbor, 0) == [
    "17:00 Aground if she stays, for 7 min",
    "02:24 Aground if she stays, for 2 h 36 min or more",
  ]
}

test "a stretch that ends just as the preview does isn't told as any more than that" {
  (start, span) = each((819, "12 h 00 min"), (820, "12 h 00 min or more"))
  var harbor = harbor_with(deep_chart(), 2)
  for id in 0..2 { send(edit harbor, id, market) }
  run_until(edit harbor, 100)
  send(edit harbor, 1, sea)
  harbor.set_start(1, :from(start))
  expect lines(harbor, 1)[0] == "07:40 Holds Kittiwake in for {span}"
}

// Reads "52 min" or "3 h 08 min" out of a line.
fn minutes_in(line: Str) -> Int {
  parts = line.split(' ').list()
  number_before(parts, "h") * 60 + number_before(parts, "min")
}

fn number_before(parts: [Str], unit: Str) -> Int {
  index = parts.find(unit) else return 0
  parts[index - 1].to_int() else panic("a number comes before its unit")
}

test "whatever is ordered, the mud that each skipper is told of is the mud that she gets" (
  moves: List<(Id, Move, u8)>,
) {
  var harbor = harbor_with(banks_and_crests(), 5)
  for (id, move, minutes) in moves {
    run_until(edit harbor, min(harbor.minute + minutes, watch_minutes))
    make(edit harbor, id, move)
  }

  var future = copy harbor
  run_until(edit future, min(harbor.minute + 12 * 60, watch_minutes))
  for id, boat in harbor.boats {
    expect lines(harbor, id)
        .filter(line => not line.contains("Holds"))
        .sum(line => minutes_in(line))
      == future.boats[id].mud_minutes - boat.mud_minutes
  }
}
