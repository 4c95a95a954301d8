import ./fleet { Vessel }
import ./samples {
  at, chart_with, course_through, deep_chart, harbor_with, home_at, run_until, send,
}

// A loaded Kittiwake is bound for Market Quay, over a bar that needs 331 cm of tide. The flood
// brings that at minute 57.
fn bound_over_the_bar(bar_height: Int = 150) -> Harbor {
  var harbor = harbor_with(chart_with((_, y) => if 224 <= y <= 256 { bar_height } else { -900 }), 1)
  send(edit harbor, 0, at(300, 134))
  harbor
}

test "the preview says where she'll ground and when she'll float, and so she does" {
  var harbor = bound_over_the_bar()
  aground = track(harbor, 0).filter(fix => fix.is_aground)
  expect aground.map(fix => Int(fix.minute)) == List.filled_by(52, index => 5 + index)
  expect aground.all(fix => fix.position == at(300, 250) and fix.place == :open_water)
  run_until(edit harbor, 200)
  expect harbor.boats[0].mud_minutes == 52
}

test "the preview warns that the pump will set her down, and so it does" {
  // She's at the jetty by minute 63. Empty, she'd float there at low water, in just her 85 cm.
  var harbor = harbor_with(chart_with((_, _) => -25), 1)
  for _ in 0..8 { harbor.dump_crates(0) }
  expect not track(harbor, 0).any(fix => fix.is_aground)

  send(edit harbor, 0, at(900, 134))
  aground = track(harbor, 0).filter(fix => fix.is_aground)
  expect aground.map(fix => Int(fix.minute)) == List.filled_by(188, index => 479 + index)
  expect aground.all(fix => fix.draft == 145)
  run_until(edit harbor, horizon)
  expect harbor.boats[0].mud_minutes == 188
}

test "waiting for the first clear start keeps her off the bar" {
  var harbor = bound_over_the_bar()
  expect first_clear_start(harbor, 0) == 60
  harbor.set_start(0, :from(60))
  run_until(edit harbor, 200)
  expect harbor.boats[0].mud_minutes == 0 and harbor.boats[0].hold.landed == 32
}

test "there's no clear start if the tide never stands high enough for long enough" {
  var harbor = harbor_with(chart_with((_, y) => if 224 <= y <= 256 { 270 } else { -900 }), 3)
  send(edit harbor, 2, at(300, 134))
  expect first_clear_start(harbor, 2) is none
}

test "a clear start comes after her turn at the crane or the pump" {
  // Her last crate is landed at minute 76. At the jetty, her last drum comes aboard at minute 96.
  (quay, start) = each((at(300, 134), 80), (at(900, 134), 100))
  var harbor = harbor_with(deep_chart(), 1)
  send(edit harbor, 0, quay)
  run_until(edit harbor, 62)
  send(edit harbor, 0, at(0, 300))
  expect first_clear_start(harbor, 0) == start
}

test "a clear start comes after the boat outside her has cast off, and not in the same minute" {
  var harbor = harbor_with(deep_chart(), 2)
  for id in 0..2 { send(edit harbor, id, at(300, 134)) }
  run_until(edit harbor, 100)
  send(edit harbor, 0, at(0, 300))
  expect first_clear_start(harbor, 0) is none

  send(edit harbor, 1, at(0, 300))
  harbor.set_start(1, :from(150))
  expect first_clear_start(harbor, 0) == 160
}

// Three boats fill the raft. The last of Marigold's five strides toward it is onto a shoal that
// needs 411 cm of tide.
fn bound_for_a_full_raft() -> Harbor {
  chart = chart_with((x, y) => if 336 <= x <= 352 and y <= 144 { 230 } else { -900 })
  var fleet = Vessel.all[..3].map(vessel => (vessel, home_at(at(300, 300))))
  fleet.push((:marigold, home_at(at(400, 134))))
  var harbor = Harbor(chart, fleet)
  for id in 0..3 { send(edit harbor, id, at(300, 134)) }
  run_until(edit harbor, 20)
  send(edit harbor, 3, at(300, 134))
  harbor
}

test "a start isn't clear if her last stride grounds her off a full raft" {
  harbor = bound_for_a_full_raft()
  expect harbor.chart.tide.level(114) == 410 and harbor.chart.tide.level(115) == 411
  expect first_clear_start(harbor, 3) == 110
}

test "a last stride that grounds her off a full raft is marked, but drying out there later isn't" {
  var harbor = bound_for_a_full_raft()
  expect strandings(track(harbor, 3)).map(fix => (fix.minute, fix.position)) == [(25, at(350, 134))]

  harbor.set_start(3, :from(110))
  expect track(harbor, 3).any(fix => fix.is_aground) and strandings(track(harbor, 3)).is_empty()
}

test "the preview knows that a boat on her way in will trap this one" {
  var harbor = harbor_with(deep_chart(), 2)
  send(edit harbor, 0, at(300, 134))
  run_until(edit harbor, 20)
  send(edit harbor, 0, at(0, 300))
  expect track(harbor, 0).any(fix => fix.place is :at_sea(_))
  send(edit harbor, 1, at(300, 134))
  expect track(harbor, 0).all(fix => fix.place == :moored(:market, 0))
}

test "the preview ends with the watch" {
  harbor = harbor_at(harbor_with(chart_with((_, _) => 270), 1), watch_minutes - 3)
  expect track(harbor, 0).size == 4
  expect track(harbor, 0).all(fix => fix.is_aground)
}

test "her mud is counted past the preview's twelve hours, to the end of the watch" {
  // Even when all her fish has spoiled, no tide floats her here.
  var harbor = harbor_with(chart_with((_, _) => 400), 1)
  harbor.order(0, course_through(deep_chart(), at(300, 300), [at(300, 134)]))
  run_until(edit harbor, 100)
  expect count_mud_ahead(harbor, 0) == watch_minutes - 100
}

test "her mud is counted on the way and on her last point, but not once she's afloat there" {
  expect count_mud_ahead(bound_over_the_bar(), 0) == 52
  expect advice_on_waiting(bound_over_the_bar(), 0) == :wait_until(60)

  // She's on the shoal from minute 25 to 115, and dries out there again while she waits for room.
  expect count_mud_ahead(bound_for_a_full_raft(), 3) == 90
  expect advice_on_waiting(bound_for_a_full_raft(), 3) == :wait_until(110)
}

test "the tide is blamed with twelve hours left, and the watch with a minute less" {
  var harbor = harbor_with(chart_with((_, _) => 400), 1)
  harbor.order(0, course_through(deep_chart(), at(300, 300), [at(300, 134)]))
  run_until(edit harbor, watch_minutes - 720)
  expect advice_on_waiting(harbor, 0) == :no_water
  harbor.tick()
  expect advice_on_waiting(harbor, 0) == :no_time
}
