import ./samples {
  at, bound_for_a_full_raft, bound_over_the_bar, chart_with, deep_chart, harbor_with, jetty, market,
  run_until, sea, send,
}

test "the preview says where she'll ground and when she'll float, and so she does" {
  var harbor = bound_over_the_bar()
  aground = track(harbor, 0).filter(fix => fix.is_aground)
  expect aground.map(fix => Int(fix.minute)) == List.filled_by(52, index => 5 + index)
  expect aground.all(fix => fix.position == at(300, 250) and fix.place == :open_water)
  run_until(edit harbor, 200)
  expect harbor.boats[0].mud_minutes == 52
}

test "the preview warns that the pump will set her down, and so it does" {
  // She's at the jetty by minute 63. Empty, she'd float there at low water, in just her 85 cm.
  var harbor = harbor_with(chart_with((_, _) => -25), 1)
  for _ in 0..8 { harbor.dump_crates(0) }
  expect not track(harbor, 0).any(fix => fix.is_aground)

  send(edit harbor, 0, jetty)
  aground = track(harbor, 0).filter(fix => fix.is_aground)
  expect aground.map(fix => Int(fix.minute)) == List.filled_by(188, index => 479 + index)
  expect aground.all(fix => fix.draft == 145)
  run_until(edit harbor, horizon)
  expect harbor.boats[0].mud_minutes == 188
}

test "a last stride that grounds her off a full raft is marked, but drying out there later isn't" {
  var harbor = bound_for_a_full_raft()
  expect strandings(track(harbor, 3)).map(fix => (fix.minute, fix.position)) == [(25, at(350, 134))]

  harbor.set_start(3, :from(110))
  expect track(harbor, 3).any(fix => fix.is_aground) and strandings(track(harbor, 3)).is_empty()
}

test "the preview knows that a boat on her way in will trap this one" {
  var harbor = harbor_with(deep_chart(), 2)
  send(edit harbor, 0, market)
  run_until(edit harbor, 20)
  send(edit harbor, 0, sea)
  expect track(harbor, 0).any(fix => fix.place is :at_sea(_))
  send(edit harbor, 1, market)
  expect track(harbor, 0).all(fix => fix.place == :moored(:market, 0))
}

test "the preview ends with the watch" {
  harbor = harbor_at(harbor_with(chart_with((_, _) => 270), 1), watch_minutes - 3)
  expect track(harbor, 0).size == 4
  expect track(harbor, 0).all(fix => fix.is_aground)
}
