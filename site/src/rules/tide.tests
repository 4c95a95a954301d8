test "the harbor fills and drains twice a day" {
  tide = Tide(400, 400)
  first_day = turns.filter(turn => turn.minute < 24 * 60)
  expect first_day.map(turn => (turn.minute, tide.level(turn.minute)))
    == [(200, 460), (572, 60), (945, 460), (1317, 60)]
}

test "each low water is lower than the last as the range grows" {
  tide = Tide(380, 500)
  lows = turns.filter(turn => not turn.is_high).map(turn => tide.level(turn.minute))
  expect lows == [58, 43, 28, 13]
}

test "the water never falls on the flood or rises on the ebb" {
  tide = Tide(400, 400)
  for minute in 0..watch_minutes {
    rise = tide.level(minute + 1) - tide.level(minute)
    expect if is_flooding(minute) { rise >= 0 } else { rise <= 0 }
  }
}

expect [0, 744, 745, watch_minutes].map(minute => tide_number(minute)) == [1, 1, 2, 4]
