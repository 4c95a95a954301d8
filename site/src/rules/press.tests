import ./samples { at, deep_chart, harbor_with, market, run_until, send }

test "a press on a raft picks the nearest boat, unless it's on a tag" {
  var harbor = harbor_with(deep_chart(), 3)
  for id in 0..3 { send(edit harbor, id, market) }
  run_until(edit harbor, 20)
  expect [115, 130, 160, 200].map(y => target_of(Pointer { point: at(300, y) }, none, harbor))
    == [:hull(0), :hull(1), :hull(2), :no_boat]
  expect target_of(Pointer { point: at(300, 115) }, 2, harbor) == :tag(2)
}

test "a mouse picks a boat up from 42 m away, and a finger from 60" {
  harbor = harbor_with(deep_chart(), 1)
  (finger, meters) = each<(Vector?, Int)>((none, 42), (Vector(0.0, 0.0), 60))
  expect target_of(Pointer { point: at(300 + meters, 300), finger }, none, harbor) == :hull(0)
  expect target_of(Pointer { point: at(301 + meters, 300), finger }, none, harbor) == :no_boat
}

test "a press on a quay calls the pilot if it's let go within 14 m, wherever it has been" {
  var press = Press(Pointer { point: at(300, 100) }, :no_boat)
  press.follow(Pointer { point: at(315, 100) })
  expect press.goal_clicked(deep_chart()) is none
  press.follow(Pointer { point: at(314, 100) })
  expect press.goal_clicked(deep_chart()) == :berth(:market)
}

test "a finger stays where it pressed until it strays over 15 pixels, and is followed from then on" {
  // Each pixel is 3 m.
  var press = Press(Pointer { point: at(300, 300), finger: Vector(0.0, 0.0) }, :no_boat)
  for (pixels, x) in [(15, 300), (16, 348), (10, 330)] {
    press.follow(Pointer { point: at(300 + 3 * pixels, 300), finger: Vector(F64(pixels), 0.0) })
    expect press.end == at(x, 300) and press.is_a_click() == (x == 300)
  }
}
