import ./samples { at, chart_with, course_through, deep_chart, home_at }

// Kittiwake draws 85 cm light, and 181 cm with her 32 crates.
fn loaded_boat(place: Place = :open_water) -> Boat {
  var boat = Boat(:kittiwake, home_at(at(100, 400)))
  boat.come_home(0)
  boat.place = place
  boat
}

fn run(edit boat: Boat, chart: Chart, from: Minute, to: Minute) {
  for minute in from..to { boat.pass_minute(chart, minute, Room {}) }
}

test "she floats in exactly her draft, and grounds in a centimeter less" {
  high_water = 200
  expect not loaded_boat().is_aground(chart_with((_, _) => 460 - 181), high_water)
  expect loaded_boat().is_aground(chart_with((_, _) => 460 - 180), high_water)
}

test "she sticks on a bar until the flood lifts her, and then sails on" {
  // She needs 150 + 181 cm of tide, and 260 + 200 cos(2π(42 - 200) / 745) is only 307.
  chart = chart_with((x, _) => if 144 <= x <= 176 { 150 } else { -900 })
  var boat = loaded_boat()
  course = course_through(chart, boat.position, [at(205, 400)])
  boat.orders = Orders { course, goal: :anchor }
  run(edit boat, chart, 0, 42)
  expect boat.position == at(150, 400) and boat.mud_minutes == 37

  expect chart.tide.level(56) == 330 and chart.tide.level(57) == 331
  run(edit boat, chart, 42, 63)
  expect boat.position == at(200, 400) and boat.mud_minutes == 52 and boat.orders is none
}

test "unloading floats her off, and refueling sets her down" {
  chart = chart_with((_, _) => 330)
  var boat = loaded_boat(place: :moored(:market, 0))
  expect boat.is_aground(chart, 168)
  run(edit boat, chart, 168, 232)
  expect boat.hold.landed == 32 and not boat.is_aground(chart, 232)

  boat.place = :moored(:jetty, 0)
  run(edit boat, chart, 160, 200)
  expect boat.draft() == 145 and boat.is_aground(chart, 200)
}

test "crates come ashore more slowly from the outside of a raft" {
  var boat = loaded_boat(place: :moored(:market, 2))
  run(edit boat, deep_chart(), 0, 40)
  expect boat.hold.landed == 10
}

test "once the ice has gone, a crate spoils every six minutes" {
  chart = deep_chart()
  var boat = loaded_boat()
  run(edit boat, chart, 0, 275)
  expect boat.hold.spoiled == 0
  run(edit boat, chart, 275, 330)
  expect boat.hold.spoiled == 10 and boat.draft() == 151
}

test "the fuel that she sails with decides her next catch, and old fish doesn't come back" {
  chart = deep_chart()
  var boat = loaded_boat()
  boat.fuel = 5
  boat.orders = Orders { course: course_through(chart, boat.position, [at(35, 400)]), goal: :sea }
  run(edit boat, chart, 0, 606)
  expect boat.place == :at_sea(607) and boat.hold.spoiled == 32
  run(edit boat, chart, 606, 607)
  expect (boat.hold.aboard, boat.fuel, boat.position, boat.ice_until) == (20, 0, at(100, 400), 877)
}

// She's bound east from x = 100 to 120, and her first step crosses a ridge at x = 104.
fn bound_over_a_ridge(height: Int) -> (Boat, Chart) {
  chart = chart_with((x, _) => if x == 104 { height } else { -200 })
  var boat = loaded_boat()
  boat.orders = Orders {
    course: course_through(chart, boat.position, [at(125, 400)]),
    goal: :anchor,
  }

  (boat, chart)
}

test "she stops on top of a crest, and once she floats the rest of the step takes a minute" {
  var (boat, chart) = bound_over_a_ridge(150)
  run(edit boat, chart, 0, 57)
  expect boat.position == at(104, 400) and boat.mud_minutes == 56
  run(edit boat, chart, 57, 58)
  expect boat.position == at(110, 400) and boat.mud_minutes == 56
}

test "a crest is judged by the tide and her draft as the minute ends" {
  // The tide is rising, then falling, and then falling as her first crate spoils.
  (minute, draft) = each((56, 181), (270, 181), (275, 178))
  tide = deep_chart().tide
  expect tide.level(minute + 1) != tide.level(minute)

  (too_high_by, x) = each((0, 110), (1, 104))
  var (boat, chart) = bound_over_a_ridge(tide.level(minute + 1) - draft + too_high_by)
  run(edit boat, chart, minute, minute + 1)
  expect boat.position == at(x, 400) and boat.is_aground(chart, minute + 1) == (x == 104)
}

test "partway along a step, she's stopped by a crest that's ahead of her, but not by one astern" {
  (x, then_x) = each((101, 104), (108, 110))
  var (boat, chart) = bound_over_a_ridge(150)
  boat.position = at(x, 400)
  run(edit boat, chart, 0, 1)
  expect boat.position == at(then_x, 400)
}
