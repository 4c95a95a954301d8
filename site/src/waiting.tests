// Page tests of Wait for water.
import test_tabs
import ./desk { anchorage, doing, draw, market_quay, open_desk, outlook, press, text_of }
import ./rules/pilot
import ./rules/samples { run_until }
import ./survey/layout { Layout }
import ./survey/survey

with test_tabs

test "waiting for water takes the grounding out of a course, and going at once puts it back" {
  set_time_limit(2m)
  tab = open_desk()
  expect tab.is_disabled("Wait for water") and tab.is_disabled("Go at once")
  draw(tab, [anchorage, (600, 330), (800, 300), market_quay])
  expect text_of(tab, "#outlook").contains("Aground for")

  tab.click("Wait for water")
  expect doing(tab, "kittiwake").starts_with("Waiting for water until 07:")
  expect not text_of(tab, "#outlook").contains("Aground for")

  tab.click("Go at once")
  expect text_of(tab, "#outlook").contains("Aground for")
  tab.click("Cancel course")
  expect doing(tab, "kittiwake") == "Needs a berth"
}

// Plays out the pilot's course for North Star to Market Quay, with no forecast.
fn mud_if_north_star_starts_at(minute: Int) -> Int {
  var harbor = survey.open_harbor(Layout(1))
  run_until(edit harbor, minute)
  course = pilot.course_to(harbor.chart.value, harbor.boats[2].position, :berth(:market))
  harbor.order(2, course else panic("the fairway leads there"))
  while harbor.boats[2].orders is not none { harbor.tick() }
  harbor.boats[2].mud_minutes
}

test "a boat that waits for water leaves at the first clear start, and comes in with no mud" {
  set_time_limit(2m)

  // These are 16:00 and 16:10.
  expect mud_if_north_star_starts_at(600) > 0 and mud_if_north_star_starts_at(610) == 0

  tab = open_desk()
  press(tab, "n n n n b b m")
  expect text_of(tab, "#outlook").contains("Aground for")
  tab.click("Wait for water")
  expect doing(tab, "north_star") == "Waiting for water until 16:10"
  while doing(tab, "north_star") != "Needs fuel" and text_of(tab, "#clock") < "20:00" {
    press(tab, "n")
  }

  expect doing(tab, "north_star") == "Needs fuel" and text_of(tab, "#mud") == "0 min"
}

test "waiting for water keeps her off a crest that lies between two steps" {
  set_time_limit(2m)
  tab = open_desk(address: "/?chart=84")
  draw(tab, [anchorage, (200, 660)])
  press(tab, "w")
  expect doing(tab, "kittiwake") == "Waiting for water until 06:10"
  press(tab, "n")
  expect (text_of(tab, "#clock"), text_of(tab, "#mud")) == ("06:39", "0 min")
}

test "she isn't held for water if her berth would cost her more mud than going" {
  set_time_limit(2m)
  tab = open_desk(address: "/?chart=10")
  press(tab, "d n n j n n n s w")
  expect tab.is_visible(
    "Waiting would cost her 4 h 59 min on the mud, against 2 h 53 min as she is."
  )
  outlook = text_of(tab, "#outlook li")
  expect outlook.contains("12:49 Casts off") and outlook.contains("17:36 Puts to sea")
}

test "she waits for water if that costs just as much mud as going" {
  set_time_limit(2m)
  tab = open_desk(address: "/?chart=3")
  press(tab, "d n n j n n n s")
  expect text_of(tab, "#outlook").contains("Aground for 4 h 40 min")
  press(tab, "w")
  expect text_of(tab, "#outlook").contains("Aground for 4 h 40 min")
  expect doing(tab, "kittiwake") == "Waiting for water until 18:00"
}

test "when no start is clear in the last hours of the watch, it isn't the tide that's blamed" {
  set_time_limit(2m)
  tab = open_desk()
  press(tab, "n ".repeat(26) + "m w")
  expect text_of(tab, "#clock, #kittiwake .doing") == "04:38 | Waiting for water until 05:30"

  press(tab, "b b m")
  orders = text_of(tab, "#north_star .doing, #outlook li")
  press(tab, "w")
  expect tab.is_visible("The watch ends before she can make a clear passage.")
  expect text_of(tab, ".boat-card h2") == "North Star"
  expect text_of(tab, "#north_star .doing, #outlook li") == orders
}

test "when no start is clear in a whole twelve hours, the tide is blamed" {
  set_time_limit(2m)
  tab = open_desk()

  // Going to and fro between two sandbanks takes longer than any tide covers them.
  banks = List.filled_by(20, leg => if leg % 2 == 0 { (560, 370) } else { (830, 450) })
  draw(tab, [anchorage] + banks)
  press(tab, "w")
  expect tab.is_visible("The next tide won’t carry her all that way. Try deeper water.")
}

test "a grounding on the last point of her course counts against going" {
  set_time_limit(2m)
  tab = open_desk(address: "/?chart=15")
  press(tab, "m n n n n n n n m")
  expect text_of(tab, "#outlook").contains("Aground for 1 h 25 min")
  press(tab, "w")
  expect doing(tab, "kittiwake") == "Waiting for water until 16:20"
}

test "one press of Wait for water times every leg that would ground her" {
  set_time_limit(2m)
  tab = open_desk(address: "/?chart=9")
  press(tab, "n n n n n m t j t s")
  groundings = outlook(tab).filter(line => line.contains("Aground for"))

  // The third is at the jetty, as the pump sets her down.
  expect groundings.map(line => line.first_bytes(5)) == ["14:56", "17:07", "17:20"]

  press(tab, "w")
  expect doing(tab, "kittiwake") == "Waiting for water until 14:40"
  expect text_of(tab, "#plan")
    == "To Market Quay (from 14:40), then Fuel Jetty (from 16:40), then the sea"
  for line in [
    "16:32 Ties up at Market Quay",
    "16:41 Casts off",
    "17:19 Ties up at Fuel Jetty",
    "19:43 Puts to sea",
  ] {
    expect outlook(tab).has(line)
  }

  expect tab.is_disabled("Wait for water")
  while not doing(tab, "kittiwake").starts_with("At sea") { press(tab, "n") }
  expect text_of(tab, "#mud") == "0 min"
}
