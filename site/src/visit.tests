// Page tests of planning a boat's whole visit.
import test_tabs { BrowserTab, TestColor, becomes_true, css, wait }
import ./desk {
  anchorage, color_at, deep_pier, doing, draw, is_then_lit, open_desk, outlook, play_until, press,
  start_drawing, text_of, whole_visit,
}

with test_tabs

// This is README.md's example.
test "a whole visit is previewed, and she makes it without calling" {
  set_time_limit(2m)
  tab = open_desk()
  press(tab, "m t j t s")
  expect text_of(tab, "#plan") == whole_visit
  expect outlook(tab) == [
    "08:03 Ties up at Market Quay",
    "09:06 Hold empty",
    "09:07 Casts off",
    "10:06 Ties up at Fuel Jetty",
    "10:44 Tanks full",
    "10:45 Casts off",
    "12:52 Puts to sea",
  ]

  // Only the other boats call, as each comes home.
  var calls = List<Text>()
  for _ in 0..5 {
    press(tab, "n")
    calls.push(text_of(tab, "#clock, #kittiwake .doing"))
  }

  expect calls[..4] == [
    "07:25 | Bound for Market Quay",
    "08:50 | Unloading at Market Quay",
    "10:38 | Refueling at Fuel Jetty",
    "12:21 | Bound for the sea",
  ]
  expect calls[4].starts_with("14:21 | At sea") and text_of(tab, "#landed, #mud") == "32 | 0 min"
  expect tab.texts(css(".fleet .doing")).count(status => status.starts_with("Needs")) == 4
}

test "a load that's cut at the pump sends her on with the fuel that she has" {
  set_time_limit(2m)
  tab = open_desk()
  press(tab, "m t j t s n n")
  play_until(tab, "10:30")
  tab.type("Fuel load", "2")
  expect text_of(tab, "#clock, #fuel") == "10:30 | 6 of 10"
  expect outlook(tab) == ["10:31 Casts off", "12:38 Puts to sea"]
}

test "no leg follows the sea, the last can be dropped, and a plain order replaces her plan" {
  set_time_limit(2m)
  tab = open_desk()
  press(tab, "m t j t s")
  before = text_of(tab, "#plan, #outlook li")
  press(tab, "t d")
  expect tab.is_visible("She’ll be at sea by then.") and not is_then_lit(tab)
  expect text_of(tab, "#plan, #outlook li") == before

  press(tab, "u")
  expect text_of(tab, "#plan") == "To Market Quay, then Fuel Jetty"
  expect outlook(tab)[5].starts_with("13:08 Aground if she stays")
  press(tab, "d")
  expect text_of(tab, "#plan") == "To Deep Pier" and outlook(tab)[0] == "06:54 Ties up at Deep Pier"
  tab.click("Drop last leg")
  expect doing(tab, "kittiwake") == "Needs a berth" and tab.is_disabled("Drop last leg")
}

test "a seventh leg is refused, and canceling her course drops all six" {
  set_time_limit(2m)
  tab = open_desk()
  press(tab, "t d t j t d t j t d t m")
  expect not tab.is_visible("Her plan is full.")
  press(tab, "t s")
  expect tab.is_visible("Her plan is full.") and not is_then_lit(tab)
  expect text_of(tab, "#plan")
    == "To " + "Deep Pier, then Fuel Jetty, then ".repeat(2) + "Deep Pier, then Market Quay"
  press(tab, "c")
  expect doing(tab, "kittiwake") == "Needs a berth" and tab.count(css("#plan")) == 0
}

test "an order, Escape, another boat or a second press turns Then off, and nothing else does" {
  set_time_limit(2m)
  tab = open_desk()
  tab.click("Then")
  press(tab, "b n")
  expect is_then_lit(tab)
  for key in ["m", "escape", "t", "b"] {
    press(tab, key)
    expect not is_then_lit(tab)
    press(tab, "t")
    expect is_then_lit(tab)
  }
}

test "Then isn't still on when she comes home again" {
  set_time_limit(2m)
  tab = open_desk()
  press(tab, "s t n")
  while doing(tab, "kittiwake").starts_with("At sea") { press(tab, "n") }
  expect not is_then_lit(tab)
}

test "going at once hurries only her present leg" {
  set_time_limit(2m)
  tab = open_desk()
  press(tab, "d t j t s n g")
  expect outlook(tab)[0] == "07:26 Casts off"
  expect outlook(tab).any(line => line.ends_with("Tanks full"))
}

test "a short load gets a trawler out before the jetty dries, and buys a smaller catch" {
  set_time_limit(2m)
  tab = open_desk(address: "/?chart=42")
  press(tab, "m t j t s n b m t j t s n b m t j t s")
  expect outlook(tab).any(line => line.starts_with("12:29 Ties up at Fuel Jetty"))
  expect outlook(tab).has("12:57 Aground for 5 h 23 min")
  tab.type("Fuel load", "5")
  expect outlook(tab).any(line => line.starts_with("13:10 Aground for"))

  tab.type("Fuel load", "4")
  expect text_of(tab, "#catch") == "4 drums buy 26 crates"
  expect outlook(tab).has("12:44 Fueled: 4 drums") and outlook(tab).has("13:50 Puts to sea")
  expect not text_of(tab, "#outlook").contains("Aground")
  while doing(tab, "north_star") != "Needs a berth" { press(tab, "n") }
  expect text_of(tab, "#north_star .cargo") == "26 crates" and tab.value("Fuel load") == "10"
}

test "two plans show how each boat holds the other in" {
  set_time_limit(2m)
  tab = open_desk()
  press(tab, "d t j t s n b d t j t s")
  expect outlook(tab).has("09:30 Holds Kittiwake in for 49 min")
  expect outlook(tab).last() == "14:23 Puts to sea"

  press(tab, "b")
  for line in [
    "10:20 Casts off",
    "11:29 Ties up at Fuel Jetty, outside 1 boat",
    "12:04 Holds Puffin in for 12 min",
    "14:21 Puts to sea",
  ] {
    expect outlook(tab).has(line)
  }
}

test "a leg that's drawn from her last stop is sailed at the times that the preview gave" {
  set_time_limit(2m)
  tab = open_desk()
  press(tab, "d t")
  start_drawing(tab, [deep_pier, (420, 420)])
  expect outlook(tab).has("09:57 Anchors")
  tab.pointer_up()
  press(tab, "t s")
  expect outlook(tab) == [
    "06:54 Ties up at Deep Pier",
    "09:30 Hold empty",
    "09:31 Casts off",
    "09:57 Anchors",
    "10:37 Puts to sea",
  ]

  press(tab, "n n")
  tab.set_frame_rate(7)
  press(tab, "p")
  for (status, time) in [
    ("Bound for an anchorage", "09:30"),
    ("Bound for the sea", "09:57"),
    ("At sea", "10:37"),
  ] {
    expect becomes_true(20s, () => doing(tab, "kittiwake").starts_with(status))
    expect text_of(tab, "#clock") == time
  }
}

test "keys draw on from her last stop, and with no plan they draw her first leg" {
  set_time_limit(2m)
  tab = open_desk()
  draw(tab, [anchorage])
  press(tab, "t right right right enter")
  expect not is_then_lit(tab)
  press(tab, "t up up enter")
  expect outlook(tab)[..2] == ["06:05 Anchors", "06:08 Anchors"] and not is_then_lit(tab)
}

test "at her last stop a drag draws her leg, though a click chooses the boat that lies there" {
  set_time_limit(2m)
  tab = open_desk()
  press(tab, "d n b d t")
  draw(tab, [deep_pier, (420, 420)])
  expect text_of(tab, ".boat-card h2, #plan") == "Puffin | To Deep Pier, then an anchorage"
  press(tab, "u t")
  draw(tab, [deep_pier])
  expect text_of(tab, ".boat-card h2") == "Kittiwake" and not is_then_lit(tab)
}

test "a drawn leg that's refused says why, leaves her plan alone and turns Then off" {
  set_time_limit(2m)
  (keys, spots, warning) = each<(Str, List<(Int, Int)>, Str)>(
    ("d", [deep_pier, (105, 700)], "The shore is in the way. Draw round it."),
    ("s", [anchorage, (105, 300)], "She’ll be at sea by then."),
    ("m t j t m t j t m t d", [deep_pier, (420, 420)], "Her plan is full."),
  )
  tab = open_desk()
  press(tab, keys + " t")
  before = text_of(tab, "#plan, #outlook li")
  draw(tab, spots)
  expect tab.is_visible(warning) and not is_then_lit(tab)
  expect text_of(tab, "#plan, #outlook li") == before
}

test "the chart dashes her later legs in gold, and the tide strip follows them too" {
  set_time_limit(2m)
  tab = open_desk()
  draw(tab, [anchorage, (200, 400)])
  first_leg = tab.attribute(css("#tide-needed"), "points")
  press(tab, "t")
  draw(tab, [(195, 400), (640, 400)])
  wait(500ms)
  expect tab.attribute(css("#tide-needed"), "points") != first_leg
  expect text_of(tab, "#outlook").contains("Aground for")
  expect (tab.attribute(css("#mud-hours"), "d") else "") != ""

  (white, gold) =
    (TestColor { r: 255, g: 255, b: 255, a: 255 }, TestColor { r: 255, g: 209, b: 102, a: 255 })
  present = List.filled_by(8, step => color_at(tab, 155 + 3 * step, 400))
  later = List.filled_by(8, step => color_at(tab, 300 + 3 * step, 400))
  expect present.all(color => color == white)
  expect later.has(gold) and not later.all(color => color == gold) and not later.has(white)
}
