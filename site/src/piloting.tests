// Page tests of asking the pilot.
import test_tabs { css, wait }
import ./desk {
  anchorage, deep_pier, doing, draw, market_quay, open_desk, outlook, play_until, press, text_of,
  the_bar,
}

with test_tabs

test "a passage with water all the way loses no time to sounding" {
  set_time_limit(2m)
  tab = open_desk()
  press(tab, "m")
  expect text_of(tab, "#outlook li").starts_with("08:03 Ties up at Market Quay")
}

test "a click on a quay sends the chosen boat, unless she's at sea or the click was a drag" {
  set_time_limit(2m)
  tab = open_desk()
  draw(tab, [the_bar, market_quay])
  tab.click(css("#wren"))
  draw(tab, [market_quay])
  expect doing(tab, "kittiwake") == "Needs a berth" and doing(tab, "wren").starts_with("At sea")

  draw(tab, [anchorage])
  draw(tab, [market_quay])
  expect doing(tab, "kittiwake") == "Bound for Market Quay"
}

test "a click on the quay where her plan ends is an order to the pilot" {
  set_time_limit(2m)
  tab = open_desk()
  press(tab, "d t")
  draw(tab, [deep_pier])
  expect text_of(tab, "#plan") == "To Deep Pier, then Deep Pier"
}

test "the pilot leaves a boat that's waiting for room where she is, but will take her elsewhere" {
  set_time_limit(2m)
  tab = open_desk()
  press(tab, "n n n d b d b d b d n")
  expect doing(tab, "marigold") == "Waiting for room at Deep Pier"
  outlook = text_of(tab, "#outlook li")
  press(tab, "d")
  expect text_of(tab, ".boat-card h2") == "Marigold" and text_of(tab, "#outlook li") == outlook

  tab.click("Play")
  for _ in 0..4 {
    expect doing(tab, "marigold") == "Waiting for room at Deep Pier"
    wait(250ms)
  }

  press(tab, "m")
  expect doing(tab, "marigold") == "Bound for Market Quay"
}

test "the pilot ties up a boat that's already in a berth's reach" {
  set_time_limit(2m)
  tab = open_desk()
  press(tab, "d")
  play_until(tab, "06:53")
  press(tab, "c d")
  expect outlook(tab)[0] == "06:54 Ties up at Deep Pier"
}

test "he still takes a boat that's tied up there out and back" {
  set_time_limit(2m)
  tab = open_desk()
  press(tab, "m t j t s n n m")
  expect outlook(tab)[1..3] == ["09:07 Casts off", "09:20 Ties up at Market Quay"]
}
