import test_tabs { css, open_tab, wait }
import ./desk {
  anchorage, color_at, doing, is_water, kittiwake_red, open_desk, press, start_drawing, text_of,
  the_bar,
}

with test_tabs

test "the clock waits to be started, runs at the chosen speed, and can be paused" {
  set_time_limit(2m)
  tab = open_tab("/")
  tab.set_frame_rate(10)
  wait(1s)
  expect tab.texts(css("#clock")) == ["06:00"]
  tab.click("Play")
  wait(2150ms)
  tab.click("Pause")
  wait(1s)
  expect tab.texts(css("#clock")) == ["06:12"]
}

test "the keys for Fast and Pause each light their button, and Fast again is Play" {
  set_time_limit(2m)
  tab = open_desk()
  for (key, speed) in [("f", "Fast"), ("f", "Play"), ("p", "Pause")] {
    press(tab, key)
    expect tab.attribute(css(".segmented [aria-pressed=true]"), "aria-label") == speed
  }
}

test "a skip stops at the next call, or after two hours" {
  set_time_limit(2m)
  tab = open_desk()
  for time in ["07:25", "08:50", "10:38", "12:21", "14:21", "16:21", "16:32", "18:32", "18:38"] {
    press(tab, "n")
    expect text_of(tab, "#clock") == time
  }
}

test "the fleet is listed with who's home, and when the rest are due" {
  set_time_limit(2m)
  tab = open_tab("/")
  expect tab.texts(css(".fleet strong")).size == 7
  expect tab.texts(css("#kittiwake .doing")) == ["Needs a berth"]
  expect tab.texts(css(".fleet .doing"))[1..].all(text => text.starts_with("At sea, due "))
  tab.click(css("#wren"))
  expect tab.texts(css(".fleet [aria-pressed=true] strong")) == ["Wren"]
}

test "the first boat is drawn at her anchorage, and a boat at sea isn't drawn at hers" {
  set_time_limit(2m)
  tab = open_desk()
  expect color_at(tab, 89, 400) == kittiwake_red
  expect is_water(color_at(tab, 105, 300))
}

test "a boat can be taken from the sea to the quay, the pump and back by keys alone" {
  set_time_limit(2m)
  tab = open_desk()
  press(tab, "d n")
  expect doing(tab, "puffin") == "Needs a berth" and text_of(tab, "#clock") == "07:25"
  press(tab, "n n")
  expect doing(tab, "kittiwake") == "Needs fuel" and text_of(tab, "#landed") == "32"
  expect text_of(tab, "#draft") == "0.85 m"

  press(tab, "j n")
  while doing(tab, "kittiwake") != "Ready for sea" and text_of(tab, "#clock") < "14:00" {
    press(tab, "n")
  }

  expect text_of(tab, "#draft") == "1.45 m" and text_of(tab, "#fuel") == "10 of 10"
  press(tab, "s b")
  expect doing(tab, "kittiwake") == "Bound for the sea"
    and text_of(tab, ".boat-card h2") == "Puffin"
}

test "a boat that's trapped at the pier stays there until the outer one is sent away" {
  set_time_limit(2m)
  tab = open_desk()
  press(tab, "d n b d")
  tab.click(css("#kittiwake"))
  press(tab, "s n n n")
  expect doing(tab, "kittiwake") == "Trapped by Puffin"

  press(tab, "b j n")
  expect doing(tab, "kittiwake").starts_with("At sea")
}

test "running fast eases off when a skipper calls" {
  set_time_limit(2m)
  tab = open_desk()
  tab.click("Fast")
  wait(3500ms)
  expect doing(tab, "puffin") == "Needs a berth" and tab.attribute("Play", "aria-pressed") == "true"
}

test "keys can't skip time or give orders under the pen" {
  set_time_limit(2m)
  tab = open_desk()
  start_drawing(tab, [anchorage, the_bar])
  press(tab, "m n")
  tab.pointer_up()
  expect text_of(tab, "#clock") == "06:00" and doing(tab, "kittiwake") == "Bound for an anchorage"
}

test "the first screen says what to do, and the help keeps its keys from the boats" {
  set_time_limit(2m)
  tab = open_desk()
  expect tab.is_visible("Drag a course from Kittiwake to Market Quay or Deep Pier.")
  tab.click("How to play")
  expect tab.is_visible("To Deep Pier")
  press(tab, "d")
  tab.click("Aye aye")
  expect doing(tab, "kittiwake") == "Needs a berth"
}

test "the help covers plans and loads, and lists their keys" {
  set_time_limit(2m)
  tab = open_desk()
  tab.click("How to play")
  for control in ["Then adds your next order", "Drop last leg takes", "Fuel load, on her card"] {
    expect text_of(tab, "dialog li").contains(control)
  }

  expect tab.is_visible("Then: add to her plan") and tab.is_visible("Drop her last leg")
}

test "the help covers Undo, and lists its key" {
  set_time_limit(2m)
  tab = open_desk()
  tab.click("How to play")
  expect text_of(tab, "dialog li").contains("Undo takes back your last order")
  expect tab.is_visible("Undo her last order") and tab.texts(css("dialog kbd")).has("Z")
}

test "the top bar follows the tide over high water, and counts the crates in every hold" {
  set_time_limit(2m)
  tab = open_desk()
  expect text_of(tab, "#level, #aboard") == "2.40 m rising | 32"
  press(tab, "n n n")
  expect text_of(tab, "#clock") == "10:38" and text_of(tab, "#level").ends_with(" m falling")

  // Kittiwake's ice ran out at 10:30, and she has lost one crate since.
  expect text_of(tab, ".fleet .cargo") == "31 crates | 20 crates | 37 crates | 24 crates"
  expect text_of(tab, "#aboard, #spoiled") == "112 | 1"
}

test "on a phone held sideways the ? button shares a row with the other controls" {
  set_time_limit(2m)
  tab = open_desk(address: "/?chart={each(1, 8888)}")
  for (width, height) in [(844, 390), (667, 375)] {
    tab.resize(width, height)
    (help, chart) = (tab.bounding_box("How to play"), tab.bounding_box(css("#chart")))
    expect help.y == tab.bounding_box("Next call").y and help.x > chart.x + chart.width
    expect not tab.overflows_horizontally(css(".controls"))
    expect not tab.overflows_horizontally(css("html"))
  }
}

test "clicking about at random breaks nothing" {
  set_time_limit(3m)
  open_desk().run_random_steps(60)
}

test "the browser asks before a reload gives up a watch, but only if it's been begun and isn't over" {
  set_time_limit(3m)
  tab = open_desk()
  tab.reload()
  expect tab.browser_messages().is_empty()

  for asked, keys in ["m", "n"] {
    press(tab, keys)
    tab.reload()
    expect tab.browser_messages()[asked..] == ["Leave site?"]
  }

  while tab.count(css("dialog")) == 0 { press(tab, "n") }
  tab.reload()
  expect tab.browser_messages().size == 2
}
