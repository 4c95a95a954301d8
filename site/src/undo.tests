// Page tests of taking back orders.
import test_tabs { css }
import ./desk {
  anchorage, deep_pier, doing, draw, is_then_lit, market_quay, open_desk, outlook, play_until,
  press, start_drawing, text_of, the_bar, whole_visit,
}

with test_tabs

test "Undo gives back a plan that one key wiped out, and then takes back each order before it" {
  set_time_limit(2m)
  tab = open_desk()
  expect tab.is_disabled("Undo")
  press(tab, "m t j t s d")
  expect text_of(tab, "#plan") == "To Deep Pier"
  press(tab, "z")
  expect text_of(tab, "#plan") == whole_visit and outlook(tab).last() == "12:52 Puts to sea"
  tab.click("Undo")
  expect text_of(tab, "#plan") == "To Market Quay, then Fuel Jetty"
  press(tab, "z")
  expect text_of(tab, "#plan") == "To Market Quay"
  tab.click("Undo")
  expect tab.count(css("#plan")) == 0 and tab.is_disabled("Undo")

  // With nothing to take back, the key doesn't even turn Then off.
  press(tab, "t z")
  expect is_then_lit(tab) and doing(tab, "kittiwake") == "Needs a berth"
}

test "a canceled plan comes back with its starts, and its waits are taken back together" {
  set_time_limit(2m)
  tab = open_desk(address: "/?chart=9")
  press(tab, "n n n n n m t j t s w c z")
  expect text_of(tab, "#plan")
    == "To Market Quay (from 14:40), then Fuel Jetty (from 16:40), then the sea"
  expect outlook(tab).has("19:43 Puts to sea") and not text_of(tab, "#outlook").contains("Aground")
  press(tab, "z")
  expect text_of(tab, "#plan") == whole_visit and outlook(tab).has("14:56 Aground for 1 h 32 min")
}

test "an order that was refused or changed nothing isn't the one that's taken back" {
  set_time_limit(2m)
  tab = open_desk()
  press(tab, "m t j t s t d z")
  expect text_of(tab, "#plan") == "To Market Quay, then Fuel Jetty"
  press(tab, "z m w g z")
  expect tab.count(css("#plan")) == 0 and tab.is_disabled("Undo")
}

test "a slip at the quay is taken back ten minutes late, and the crane's work stays done" {
  set_time_limit(2m)
  tab = open_desk()
  press(tab, "m t j t s n n")
  expect text_of(tab, "#clock, #kittiwake .doing") == "08:50 | Unloading at Market Quay"
  press(tab, "d")
  play_until(tab, "09:00")
  press(tab, "z")
  expect text_of(tab, "#clock, #landed") == "09:00 | 29"
  for line in ["09:07 Casts off", "10:06 Ties up at Fuel Jetty", "12:52 Puts to sea"] {
    expect outlook(tab).has(line)
  }
}

test "with Go at once taken back, she stays for the crane" {
  set_time_limit(2m)
  tab = open_desk()
  press(tab, "m t j t s n n g")
  expect outlook(tab)[0] == "08:51 Casts off" and text_of(tab, "#kittiwake .cargo") == "8 crates"
  press(tab, "z")
  expect outlook(tab)[..2] == ["09:06 Hold empty", "09:07 Casts off"]
}

test "each boat has her own orders to take back" {
  set_time_limit(2m)
  tab = open_desk()
  card = ".boat-card h2, #plan"
  press(tab, "d t j t s n b d t j t s b c b z")
  expect text_of(tab, card) == "Puffin | To Deep Pier, then Fuel Jetty"
  press(tab, "b")
  expect text_of(tab, card) == "Kittiwake"
  press(tab, "z")
  expect outlook(tab).has("10:20 Casts off") and outlook(tab).has("14:21 Puts to sea")
  press(tab, "b")
  expect text_of(tab, card) == "Puffin | To Deep Pier, then Fuel Jetty"
}

test "Undo leaves her dumped crates and her load as they are, and turns Then off" {
  set_time_limit(2m)
  tab = open_desk()
  press(tab, "m")
  tab.click("Dump 4 crates")
  tab.type("Fuel load", "4")
  press(tab, "t")
  expect is_then_lit(tab)
  press(tab, "z")
  expect tab.count(css("#plan")) == 0 and not is_then_lit(tab)
  expect text_of(tab, "#spoiled, #kittiwake .cargo") == "4 | 28 crates"
  expect tab.value("Fuel load") == "4"
}

test "dropped legs come back, drawn or the pilot's" {
  set_time_limit(2m)
  tab = open_desk()
  press(tab, "d t")
  draw(tab, [deep_pier, (420, 420)])
  press(tab, "t s")
  before = outlook(tab)
  press(tab, "u u z z")
  expect text_of(tab, "#plan") == "To Deep Pier, then an anchorage, then the sea"
  expect outlook(tab) == before
}

test "a slip that has taken her off the pilot's course is as good as planning again from there" {
  set_time_limit(2m)
  tab = open_desk()
  press(tab, "m t j t s d")
  play_until(tab, "06:50")
  press(tab, "z")
  expect text_of(tab, "#clock, #plan") == "06:50 | {whole_visit}"
  taken_back = outlook(tab)
  press(tab, "m t j t s")
  expect outlook(tab) == taken_back
}

test "a slip that has taken her off a drawn short cut leaves her the short cut, and its wait" {
  set_time_limit(2m)
  tab = open_desk()
  draw(tab, [anchorage, (600, 330), (800, 300), market_quay])
  press(tab, "t j w")
  before = text_of(tab, "#plan")
  expect before.starts_with("To Market Quay (from 07:")
  draw(tab, [anchorage, (105, 300)])
  play_until(tab, "06:05")
  press(tab, "z")
  expect text_of(tab, "#plan") == before

  // The pilot's own way has water all along.
  press(tab, "z")
  expect text_of(tab, "#outlook").contains("Aground for")
}

test "Undo waits for the pen, and has nothing from her last visit or the last watch" {
  set_time_limit(2m)
  tab = open_desk()
  press(tab, "m")
  start_drawing(tab, [anchorage, the_bar])
  expect tab.is_disabled("Undo")
  press(tab, "z escape")
  tab.pointer_up()
  expect text_of(tab, "#plan") == "To Market Quay"

  press(tab, "s n")
  while doing(tab, "kittiwake").starts_with("At sea") { press(tab, "n") }
  expect tab.is_disabled("Undo")

  press(tab, "m d")
  tab.click("Chart 1")
  tab.click("Start")
  expect text_of(tab, "#clock") == "06:00" and tab.is_disabled("Undo")
}

test "three minutes late, Undo takes her straight back to her short cut" {
  set_time_limit(2m)
  tab = open_desk(address: "/?chart=34")
  press(tab, "n")
  play_until(tab, "08:10")
  draw(tab, [anchorage, (1096, 442)])
  play_until(tab, "08:47")
  press(tab, "d")
  play_until(tab, "08:50")
  press(tab, "z")
  expect outlook(tab)[0] == "09:48 Ties up at Market Quay"
}

test "one minute late, Undo costs her no more than two" {
  set_time_limit(2m)
  tab = open_desk(address: "/?chart=142")
  play_until(tab, "07:40")
  draw(tab, [anchorage, (300, 400), (382, 329), (1096, 357)])
  expect outlook(tab)[0] == "09:14 Ties up at Market Quay"
  play_until(tab, "08:49")
  press(tab, "j")
  play_until(tab, "08:50")
  press(tab, "z")
  expect outlook(tab)[0] == "09:16 Ties up at Market Quay"
}

test "a crest that would have stopped her still does, when Undo puts her partway along its step" {
  set_time_limit(2m)
  tab = open_desk(address: "/?chart=120")
  draw(tab, [anchorage, (950, 300)])
  play_until(tab, "07:42")
  expect outlook(tab)[..2] == ["07:43 Aground for 8 min", "07:55 Anchors"]
  press(tab, "m")
  play_until(tab, "07:43")
  press(tab, "z")
  expect outlook(tab)[1] == "07:55 Anchors"
}

test "once Go at once has cast her off, taking it back returns her to the crane" {
  set_time_limit(2m)
  (time, lines) = each<(Str, List<Text>)>(
    ("08:53", ["08:54 Ties up at Market Quay", "09:08 Hold empty"]),
    ("09:10", ["09:24 Ties up at Market Quay", "13:24 Puts to sea"]),
  )
  tab = open_desk()
  press(tab, "m t j t s n n g")
  play_until(tab, time)
  press(tab, "z")
  expect text_of(tab, "#clock, #plan") == "{time} | {whole_visit}"
  for line in lines { expect outlook(tab).has(line) }
  expect not text_of(tab, "#outlook").contains("spoils")
}

test "taking back Go at once returns her to the pump too" {
  set_time_limit(2m)
  tab = open_desk()
  press(tab, "m t j t s n n n g")
  play_until(tab, "10:42")
  press(tab, "z")
  expect text_of(tab, "#plan") == "To Fuel Jetty, then the sea"
  expect outlook(tab)[..2] == ["10:43 Ties up at Fuel Jetty", "10:48 Tanks full"]
  expect outlook(tab).last() == "12:56 Puts to sea"
}

test "taking back her earlier orders too keeps her return to the crane" {
  set_time_limit(2m)
  tab = open_desk()
  press(tab, "m t j t s n n g")
  play_until(tab, "08:53")
  for plan in [whole_visit, "To Market Quay, then Fuel Jetty", "To Market Quay"] {
    press(tab, "z")
    expect text_of(tab, "#plan") == plan
  }

  expect tab.is_disabled("Undo") and outlook(tab)[0] == "08:54 Ties up at Market Quay"
}

test "if going back to the crane would make seven legs, her plan stays" {
  set_time_limit(2m)
  tab = open_desk()
  press(tab, "m t j t d t j t d t j n n t s g")
  play_until(tab, "08:53")
  before = text_of(tab, "#plan, #outlook li")
  press(tab, "z")
  expect tab.is_visible("Her plan is full.") and text_of(tab, "#plan, #outlook li") == before
  expect outlook(tab)[0] == "09:50 Ties up at Fuel Jetty"
}
