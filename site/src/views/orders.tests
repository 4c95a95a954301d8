import test_tabs { css, wait }
import ../desk { doing, open_desk, press, text_of }

with test_tabs

test "sending a loaded boat to sea warns that her catch will spoil" {
  set_time_limit(2m)
  tab = open_desk()
  tab.click("Dump 4 crates")
  expect text_of(tab, "#kittiwake .cargo") == "28 crates"
  tab.click("Open Sea")
  expect text_of(tab, "#outlook li") == "06:08 Puts to sea | 06:08 Fish spoils: 28 crates in all"
  tab.click("Fast")
  wait(1s)
  expect doing(tab, "kittiwake").starts_with("At sea") and tab.count(css(".orders")) == 0
}

test "each button orders the chosen boat, and leaves the first one alone" {
  set_time_limit(2m)
  tab = open_desk()
  press(tab, "n n n n d b b m w")
  both = "#kittiwake .doing, #north_star .doing"
  tab.click("Go at once")
  expect text_of(tab, both) == "Bound for Deep Pier | Bound for Market Quay"
  tab.click("Cancel course")
  expect text_of(tab, both) == "Bound for Deep Pier | Needs a berth"

  holds = "#kittiwake .cargo, #north_star .cargo"
  expect text_of(tab, holds) == "14 crates | 37 crates"
  tab.click("Dump 4 crates")
  expect text_of(tab, holds) == "14 crates | 33 crates"
}

test "a last crate is read out as one crate" {
  set_time_limit(2m)
  tab = open_desk()
  press(tab, "n n b b")
  for _ in 0..9 { tab.click("Dump 4 crates") }
  expect text_of(tab, "#north_star .cargo") == "1 crate" and tab.is_visible("Dump 1 crate")
}

test "the tip for the quay where she lies is to go out and back, unless Then is on" {
  set_time_limit(2m)
  tab = open_desk()
  press(tab, "m n n")
  expect tab.attribute("Market Quay", "data-tip")
    == "Go out and come back, to let an inner boat leave."
  press(tab, "t")
  expect tab.attribute("Market Quay", "data-tip")
    == "A crate every 2 minutes, but it’s far, and it drains."
}
