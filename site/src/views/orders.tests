import test_tabs { css, wait }
import ../desk { anchorage, doing, draw, market_quay, open_desk, text_of }

with test_tabs

test "waiting for water takes the grounding out of a course, and going at once puts it back" {
  set_time_limit(2m)
  tab = open_desk()
  expect tab.is_disabled("Wait for water") and tab.is_disabled("Go at once")
  draw(tab, [anchorage, (600, 330), (800, 300), market_quay])
  expect text_of(tab, "#outlook").contains("Aground for")

  tab.click("Wait for water")
  expect doing(tab, "kittiwake").starts_with("Waiting for water until 07:")
  expect not text_of(tab, "#outlook").contains("Aground for")

  tab.click("Go at once")
  expect text_of(tab, "#outlook").contains("Aground for")
  tab.click("Cancel course")
  expect doing(tab, "kittiwake") == "Needs a berth"
}

test "sending a loaded boat to sea warns that her catch will spoil" {
  set_time_limit(2m)
  tab = open_desk()
  tab.click("Dump 4 crates")
  expect text_of(tab, "#kittiwake .cargo") == "28 crates"
  tab.click("Open Sea")
  expect text_of(tab, "#outlook li") == "06:08 Puts to sea | 06:08 Fish spoils: 28 crates in all"
  tab.click("Fast")
  wait(1s)
  expect doing(tab, "kittiwake").starts_with("At sea") and tab.count(css(".orders")) == 0
}
