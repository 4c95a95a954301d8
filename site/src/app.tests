import test_tabs { css, open_tab, wait }
import ./desk { color_at, is_water, kittiwake_red, open_desk }

with test_tabs

test "the clock waits to be started, runs at the chosen speed, and can be paused" {
  tab = open_tab("/")
  tab.set_frame_rate(10)
  wait(1s)
  expect tab.texts(css("#clock")) == ["06:00"]
  tab.click("Play")
  wait(2150ms)
  tab.click("Pause")
  wait(1s)
  expect tab.texts(css("#clock")) == ["06:12"]
}

test "the fleet is listed with who's home, and when the rest are due" {
  tab = open_tab("/")
  expect tab.texts(css(".fleet strong")).size == 7
  expect tab.texts(css("#kittiwake .doing")) == ["Needs a berth"]
  expect tab.texts(css(".fleet .doing"))[1..].all(text => text.starts_with("At sea, due "))
  tab.click(css("#wren"))
  expect tab.texts(css(".fleet [aria-pressed=true] strong")) == ["Wren"]
}

test "the first boat is drawn at her anchorage, and a boat at sea isn't drawn at hers" {
  tab = open_desk()
  expect color_at(tab, 89, 400) == kittiwake_red
  expect is_water(color_at(tab, 105, 300))
}
