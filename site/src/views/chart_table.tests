import test_tabs { css, wait }
import ../desk {
  anchorage, deep_pier, doing, draw, market_quay, open_desk, start_drawing, text_of, the_bar,
}

with test_tabs

test "a boat follows the course that's drawn, and ties up where it ends" {
  tab = open_desk()
  draw(tab, [anchorage, the_bar, (420, 420), deep_pier])
  expect doing(tab, "kittiwake") == "Bound for Deep Pier"
  tab.click("Fast")
  wait(3s)
  expect doing(tab, "kittiwake") == "Unloading at Deep Pier"
}

test "the clock stands still while the pen is down, and Escape drops the line" {
  tab = open_desk()
  tab.click("Play")
  start_drawing(tab, [anchorage, the_bar])
  wait(2s)
  expect text_of(tab, "#clock") == "06:00"
  tab.press("escape")
  tab.pointer_up()
  wait(2s)
  expect doing(tab, "kittiwake") == "Needs a berth" and text_of(tab, "#clock") != "06:00"
}

test "a click on a quay sends the chosen boat, unless she's at sea or the click was a drag" {
  tab = open_desk()
  draw(tab, [the_bar, market_quay])
  tab.click(css("#wren"))
  draw(tab, [market_quay])
  expect doing(tab, "kittiwake") == "Needs a berth" and doing(tab, "wren").starts_with("At sea")

  draw(tab, [anchorage])
  draw(tab, [market_quay])
  expect doing(tab, "kittiwake") == "Bound for Market Quay"
}
