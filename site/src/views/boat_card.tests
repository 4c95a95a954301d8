import test_tabs
import ../desk { doing, open_desk, press, text_of }

with test_tabs

test "her card sets her load and shows what it buys, and with that aboard she needs no fuel" {
  set_time_limit(2m)
  tab = open_desk()
  expect text_of(tab, "#catch") == "10 drums buy 32 crates"
  for _ in 0..8 { tab.click("Dump 4 crates") }
  tab.type("Fuel load", "5")
  expect text_of(tab, "#catch, #fuel") == "0 of 10 | 5 drums buy 20 crates"

  press(tab, "j")
  expect text_of(tab, "#outlook li").contains("Fueled: 5 drums")
  press(tab, "n n")
  expect text_of(tab, "#kittiwake .doing, #fuel") == "Ready for sea | 5 of 10"
  expect tab.is_visible("Draw Kittiwake out to the open sea, for another catch.")

  tab.type("Fuel load", "1")
  expect text_of(tab, "#fuel, #catch, #surplus")
    == "5 of 10 | 1 drum buys 10 crates | She keeps the 5 drums aboard, for 20 crates."
  tab.type("Fuel load", "6")
  expect doing(tab, "kittiwake") == "Refueling at Fuel Jetty"

  press(tab, "b")
  expect text_of(tab, "#catch") == "10 drums buy 20 crates" and tab.value("Fuel load") == "10"
}
