import test_tabs { BrowserTab, css }
import ../desk { doing, open_desk, press, text_of }

with test_tabs

test "her card sets her load and shows what it buys, and with that aboard she needs no fuel" {
  set_time_limit(2m)
  tab = open_desk()
  expect text_of(tab, "#catch") == "10 drums buy 32 crates"
  for _ in 0..8 { tab.click("Dump 4 crates") }
  tab.type("Fuel load", "5")
  expect text_of(tab, "#catch, #fuel") == "0 of 10 | 5 drums buy 20 crates"

  press(tab, "j")
  expect text_of(tab, "#outlook li").contains("Fueled: 5 drums")
  press(tab, "n n")
  expect text_of(tab, "#kittiwake .doing, #fuel") == "Ready for sea | 5 of 10"
  expect tab.is_visible("Draw Kittiwake out to the open sea, for another catch.")

  tab.type("Fuel load", "1")
  expect text_of(tab, "#fuel, #catch, #surplus")
    == "5 of 10 | 1 drum buys 10 crates | She keeps the 5 drums aboard, for 20 crates."
  tab.type("Fuel load", "6")
  expect doing(tab, "kittiwake") == "Refueling at Fuel Jetty"

  press(tab, "b")
  expect text_of(tab, "#catch") == "10 drums buy 20 crates" and tab.value("Fuel load") == "10"
}

test "her card says so if nothing lies ahead of her, or if she's at sea" {
  set_time_limit(2m)
  tab = open_desk()
  expect not tab.is_visible("She lies safely afloat.")
  for _ in 0..8 { tab.click("Dump 4 crates") }
  expect tab.is_visible("She lies safely afloat.")
  tab.click(css("#wren"))
  expect tab.is_visible("She’s out on the fishing grounds.")
}

test "the preview tells whom she holds in, for how long, and how much of that is on the mud" {
  set_time_limit(2m)
  tab = open_desk(address: "/?chart=42")
  press(tab, "m n b m n b m n n n n")
  expect text_of(tab, ".boat-card h2") == "North Star"
  expect holdings(tab) == [
    "12:06 Holds Kittiwake in for 12 h 00 min or more, 2 h 24 min of it on the mud",
    "12:06 Holds Puffin in for 12 h 00 min or more, 59 min of it on the mud",
  ]
  expect text_of(tab, ".banner")
    == "Kittiwake is trapped by Puffin and North Star. Move the boats outside her."

  press(tab, "j")
  expect holdings(tab)
    == ["12:06 Holds Kittiwake in for 57 min", "12:06 Holds Puffin in for 57 min"]
}

test "a line of the preview wraps, but never inside a length of time" {
  set_time_limit(2m)
  tab = open_desk(address: "/?chart=42")
  press(tab, "m n b m n b m n n n n")
  for (width, height) in [(1280, 800), (844, 390), (360, 740)] {
    tab.resize(width, height)
    line_height = tab.bounding_boxes(css("#outlook li")).map(box => box.height).min() else 0.0
    expect tab.bounding_boxes(css("#outlook li"))[0].height > 1.5 * line_height
    for span in ["2 h 24 min", "59 min", "3 h 18 min"] {
      expect tab.bounding_box(css("#outlook span", text: span)).height <= line_height
    }
  }
}

fn holdings(tab: BrowserTab) -> List<Text> {
  tab.texts(css("#outlook li.trouble")).filter(line => line.contains("Holds"))
}
