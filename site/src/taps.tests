// Page tests of what a press on the chart picks up, and of telling a finger's tap from its drag.
import random
import test_tabs { BrowserTab, css, wait }
import ./desk {
  anchorage, deep_pier, doing, draw, is_then_lit, market_quay, open_desk, open_touch_screen,
  outlook, pixel_of, press, text_of, the_bar, touch, whole_visit,
}
import ./vector { Vector }

with test_tabs

// Where Kittiwake's tag is on a phone, while she's at her anchorage.
const her_tag = (62, 450)

fn slip(pixels: F64, degrees: Int) -> Vector { Vector.at_angle(F64(degrees).to_radians()) * pixels }

test "a mouse picks her up from 35 m away, but not from 50" {
  set_time_limit(2m)
  tab = open_desk()
  draw(tab, [(105, 450), the_bar])
  expect doing(tab, "kittiwake") == "Needs a berth"
  draw(tab, [(105, 435), the_bar])
  expect doing(tab, "kittiwake") == "Bound for an anchorage"
}

test "a finger picks her up from 50 m away, but not from 70" {
  set_time_limit(2m)
  tab = open_touch_screen(width: 1280, height: 800)
  for (y, status) in [(470, "Needs a berth"), (450, "Bound for an anchorage")] {
    (from, to) = (pixel_of(tab, 105, y), pixel_of(tab, the_bar.0, the_bar.1))
    touch(tab, (105, y), [Vector(to.0 - from.0, to.1 - from.1)])
    expect doing(tab, "kittiwake") == status
  }
}

test "a forecast label isn't her tag, so a click on one that's over a quay calls the pilot" {
  set_time_limit(2m)
  tab = open_desk()
  press(tab, "m t j t s")
  wait(1s)

  // This is on the words "08:03 Ties up".
  draw(tab, [(1110, 410)])
  expect text_of(tab, "#plan") == "To Market Quay"
  press(tab, "z")
  expect text_of(tab, "#plan") == whole_visit
}

test "a tap on her tag that slips toward the sea chooses her, and she keeps her plan" {
  set_time_limit(2m)
  tab = open_touch_screen()
  press(tab, "m t j t s")
  tab.click(css("#wren"))
  wait(1s)
  touch(tab, her_tag, [Vector(0.0, -10.0)])
  expect text_of(tab, ".boat-card h2, #plan") == "Kittiwake | {whole_visit}"
}

test "taps that slip 14 pixels leave nothing to take back, and a drag of 40 is an order" {
  set_time_limit(2m)
  tab = open_touch_screen()
  press(tab, "m t j t s")
  wait(1s)
  for degrees in 0..360 by 45 {
    for spot in [her_tag, anchorage] { touch(tab, spot, [slip(14.0, degrees)]) }
  }

  expect text_of(tab, "#plan") == whole_visit
  press(tab, "z")
  expect text_of(tab, "#plan") == "To Market Quay, then Fuel Jetty"
  touch(tab, anchorage, [Vector(0.0, 40.0)])
  expect text_of(tab, "#plan") == "To an anchorage"
}

test "a tap on a quay that slips 10 pixels calls the pilot" {
  set_time_limit(2m)
  tab = open_touch_screen()
  touch(tab, (1110, 445), [slip(10.0, 270)])
  expect text_of(tab, "#plan") == "To Market Quay"
  expect outlook(tab)[0] == "08:03 Ties up at Market Quay"
}

// Gives Kittiwake a plan that ends at Deep Pier, and tells what comes of a touch after that.
fn after_touch(tab: BrowserTab, keys: Str, spot: (Int, Int), slips: [Vector]) -> (Text, Bool) {
  tab.click(css("#kittiwake"))
  press(tab, "escape d" + keys)
  wait(250ms)
  touch(tab, spot, slips)
  (text_of(tab, ".boat-card h2, #plan, #outlook li"), is_then_lit(tab))
}

test "on any screen, a finger that strays up to 15 pixels does just what a still one does" {
  set_time_limit(3m)
  (width, height) = each((320, 568), (844, 390), (1280, 800))
  tab = open_touch_screen(width: width, height: height)
  var rng = random.new(width)

  // Puffin is home too, and lies at (105, 300).
  press(tab, "n")
  wait(1s)
  for keys in ["", " t"] {
    for spot in [anchorage, (105, 300), deep_pier, market_quay] {
      slips = [slip(15.0 * rng.float(), rng.below(360)), slip(15.0, rng.below(360))]
      expect after_touch(tab, keys, spot, slips) == after_touch(tab, keys, spot, [])
    }
  }
}
