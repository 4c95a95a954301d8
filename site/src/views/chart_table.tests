import random
import test_tabs { BrowserTab, TestColor, becomes_true, css, wait }
import ../desk {
  anchorage, color_at, deep_pier, doing, draw, is_water, kittiwake_red, market_quay, open_desk,
  open_touch_screen, point_at, press, start_drawing, text_of, the_bar,
}
import ../rules/chart { Chart }
import ../rules/point { Point }
import ../survey/layout { Layout }
import ../survey/survey

with test_tabs

test "a boat follows the course that's drawn, and ties up where it ends" {
  set_time_limit(2m)
  tab = open_desk()
  draw(tab, [anchorage, the_bar, (420, 420), deep_pier])
  expect doing(tab, "kittiwake") == "Bound for Deep Pier"
  tab.click("Fast")
  wait(3s)
  expect doing(tab, "kittiwake") == "Unloading at Deep Pier"
}

test "the clock stands still while the pen is down, and Escape drops the line" {
  set_time_limit(2m)
  tab = open_desk()
  tab.click("Play")
  start_drawing(tab, [anchorage, the_bar])
  wait(2s)
  expect text_of(tab, "#clock") == "06:00"
  tab.press("escape")
  tab.pointer_up()
  wait(2s)
  expect doing(tab, "kittiwake") == "Needs a berth" and text_of(tab, "#clock") != "06:00"
}

test "the preview marks where a short cut grounds, and she grounds at the minute that it gave" {
  set_time_limit(2m)
  tab = open_desk()
  start_drawing(tab, [anchorage, (640, 400)])
  wait(500ms)
  expect color_at(tab, 200, 400) == TestColor { r: 255, g: 255, b: 255, a: 255 }

  // She makes 10 m a minute due east, so the tide table and the soundings say where she'll stop.
  harbor = survey.open_harbor(Layout(1))
  var minute = 0
  while harbor.chart.depth(Point { x: 105 + 10 * minute, y: 400 }, minute)
      >= harbor.boats[0].draft() {
    minute += 1
  }

  expect color_at(tab, 105 + 10 * minute, 400) == TestColor { r: 217, g: 45, b: 22, a: 255 }
  expect text_of(tab, "#outlook li").starts_with("06:{minute} Aground for ")

  tab.pointer_up()
  tab.click("Play")
  tab.set_frame_rate(7)
  expect becomes_true(20s, () => doing(tab, "kittiwake") == "Aground")
  expect text_of(tab, "#clock") == "06:{minute}"
}

test "on a phone the chart is turned to fit, and a finger draws the course" {
  set_time_limit(2m)
  tab = open_touch_screen(height: 800)
  expect not tab.overflows_horizontally(css("html"))

  // East is down the screen, and south is to the left.
  chart = css("#chart")
  scale = tab.bounding_box(chart).height / 1200.0
  expect tab.color_at(chart, 400.0 * scale, 90.0 * scale) == kittiwake_red
  tab.finger_down(chart, 400.0 * scale, 105.0 * scale)
  for (x, y) in [the_bar, (420, 420), deep_pier] {
    tab.finger_move(chart, F64(800 - y) * scale, F64(x) * scale)
  }

  tab.finger_up()
  expect doing(tab, "kittiwake") == "Bound for Deep Pier"
}

test "on a phone held sideways the whole chart fits the screen, even beside her orders" {
  set_time_limit(2m)
  (width, height) = each((844, 390), (667, 375), (932, 430))
  tab = open_desk()
  tab.resize(width, height)
  for button in ["Pause", "Deep Pier"] {
    tab.click(button)
    box = tab.bounding_box(css("#chart"))
    expect box.x >= 0.0 and box.x + box.width <= F64(width) and box.width > F64(width) / 2.1
    expect box.y >= 0.0 and box.y + box.height <= F64(height)
    expect not tab.overflows_horizontally(css("html"))
  }
}

test "the tags of boats that lie by the words “The open sea” leave them clear" {
  set_time_limit(2m)
  tab = open_desk()
  while doing(tab, "selkie").starts_with("At sea") { press(tab, "n") }
  wait(1s)

  // Wren and Selkie are calling, so their tags are yellow. The sea and its lettering are blue.
  expect doing(tab, "wren").starts_with("Needs") and doing(tab, "selkie").starts_with("Needs")
  rows = List.filled_by(16, row => 565 + 10 * row)
  expect rows.all(y => is_water(color_at(tab, 22, y)))
  expect rows.any(y => not is_water(color_at(tab, 55, y)))
}

// The colors along 12 m of the chart, which is enough to cross a line of hatching.
fn colors_near(tab: BrowserTab, x: Int, y: Int) -> List<TestColor> {
  List.filled_by(12, step => color_at(tab, x + step, y))
}

test "water is hatched if it's too shallow for the chosen boat, and clears as she's lightened" {
  set_time_limit(2m)

  // She draws 181 cm loaded, and 85 cm empty.
  chart = survey.open_harbor(Layout(1)).chart
  expect 100 < chart.depth(Point { x: 610, y: 470 }, 0) < 175
  expect chart.depth(Point { x: 530, y: 560 }, 0) > 300

  tab = open_desk()
  tab.set_reduced_motion(true)
  wait(500ms)
  (flats, channel) = (colors_near(tab, 604, 470), colors_near(tab, 524, 560))
  for _ in 0..8 { tab.click("Dump 4 crates") }
  wait(500ms)
  expect colors_near(tab, 604, 470).sum(color => color.r) < flats.sum(color => color.r)
  expect colors_near(tab, 524, 560) == channel
}

// Some places where the depth stays in a range for a few meters round, clear of the line of foam.
fn places_with_depth(chart: Chart, least: Int, most: Int) -> List<Point> {
  grid =
    List.filled_by(100 * 60, index => Point { x: 500 + index % 100 * 5, y: 280 + index / 100 * 5 })
  grid.filter(point => {
    [(-4, -4), (4, -4), (-4, 4), (4, 4)].all(((east, south)) => {
      least <= chart.depth(Point { x: point.x + east, y: point.y + south }, 0) <= most
    })
  })
}

test "the water's edge is drawn where the tide table puts it" {
  set_time_limit(2m)
  chart = survey.open_harbor(Layout(1)).chart.value
  tab = open_desk()

  // With a boat chosen that's at sea, nothing is hatched.
  tab.click(css("#wren"))
  wait(500ms)
  for point in places_with_depth(chart, 3, 25)[..5] {
    expect is_water(color_at(tab, point.x, point.y))
  }

  for point in places_with_depth(chart, -25, -1)[..5] {
    expect not is_water(color_at(tab, point.x, point.y))
  }
}

test "the arrow keys draw a course with the clock stopped, and Enter orders it" {
  set_time_limit(2m)
  tab = open_desk()
  tab.click("Play")
  tab.focus("How to play")
  press(tab, "tab right right right")
  wait(1s)
  expect text_of(tab, "#clock, #kittiwake .doing") == "06:00 | Needs a berth"
  expect text_of(tab, "#outlook li").starts_with("06:05 Anchors")
  press(tab, "enter")
  expect doing(tab, "kittiwake") == "Bound for an anchorage"
}

fn arrow_for(way: Vector) -> Str {
  if way.x.abs() > way.y.abs() {
    return if way.x > 0.0 { "right" } else { "left" }
  }

  if way.y > 0.0 { "down" } else { "up" }
}

// A line in steps of 15 m, east from the anchorage to the flats, and then every which way.
fn ramble() -> List<Vector> {
  var spots = List.filled_by(32, step => Vector(105.0 + 15.0 * F64(step), 400.0))
  var rng = random.new(1)
  for _ in 0..30 {
    spots.push(spots[spots.size - 1] + Vector.at_angle(F64(90 * rng.below(4)).to_radians()) * 15.0)
  }

  spots
}

test "keys draw whatever a pointer that goes the same way does, however the chart is turned" {
  set_time_limit(2m)
  tab = open_desk()
  tab.resize(each(1280, 390), 800)
  wait(500ms)
  box = tab.bounding_box(css("#chart"))
  pixels = ramble().map(spot => Lens { width: box.width, height: box.height }.to_screen(spot))
  for index, pixel in pixels {
    tab.point_at(css("#chart"), pixel.x, pixel.y)
    if index == 0 { tab.pointer_down() }
  }

  // Her line on the tide strip gives the bottom under each step of her course.
  dragged = tab.attribute(css("#tide-needed"), "points")
  press(tab, "escape")
  tab.pointer_up()
  expect tab.attribute(css("#tide-needed"), "points") != dragged

  for index in 1..pixels.size { tab.press(arrow_for(pixels[index] - pixels[index - 1])) }
  expect tab.attribute(css("#tide-needed"), "points") == dragged
}

test "a line drawn by keys ignores a passing mouse, and is dropped when the focus leaves" {
  set_time_limit(2m)
  tab = open_desk()
  draw(tab, [anchorage])
  press(tab, "right right right")
  point_at(tab, the_bar)
  expect text_of(tab, "#outlook li").starts_with("06:05 Anchors")
  expect tab.is_visible("Enter orders this course, and Escape drops it.")
  press(tab, "tab n")
  expect text_of(tab, "#clock, #kittiwake .doing") == "07:25 | Needs a berth"
}

test "a press takes the pen back from the keys, which draw nothing for a boat at sea" {
  set_time_limit(2m)
  tab = open_desk()
  tab.press_in(css("#chart"), "right")
  draw(tab, [market_quay])
  expect doing(tab, "kittiwake") == "Bound for Market Quay"

  tab.click(css("#wren"))
  tab.press_in(css("#chart"), "right")
  expect not tab.is_visible("Enter orders this course, and Escape drops it.")
}

test "a crest between two steps grounds her when, where and for as long as the preview shows" {
  set_time_limit(2m)
  tab = open_desk(address: "/?chart=84")
  draw(tab, [anchorage, (200, 660)])
  wait(500ms)
  expect text_of(tab, "#outlook li").starts_with("06:27 Aground for 7 min | 06:37 Anchors")
  expect color_at(tab, 192, 638) == TestColor { r: 217, g: 45, b: 22, a: 255 }

  tab.click("Play")
  tab.set_frame_rate(7)
  expect becomes_true(20s, () => doing(tab, "kittiwake") == "Aground")
  expect text_of(tab, "#clock") == "06:27"
  press(tab, "p n")
  expect (text_of(tab, "#clock"), text_of(tab, "#mud")) == ("06:37", "7 min")
}

const shore_warning = "The shore is in the way. Draw round it."

test "a line to water that's beyond the shore is refused, and she keeps her orders" {
  set_time_limit(2m)
  tab = open_desk()
  press(tab, "m")
  draw(tab, [anchorage, (960, 620)])
  expect tab.is_visible(shore_warning) and doing(tab, "kittiwake") == "Bound for Market Quay"
  expect text_of(tab, "#outlook li").starts_with("08:03 Ties up at Market Quay")
}

test "a line to a quay across a headland is refused, but one to the headland anchors her short" {
  set_time_limit(2m)
  tab = open_desk()
  press(tab, "n n n")
  draw(tab, [(105, 200), market_quay])
  expect tab.is_visible(shore_warning) and doing(tab, "marigold") == "Needs a berth"
  draw(tab, [(105, 200), (280, 200)])
  expect doing(tab, "marigold") == "Bound for an anchorage"
}

test "a line that the keys take across a spit is refused" {
  set_time_limit(2m)
  tab = open_desk(address: "/?chart=6")
  draw(tab, [anchorage])
  press(tab, "down ".repeat(5) + "right ".repeat(14) + "enter")
  expect tab.is_visible(shore_warning) and doing(tab, "kittiwake") == "Needs a berth"
}

test "a line that the shore has stopped stays in sight, while the preview keeps to her orders" {
  set_time_limit(2m)
  tab = open_desk()
  tab.set_reduced_motion(true)
  press(tab, "m")
  wait(500ms)
  water = color_at(tab, 280, 445)
  start_drawing(tab, [anchorage, (960, 620)])
  wait(500ms)
  expect color_at(tab, 280, 445).r > water.r + 30
  expect text_of(tab, "#outlook li").starts_with("08:03 Ties up at Market Quay")
}
