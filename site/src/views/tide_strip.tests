import test_tabs { css, wait }
import ../desk { anchorage, color_at, draw, is_water, open_desk, text_of }
import ../survey/layout { Layout }
import ../survey/survey

with test_tabs

test "looking ahead drains the chart and holds the clock, until the strip is let go" {
  set_time_limit(2m)
  tab = open_desk()
  tide = survey.open_harbor(Layout(1)).chart.tide
  expect text_of(tab, ".turn")
    == "High 09:20, {words.meters(tide.level(200))} | Low 15:32, {words.meters(tide.level(572))}"

  flats = (620, 470)
  expect is_water(color_at(tab, flats.0, flats.1))
  tab.click("Play")
  tab.point_at("Look ahead", tab.bounding_box("Look ahead").width * 570.0 / 720.0, 30.0)
  tab.pointer_down()
  wait(1s)
  expect not is_water(color_at(tab, flats.0, flats.1))
  expect tab.is_visible("Looking ahead to 15:30") and text_of(tab, "#clock") == "06:00"

  tab.pointer_up()
  wait(1s)
  expect is_water(color_at(tab, flats.0, flats.1)) and text_of(tab, "#clock") != "06:00"
  expect tab.value("Look ahead") == "0"
}

fn heights(points: Str?) -> List<Int> {
  (points else "").split(' ').list().filter_map(pair => top - try (try pair.cut(',').1).to_int())
}

test "the strip is red for just those minutes when her line is above the tide" {
  set_time_limit(2m)
  tab = open_desk()
  draw(tab, [anchorage, (620, 470)])
  levels = heights(tab.attribute(css("#tide-curve"), "points"))[1..]
  needed = heights(tab.attribute(css("#tide-needed"), "points"))
  bands = tab.attribute(css("#mud-hours"), "d") else ""
  expect levels[0] == 240 and needed.size == horizon + 1 and not bands.is_empty()
  for ahead, height in needed {
    expect bands.contains("M{ahead},") == (height > levels[ahead])
  }
}

test "her line rises by 6 cm with each drum that she'll take on" {
  set_time_limit(2m)
  tab = open_desk()
  for _ in 0..8 { tab.click("Dump 4 crates") }
  tab.click("Fuel Jetty")
  chart = survey.open_harbor(Layout(1)).chart
  bed = chart.seabed.height_at(chart.jetty.slot_point(0))
  needed = heights(tab.attribute(css("#tide-needed"), "points"))
  filled =
    (needed.find_last_where(height => height != bed + 145) else panic("she starts empty")) + 1
  for drums in 1..=10 {
    expect needed[filled - 4 * (10 - drums)] == bed + 85 + 6 * drums
  }
}
