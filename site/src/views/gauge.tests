import test_tabs { css }
import ../desk { anchorage, draw, open_desk, press, text_of }
import ../rules/samples { run_until, send }
import ../rules/point { Point }
import ../survey/layout { Layout }
import ../survey/survey

with test_tabs

test "the card gives her draft and the water under her, and both follow her cargo" {
  set_time_limit(2m)

  // At the anchorage there's 2.40 m of tide over a bottom that's 3.95 m below datum.
  expect survey.open_harbor(Layout(1)).chart.depth(Point { x: 105, y: 400 }, 0) == 635

  tab = open_desk()
  expect text_of(tab, ".boat-card dd") == "1.81 m | 4.54 m | 0 of 10 | 4 h 30 min"
  tab.click("Dump 4 crates")
  expect text_of(tab, ".boat-card dd") == "1.69 m | 4.66 m | 0 of 10 | 4 h 30 min"
}

test "on a bank, the card says how much water she lacks, and draws her on the bottom" {
  set_time_limit(2m)
  tab = open_desk()
  draw(tab, [anchorage, (610, 400)])
  press(tab, "n")
  expect text_of(tab, "#clock") == "07:25"

  var harbor = survey.open_harbor(Layout(1))
  send(edit harbor, 0, Point { x: 610, y: 400 })
  run_until(edit harbor, 85)
  depth = harbor.chart.depth(harbor.boats[0].position, 85)
  expect text_of(tab, "#clearance dt, #clearance dd") == "Short by | {words.meters(181 - depth)}"
  expect text_of(tab, "#ice") == "3 h 05 min"
  drawn = tab.attribute(css("#water-column"), "height")?.to_float() else panic("the water is drawn")
  expect drawn.is_near(F64(depth) * pixels_per_cm, 0.01)
}
