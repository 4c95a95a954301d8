import test_tabs
import ../desk { open_desk, text_of }
import ../rules/point { Point }
import ../survey/layout { Layout }
import ../survey/survey

test "the card gives her draft and the water under her, and both follow her cargo" with test_tabs {
  // At the anchorage there's 2.40 m of tide over a bottom that's 3.95 m below datum.
  expect survey.open_harbor(Layout(1)).chart.depth(Point { x: 105, y: 400 }, 0) == 635

  tab = open_desk()
  expect text_of(tab, ".boat-card dd") == "1.81 m | 4.54 m | 0 of 10 | 4 h 30 min"
  tab.click("Dump 4 crates")
  expect text_of(tab, ".boat-card dd") == "1.69 m | 4.66 m | 0 of 10 | 4 h 30 min"
}
