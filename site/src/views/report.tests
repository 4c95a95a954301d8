import test_tabs { BrowserTab, css }
import ../desk { open_desk, press, text_of }
import ../rules/forecast
import ../rules/pilot
import ../rules/tide { watch_minutes }
import ../survey/layout { Layout }

with test_tabs

fn skip_to_the_end(tab: BrowserTab) {
  while tab.count(css("dialog")) == 0 { press(tab, "n") }
}

// Kittiwake is sent to Market Quay and left there, and nobody else is given any orders.
fn boats_after_one_order() -> List<Boat> {
  var harbor = survey.open_harbor(Layout(1))
  course = pilot.course_to(harbor.chart.value, harbor.boats[0].position, :berth(:market))
  harbor.order(0, course else panic("the fairway leads there"))
  forecast.harbor_at(harbor, watch_minutes).boats
}

// She's empty long before the first ebb, so she's aground whenever the quay has under 85 cm.
fn minutes_dry_at_the_market() -> Int {
  harbor = survey.open_harbor(Layout(1))
  berth = harbor.chart.market.slot_point(0)
  List
    .filled_by(watch_minutes, minute => harbor.chart.depth(berth, minute))
    .count(depth => depth < 85)
}

test "the report has every crate and each skipper's mud, and a worse watch leaves the best score" {
  set_time_limit(3m)
  tab = open_desk()
  press(tab, "m")
  skip_to_the_end(tab)

  mud = minutes_dry_at_the_market()
  others = boats_after_one_order()[1..]
  rotted = others.sum(boat => boat.hold.caught)
  expect tab.texts(css("tbody tr"))
    == ["Morag Reid Kittiwake 32 0 0 {words.span(mud)}"]
      + others.map(boat => "{boat.vessel.skipper} {boat.vessel.title} 0 0 {boat.hold.caught} 0 min")
  expect text_of(tab, "#reckoning")
    == "Of {32 + rotted} crates: 32 landed fresh, 0 still aboard and {rotted} spoiled. "
      + "The fleet’s {words.span(mud)} on the mud cost {mud / 15} points, at one for every 15 minutes."
  expect text_of(tab, "#landed, #aboard, #spoiled, #mud") == "32 | 0 | {rotted} | {words.span(mud)}"
  par = Tally(relief.stand_watch(survey.open_harbor(Layout(1))).boats).score()
  expect text_of(tab, ".scores dd") == "{32 - mud / 15} | {par} | {32 - mud / 15}"

  tab.click("Try again")
  press(tab, "d")
  skip_to_the_end(tab)
  tab.reload()
  skip_to_the_end(tab)
  tab.click("See the chart")
  expect tab.is_disabled("Deep Pier")
  tab.click("Report")
  expect text_of(tab, "#score, #best") == "0 | 32"
}
