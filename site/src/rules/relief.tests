import ../survey/layout { Layout }
import ../survey/survey
import ./samples { run_until }
import ./tally { Tally }

test "any harbor can be worked, but plain play leaves fish spoiled and skippers on the mud" {
  tally = Tally(stand_watch(survey.open_harbor(Layout(each(1..=12)))).boats)
  expect tally.landed * 2 > tally.caught and tally.score() > 0
  expect tally.spoiled > 0 and tally.mud_minutes > 0
}

test "he waits for water even where going would cost less mud" {
  var harbor = survey.open_harbor(Layout(10))
  for berth in [Berth.pier, :jetty] {
    expect pilot.take_to(edit harbor, 0, :berth(berth))
    while not harbor.boats[0].needs_orders() { harbor.tick() }
  }

  run_until(edit harbor, 408)
  give_orders(edit harbor, 0)
  expect harbor.boats[0].orders?.start is some(:from(_))
  harbor.set_start(0, :when_ready)
  expect waits.advice_on_waiting(harbor, 0) == :more_mud(299, 173)
}
