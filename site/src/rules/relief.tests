import ../survey/layout { Layout }
import ../survey/survey
import ./tally { Tally }

test "any harbor can be worked, but plain play leaves fish spoiled and skippers on the mud" {
  tally = Tally(stand_watch(survey.open_harbor(Layout(each(1..=12)))).boats)
  expect tally.landed * 2 > tally.caught and tally.score() > 0
  expect tally.spoiled > 0 and tally.mud_minutes > 0
}
