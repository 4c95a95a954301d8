import ../survey/layout { Layout, Seed }
import ../survey/survey
import ./samples { at, chart_with, course_through, deep_chart, meters_ashore, sandbank_chart }

// These stand in for the forecast, which says whether she'd ground on the straight way to her line.
fn never_muddy(_way: Course) -> Bool { false }
fn always_muddy(_way: Course) -> Bool { true }

test "a boat that has left his own course gets a fresh one, with no steps if she's at her berth" {
  chart = deep_chart()
  left = course_to(chart, at(300, 500), :berth(:market)) else panic("it's all water")
  expect course_back(chart, at(500, 300), left, 3, never_muddy)
    == course_to(chart, at(500, 300), :berth(:market))
  expect course_back(chart, at(320, 170), left, left.minutes(), never_muddy)?.points
    == [at(320, 170)]
}

test "a boat that has left a drawn line rejoins it abreast of her, but never where she has sailed it" {
  chart = deep_chart()
  left = course_through(chart, at(100, 400), [at(700, 400), at(700, 700)])
  for (progress, joins_at) in [(0, 30), (45, 45)] {
    back =
      course_back(chart, at(400, 352), left, progress, never_muddy) else panic("it's all water")
    expect back.points.ends_with(left.points[joins_at..])
    expect not back.points.has(left.points[joins_at - 1])
  }
}

test "the way back to a drawn line goes round a bank that's muddy, and there's none through the shore" {
  bank = sandbank_chart()
  left = course_through(bank, at(280, 250), [at(320, 250)])
  back = course_back(bank, at(300, 500), left, 0, always_muddy) else panic("there's a way round")
  expect back.end() == left.end() and back.points.all(point => bank.seabed.height_at(point) < 0)

  pond = chart_with((x, y) => if max((x - 296).abs(), (y - 248).abs()) == 48 { 700 } else { 0 })
  expect course_back(pond, at(300, 500), left, 0, _ => each(true, false)) is none
}

test "he finds a way back from wherever a line can be drawn to, even up against the shore" (
  seed: Seed,
  one: List<Point>,
  other: List<Point>,
  is_muddy: Bool,
) {
  set_time_limit(2m)
  harbor = survey.open_harbor(Layout(seed))
  (chart, start) = (harbor.chart.value, harbor.boats[0].position)
  (left, strayed) = (course_through(chart, start, one), course_through(chart, start, other))
  back = course_back(chart, strayed.end(), left, left.minutes() / 2, _ => is_muddy)
    else panic("she sailed here")
  expect back.start() == strayed.end() and meters_ashore(back, chart) == []
  expect chart.goal_at(back.end()) == chart.goal_at(left.end())
}

test "he lays his course afresh even if it had no steps, and doesn't make straight for its one point" {
  chart = sandbank_chart()
  expect course_back(chart, at(300, 500), Course(at(300, 170)), 0, never_muddy)
    == course_to(chart, at(300, 500), :berth(:market))
}
