import ../survey/layout { Layout }
import ../survey/survey
import ./samples { at, chart_with, course_through, deep_chart, meters_ashore }

test "one flick of the pointer is plotted a minute at a time" {
  course = course_through(deep_chart(), at(100, 400), [at(145, 400)])
  expect course.points == [at(100, 400), at(110, 400), at(120, 400), at(130, 400), at(140, 400)]
  expect course.minutes() == 4
}

test "a course stops at the shore, though there's water beyond it" {
  chart = chart_with((x, _) => if 200 <= x <= 240 { 700 } else { 0 })
  expect course_through(chart, at(100, 400), [at(500, 400)]).end() == at(190, 400)
}

test "drawing backward rubs out, but crossing an old part of the line doesn't" {
  var course = course_through(deep_chart(), at(100, 400), [at(305, 400)])
  course.retrace(at(150, 400))
  expect course.end() == at(300, 400)
  course.retrace(at(281, 402))
  expect course.end() == at(280, 400)
}

test "a course into a berth stops as soon as the lines reach" {
  chart = deep_chart()
  course = course_through(chart, at(300, 300), [at(300, 110)])
  expect chart.market.middle() == at(300, 134) and course.end() == at(300, 180)
  expect chart.goal_at(course.end()) == :berth(:market)
  expect chart.goal_at(at(300, 190)) == :anchor and chart.goal_at(at(44, 190)) == :sea
}

test "in open water, a course reaches any point from any other" (from: Point, to: Point) {
  var course = Course(from)
  course.extend(to, deep_chart().seabed)
  expect course.end().vector().distance(to.vector()) <= 10.0
  for index in 1..course.points.size {
    expect 9.0 <= course.points[index - 1].vector().distance(course.points[index].vector()) <= 11.0
  }
}

test "a course stops at a corner of the shore that's narrower than a step" {
  chart = survey.open_harbor(Layout(1)).chart.value
  course = course_through(chart, at(105, 400), [at(960, 620)])
  expect meters_ashore(course, chart) == []
  expect course.end().is_within(11, at(330, 458))
}
