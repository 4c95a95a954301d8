import ../survey/layout { Layout, Seed }
import ../survey/survey
import ./chart { destinations }
import ./samples {
  at, chart_with, deep_chart, harbor_with, market, meters_ashore, run_until, sandbank_chart, sea,
  send, send_on,
}

test "the pilot goes round a sandbank, and gives up at a shore with no way through" {
  bank = sandbank_chart()
  course = course_to(bank, at(300, 500), :berth(:market)) else panic("there's a way round")
  expect course.points.all(point => bank.seabed.height_at(point) < 0)

  cut_off = chart_with((_, y) => if 300 <= y <= 400 { 700 } else { -900 })
  expect course_to(cut_off, at(300, 500), :berth(:market)) is none
}

test "an outer boat that goes out and back lets the inner one leave, and takes her place" {
  var harbor = harbor_with(deep_chart(), 2)
  for id in 0..2 { send(edit harbor, id, market) }
  run_until(edit harbor, 90)
  send(edit harbor, 0, sea)
  expect take_to(edit harbor, 1, :berth(:market))
  run_until(edit harbor, 110)
  expect harbor.boats.map(boat => boat.place) == [:open_water, :moored(:market, 0)]
}

test "in a surveyed harbor, channels join every slot of every berth to the other berths and to the sea" {
  seed: Seed = each(0..40) * 251 + 1
  layout = Layout(seed)
  harbor = survey.open_harbor(layout)
  starts = layout.docks.flat_map(dock => [0, 1, 2].map(slot => dock.quay.slot_point(slot)))
    + [harbor.boats[6].position]
  for start in starts {
    for goal in destinations {
      course =
        course_from_stop(harbor.chart.value, start, goal) else panic("there's no way through")
      expect course.points.all(point => harbor.chart.seabed.height_at(point) <= 100)
    }
  }
}

test "the pilot takes a boat that's behind a narrow spit round it" {
  (seed, start, goal) = each(
    (4, at(205, 343), Goal.berth(:market)),
    (21, at(283, 251), Goal.sea),
    (44, at(1088, 534), Goal.berth(:market)),
  )
  chart = survey.open_harbor(Layout(seed)).chart.value
  course = course_to(chart, start, goal) else panic("there's a way round")
  expect meters_ashore(course, chart) == []
}

test "the pilot doesn't take a boat over a wall, however thin it is" {
  // The soundings of 300 make a ring of shore that's a meter wide.
  pond = chart_with((x, y) => if max((x - 96).abs(), (y - 96).abs()) == 48 { 300 } else { 0 })
  expect course_to(pond, at(96, 96), :sea) is none
}

test "asked for the berth where she's waiting for room, he leaves her there with no later legs" {
  var harbor = harbor_with(deep_chart(), 4)
  for id in 0..4 { send(edit harbor, id, market) }
  run_until(edit harbor, 20)
  waiting = copy harbor
  send_on(edit harbor, 3, :sea)
  expect take_to(edit harbor, 3, :berth(:market)) and harbor == waiting
}
