// How the pilot adds to a course, without ever putting a meter of it on the shore.
import ./chart { Chart }
import ./course { Course, step_toward, stride }
import ./point { Point }
import ./rulebook { keeps_off_shore }
import ./seabed { Seabed }
import ./searches { deepest_way, way_by_water }

// Keeps to the deepest water, as far as a mark that will do.
pub fn steer_by_channel(edit course: Course, chart: Chart, will_do: fn(Point) -> Bool) {
  claim course.start() == old course.start()
  claim if keeps_off_shore(old course.points, chart.seabed) {
    keeps_off_shore(course.points, chart.seabed)
  }

  for mark in deepest_way(chart, course.end(), will_do) {
    steer_for(edit course, mark, chart.seabed)
  }
}

// Goes straight on until the mark is within a stride, or a step would end on the shore. If a step
// would cross it, he goes round.
pub fn steer_for(edit course: Course, mark: Point, seabed: Seabed) {
  claim course.start() == old course.start()
  claim if keeps_off_shore(old course.points, seabed) { keeps_off_shore(course.points, seabed) }

  var next = course.end()
  while not next.is_within(stride, mark) {
    next = step_toward(next, mark)
    if seabed.is_shore(next) { return }
    if not course.step_to(next, seabed) { go_round(edit course, next, seabed) }
  }
}

// Each step goes as far along the way as it can.
pub fn go_round(edit course: Course, target: Point, seabed: Seabed) {
  claim course.start() == old course.start()
  claim if keeps_off_shore(old course.points, seabed) { keeps_off_shore(course.points, seabed) }

  way = way_by_water(course.end(), target, seabed) else return
  while course.end() != target {
    for point in reverse way {
      if course.step_to(point, seabed) { break }
    }
  }
}
