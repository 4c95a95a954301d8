import ../rules/chart { line_reach, raft_size }
import ../rules/tide { turns }
import ./layout { Seed }

test "a seed always gives the same harbor, and another seed gives another" {
  first = open_harbor(Layout(7))
  expect first == open_harbor(Layout(7))
  expect first.chart.seabed != open_harbor(Layout(8)).chart.seabed
}

test "every harbor has safe anchorages and level berths, and drains at low water" {
  seed: Seed = each(1, 2, 3, 58, 777, 9999)
  layout = Layout(seed)
  harbor = open_harbor(layout)
  (highest, lowest) = (turns[6].minute, turns[7].minute)
  for boat in harbor.boats {
    hull = boat.vessel.hull
    expect harbor.chart.depth(boat.position, lowest) >= hull.draft(hull.capacity, 0)
  }

  for dock in layout.docks {
    for slot in 0..raft_size {
      expect F64(harbor.chart.seabed.height_at(dock.quay.slot_point(slot))) == dock.bed
    }
  }

  soundings = harbor.chart.seabed.soundings
  wet_at_high_water = soundings.count(height => height < harbor.chart.tide.level(highest))
  wet_at_low_water = soundings.count(height => height < harbor.chart.tide.level(lowest))
  expect wet_at_low_water * 2 < wet_at_high_water
}

test "a boat that floats where her lines reach floats in her slot, so tying up hides no shoal" {
  layout = Layout(each(1, 2, 3, 58, 777, 9999))
  chart = open_harbor(layout).chart.value
  for dock in layout.docks {
    middle = dock.quay.middle().vector()
    for east in -line_reach..=line_reach {
      for south in -line_reach..=line_reach {
        point = Point.nearest(middle + Vector(F64(east), F64(south)))
        if chart.goal_at(point) != :berth(dock.berth) { continue }

        // The bottom only rises in the last square of soundings before the wall.
        height = F64(chart.seabed.height_at(point))
        is_by_the_wall = (point.vector() - dock.quay.wall).dot(dock.quay.outward) < 11.4
        expect if is_by_the_wall { height >= dock.bed } else { height == dock.bed }
      }
    }
  }
}

test "each boat's trip takes from 7 to 9½ hours" (seed: Seed) {
  var rng = random.stream(seed, 1)
  for id in 0..Vessel.all.size {
    expect 7 * 60 <= timetable(edit rng, id).trip_minutes <= 9 * 60 + 30
  }
}
