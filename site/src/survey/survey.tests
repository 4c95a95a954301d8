import ../rules/chart { raft_size }
import ../rules/tide { turns }
import ./layout { Seed }

test "a seed always gives the same harbor, and another seed gives another" {
  first = open_harbor(Layout(7))
  expect first == open_harbor(Layout(7))
  expect first.chart.seabed != open_harbor(Layout(8)).chart.seabed
}

test "every harbor has safe anchorages and level berths, and drains at low water" {
  seed: Seed = each(1, 2, 3, 58, 777, 9999)
  layout = Layout(seed)
  harbor = open_harbor(layout)
  (highest, lowest) = (turns[6].minute, turns[7].minute)
  for boat in harbor.boats {
    hull = boat.vessel.hull
    expect harbor.chart.depth(boat.position, lowest) >= hull.draft(hull.capacity, 0)
  }

  for dock in layout.docks {
    for slot in 0..raft_size {
      expect F64(harbor.chart.seabed.height_at(dock.quay.slot_point(slot))) == dock.bed
    }
  }

  soundings = harbor.chart.seabed.soundings
  wet_at_high_water = soundings.count(height => height < harbor.chart.tide.level(highest))
  wet_at_low_water = soundings.count(height => height < harbor.chart.tide.level(lowest))
  expect wet_at_low_water * 2 < wet_at_high_water
}

test "each boat's trip takes from 7 to 9½ hours" (seed: Seed) {
  var rng = random.stream(seed, 1)
  for id in 0..Vessel.all.size {
    expect 7 * 60 <= timetable(edit rng, id).trip_minutes <= 9 * 60 + 30
  }
}
