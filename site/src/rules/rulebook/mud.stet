// When a boat grounds, and how the mud, a crest or the shore stops her.
part of rulebook

// A crate weighs her down 3 cm, and a drum of fuel 6 cm.
pub spec fn hull_reach(boat: Boat) -> Int {
  boat.vessel.hull.light_draft + 3 * boat.hold.aboard + 6 * boat.fuel
}

// Whether her keel would be below the bottom if she floated.
pub spec fn touches_bottom(boat: Boat, chart: Chart, minute: Minute) -> Bool {
  keel = chart.tide.level(minute) - hull_reach(boat)
  not is_away(boat) and keel < chart.seabed.height_at(boat.position)
}

// A minute aground is a minute on the mud, in which she goes nowhere. No other minute counts.
pub spec fn obeys_the_water(before: Boat, after: Boat, chart: Chart, minute: Minute) -> Bool {
  if touches_bottom(before, chart, minute) {
    stays_put(before, after) and after.mud_minutes == before.mud_minutes + 1
  } else {
    after.mud_minutes == before.mud_minutes
  }
}

// Nothing but the mud stops a boat that's under way. A crest stops her aground on its highest
// meter, with the rest of that step still to go.
pub spec fn sails_if_afloat(before: Boat, after: Boat, chart: Chart, minute: Minute) -> Bool {
  orders = before.orders else return true
  next = orders.course.points.get(orders.progress + 1) else return true
  is_under_way = before.place == :open_water and wants_to_go(before, minute)
  if not is_under_way or touches_bottom(before, chart, minute) { return true }

  ended = Minute.of(minute + 1) else return false
  step = Step { from: orders.course.points[orders.progress], to: next }
  if has_crest_in_the_way(step, before.position, after, chart, ended) {
    is_highest_ahead(after.position, step, before.position, chart.seabed)
      and touches_bottom(after, chart, ended)
      and after.orders?.progress == orders.progress
  } else {
    after.position == next and after.orders?.progress == orders.progress + 1
  }
}

// Whether a meter of a step is still to be sailed by a boat that has got to this point of it.
pub spec fn lies_ahead(meter: Meter, step: Step, point: Point) -> Bool {
  opaque
  any hers: Meter { hers <= meter and step.at(hers) == point }
}

pub spec fn is_highest_ahead(top: Point, step: Step, point: Point, seabed: Seabed) -> Bool {
  (any meter: Meter { lies_ahead(meter, step, point) and step.at(meter) == top })
    and every meter: Meter {
      if lies_ahead(meter, step, point) {
        seabed.height_at(step.at(meter)) <= seabed.height_at(top)
      }
    }
}

// Whether a meter of the rest of a step is above both ends of that, and above this boat's keel.
spec fn has_crest_in_the_way(
  step: Step,
  point: Point,
  boat: Boat,
  chart: Chart,
  minute: Minute,
) -> Bool {
  keel = chart.tide.level(minute) - hull_reach(boat)
  ends = max(chart.seabed.height_at(point), chart.seabed.height_at(step.to))
  any meter: Meter {
    lies_ahead(meter, step, point) and chart.seabed.height_at(step.at(meter)) > max(ends, keel)
  }
}

// From wherever in a step she moves, no meter of the rest is too shallow for her when that minute
// has ended, unless she was afloat over ground as high, or is now aground on it.
pub spec fn jumps_no_crest(before: Boat, after: Boat, chart: Chart, ended: Minute) -> Bool {
  orders = before.orders else return true
  to = orders.course.points.get(orders.progress + 1) else return true
  if is_away(before) or after.position == before.position { return true }

  step = Step { from: orders.course.points[orders.progress], to }
  keel = chart.tide.level(ended) - hull_reach(after)
  ends = max(chart.seabed.height_at(before.position), chart.seabed.height_at(after.position))
  every meter: Meter {
    if lies_ahead(meter, step, before.position) {
      chart.seabed.height_at(step.at(meter)) <= max(ends, keel)
    }
  }
}

pub spec fn touches_shore(step: Step, seabed: Seabed) -> Bool {
  any meter: Meter { seabed.height_at(step.at(meter)) >= 280 }
}

// No meter of a course through these points is on the shore.
pub spec fn keeps_off_shore(points: [Point], seabed: Seabed) -> Bool {
  every index in 1..points.size {
    not touches_shore(Step { from: points[index - 1], to: points[index] }, seabed)
  }
}
