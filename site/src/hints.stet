// Hints that see a newcomer through the first boat's first visit.
import ./rules/harbor { Harbor }
import ./status { outer_neighbors }

// She can't be back from a second trip by then.
const last_hint_minute = 420

pub fn hint_for(harbor: Harbor, is_paused: Bool) -> Text? {
  boat = harbor.boats[0]
  name = boat.vessel.title
  if harbor.minute > last_hint_minute { return none }
  if harbor.is_trapped(0) and boat.is_idle_or_due(harbor.minute) {
    return "{name} is trapped by {outer_neighbors(harbor, 0)}. Move the boats outside her."
  }

  if not boat.needs_orders() {
    return if is_paused and harbor.minute == 0 {
      "Now press Play, or skip to the next call."
    } else {
      none
    }
  }

  if boat.hold.aboard > 0 {
    return "Drag a course from {name} to Market Quay or Deep Pier."
  }

  if boat.needs_fuel() {
    return "{name} rides higher now. Take her to the Fuel Jetty."
  }

  "Draw {name} out to the open sea, for another catch."
}
