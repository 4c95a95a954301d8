// Crates, fuel and ice, from one homecoming to the next.
part of rulebook

pub spec fn starts_afresh(boat: Boat) -> Bool {
  due = boat.timetable.first_due
  first_catch = boat.vessel.hull.capacity * (10 + 3 * boat.timetable.first_fuel) / 40
  boat.orders is none
    and boat.position == boat.timetable.anchorage
    and boat.load == 10
    and boat.hold.landed == 0
    and boat.hold.spoiled == 0
    and if due == 0 {
      boat.place == :open_water
        and boat.ice_until == 270
        and boat.fuel == 0
        and boat.hold.aboard == first_catch
    } else {
      boat.place == :at_sea(due) and boat.fuel == boat.timetable.first_fuel
    }
}

// She comes home just when she's due, with 4½ hours of ice and the catch that her fuel bought.
pub spec fn comes_home_on_time(before: Boat, after: Boat, minute: Minute) -> Bool {
  :at_sea(due) = before.place else return true
  if minute + 1 < due { return identical(after, before) }
  after.place == :open_water
    and after.position == before.timetable.anchorage
    and after.ice_until == minute + 1 + 270
    and after.fuel == 0
    and after.load == 10
    and after.hold.aboard == before.vessel.hull.capacity * (10 + 3 * before.fuel) / 40
}

// Whether she's under a crane with crates left, or at the pump with less than her load.
pub spec fn has_work_left(boat: Boat) -> Bool {
  match boat.place {
    :moored(:market | :pier, _) => boat.hold.aboard > 0
    :moored(:jetty, _) => boat.fuel < boat.load
    else => false
  }
}

// Whether a crate or a drum comes across at this minute. Each deck that it crosses slows it.
spec fn is_served(boat: Boat, minute: Int) -> Bool {
  match boat.place {
    :moored(:market, slot) => minute % (2 + slot) == 0
    :moored(:pier, slot) => minute % (5 + slot) == 0
    :moored(:jetty, slot) => minute % (4 + slot) == 0
    else => false
  }
}

// The crane and the pump keep their pace, afloat or not, and nothing else lands fish or adds fuel.
pub spec fn is_worked_on_time(before: Boat, after: Boat, minute: Minute) -> Bool {
  if is_away(before) { return after.hold.landed == before.hold.landed }
  loads = if is_served(after, minute + 1) { 1 } else { 0 }
  if after.place is :moored(:jetty, _) {
    after.fuel == max(before.fuel, min(before.fuel + loads, before.load))
      and after.hold.landed == before.hold.landed
  } else {
    after.fuel == before.fuel
      and after.hold.landed == before.hold.landed + min(loads, before.hold.aboard)
  }
}

// While she's home, time never changes her load, takes her past it, or takes fuel out of her.
pub spec fn keeps_to_her_load(before: Boat, after: Boat) -> Bool {
  is_away(before)
    or (after.load == before.load
      and (after.fuel == before.fuel or before.fuel < after.fuel <= before.load))
}

// No crate appears or vanishes while she's home, and none is landed except alongside a fish quay.
pub spec fn accounts_for_her_crates(before: Boat, after: Boat) -> Bool {
  is_at_a_crane = after.place is :moored(:market | :pier, _)
  (after.hold.caught == before.hold.caught or is_away(before))
    and (after.hold.landed == before.hold.landed or is_at_a_crane)
    and after.hold.landed >= before.hold.landed
    and after.hold.spoiled >= before.hold.spoiled
}

// Once the ice has gone a crate spoils every 6 minutes, and all that's carried to sea spoils.
pub spec fn spoils_on_time(before: Boat, after: Boat, minute: Minute) -> Bool {
  lost = after.hold.spoiled - before.hold.spoiled
  if is_away(before) { return lost == 0 }
  if is_away(after) { return lost == before.hold.aboard }

  left = before.hold.aboard - (after.hold.landed - before.hold.landed)
  is_due = minute >= before.ice_until and (minute + 1 - before.ice_until) % 6 == 0
  after.ice_until == before.ice_until and lost == if is_due { min(1, left) } else { 0 }
}
