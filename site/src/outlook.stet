// Puts a boat's forecast into words.
import ./rules/fleet { Vessel, full_tanks }
import ./rules/forecast { Fix, HeldIn }
import ./rules/point { Point }
import ./rules/tide { Minute }
import ./words

// `drying` is a grounding that only comes if she's left lying idle.
pub type Kind =
  | departure
  | arrival
  | finished
  | grounding
  | drying
  | no_room
  | trapped
  | holding
  | spoilage

// `brief` is for a tag on the chart, at `position`.
pub data Prospect { minute: Minute, position: Point, kind: Kind, brief: Text, rest: Text }

pub fn Prospect.text(self) -> Text { @brief + @rest }
pub fn Prospect.is_trouble(self) -> Bool { @kind is not :departure | :arrival | :finished }

// Whether she's aground at this fix, and at none in the half hour before it.
spec fn grounds_afresh(fixes: [Fix], index: Int) -> Bool {
  fixes[index].is_aground
    and every earlier in max(index - 30, 0)..index { not fixes[earlier].is_aground }
}

spec fn warns_of_mud(told: [Prospect], fix: Fix) -> Bool {
  any prospect in told {
    prospect.kind is :grounding | :drying
      and prospect.minute == fix.minute
      and prospect.position == fix.position
  }
}

// Whether she's shut in when she has been told to go, or has nothing to stay for.
spec fn is_kept_from_leaving(fix: Fix) -> Bool {
  fix.is_trapped and (fix.is_due_to_move or not fix.is_working)
}

spec fn tells_each_trapping(told: [Prospect], fixes: [Fix]) -> Bool {
  every index, fix in fixes {
    if is_kept_from_leaving(fix) and (index == 0 or not is_kept_from_leaving(fixes[index - 1])) {
      any prospect in told { prospect.kind == :trapped and prospect.minute == fix.minute }
    }
  }
}

// The last fix starts a minute that's beyond the preview.
spec fn tells_each_holding(told: [Prospect], fixes: [Fix]) -> Bool {
  every index in 0..fixes.size - 1 {
    every neighbor in fixes[index].holds_in {
      if index == 0 or not fixes[index - 1].is_holding_in(neighbor.vessel) {
        any prospect in told {
          prospect.kind == :holding and prospect.minute == fixes[index].minute
        }
      }
    }
  }
}

// What will happen along a track, in order.
pub fn prospects(fixes: [Fix]) -> List<Prospect> {
  // A grounding never goes untold. The last fix starts a minute that's beyond the preview.
  claim every index in 0..fixes.size - 1 {
    if grounds_afresh(fixes, index) { warns_of_mud(result, fixes[index]) }
  }

  claim tells_each_trapping(result, fixes)
  claim tells_each_holding(result, fixes)

  var found = spells_aground(fixes).map(spell => grounding(fixes, spell))
  for index in 1..fixes.size {
    if change(fixes[index - 1], fixes[index]) is some(prospect) { found.push(prospect) }
    if work_done(fixes[index - 1], fixes[index]) is some(prospect) { found.push(prospect) }
  }

  found += trappings(fixes)
  found += holdings(fixes)
  if spoilage(fixes) is some(prospect) { found.push(prospect) }
  found.sorted_by(prospect => prospect.minute)
}

fn at_fix(fix: Fix, kind: Kind, brief: Str, rest: Str = "") -> Prospect {
  Prospect { minute: fix.minute, position: fix.position, kind, brief, rest }
}

fn change(before: Fix, fix: Fix) -> Prospect? {
  if fix.is_standing_off and not before.is_standing_off {
    return at_fix(fix, :no_room, "No room", rest: " until a boat casts off")
  }

  match (before.place, fix.place) {
    (:moored(_, _), :open_water) => at_fix(fix, :departure, "Casts off")
    (:open_water, :at_sea(_)) => at_fix(fix, :arrival, "Puts to sea")
    (:open_water, :moored(berth, slot)) => {
      outside = if slot > 0 { ", outside {slot.with_noun("boat", "boats")}" } else { "" }
      at_fix(fix, :arrival, "Ties up", rest: " at {berth.title}{outside}")
    }
    (:open_water, :open_water) if fix.legs_left < before.legs_left => {
      at_fix(fix, :arrival, "Anchors")
    }
    else => none
  }
}

// A load of one drum may come aboard in the minute that she ties up.
fn work_done(before: Fix, fix: Fix) -> Prospect? {
  :moored(berth, _) = fix.place else return none
  if fix.is_working or not (before.is_working or fix.fuel > before.fuel) { return none }
  if not berth.sells_fuel { return at_fix(fix, :finished, "Hold empty") }
  if fix.fuel == full_tanks { return at_fix(fix, :finished, "Tanks full") }
  at_fix(fix, :finished, "Fueled: {fix.fuel.with_noun("drum", "drums")}")
}

// A boat may bump across a bank many times on the flood, so groundings that come close together are
// added up as one spell. `first` and `last` are indexes of her fixes.
data Spell { first: Int, last: Int, minutes: Int }

const longest_break_in_a_spell = 29

// Each berth, each passage, and where she ends up have their own spells.
fn stage(fix: Fix) -> (Int, Bool) { (fix.legs_left, fix.place == :open_water) }

fn spells_aground(fixes: [Fix]) -> List<Spell> {
  claim every spell in result { 0 <= spell.first < fixes.size }
  claim result.is_empty() == every index in 0..fixes.size - 1 { not fixes[index].is_aground }
  claim every index in 0..fixes.size - 1 {
    if grounds_afresh(fixes, index) {
      any spell in result { spell.first == index }
    }
  }

  var spells = List<Spell>()
  for index in 0..fixes.size - 1 {
    invariant every spell in spells {
      0 <= spell.first <= spell.last < index and fixes[spell.last].is_aground
    }

    if not fixes[index].is_aground { continue }
    if spells.last() is some(spell)
        and index - spell.last - 1 <= longest_break_in_a_spell
        and stage(fixes[spell.last]) == stage(fixes[index]) {
      spells[spells.size - 1] = Spell { ..spell, last: index, minutes: spell.minutes + 1 }
    } else {
      spells.push(Spell { first: index, last: index, minutes: 1 })
    }
  }

  spells
}

fn grounding(fixes: [Fix], spell: Spell) -> Prospect {
  is_cut_short = spell.last == fixes.size - 2 and fixes[fixes.size - 1].is_aground
  span = words.span(spell.minutes) + if is_cut_short { " or more" } else { "" }
  fix = fixes[spell.first]
  if fix.has_orders() or fix.is_working {
    at_fix(fix, :grounding, "Aground for {span}")
  } else {
    at_fix(fix, :drying, "Aground if she stays", rest: ", for {span}")
  }
}

// Being trapped doesn't matter while she's staying for the crane or the pump.
fn trappings(fixes: [Fix]) -> List<Prospect> {
  claim tells_each_trapping(result, fixes)

  var found = List<Prospect>(), was_kept_waiting = false
  for fix in fixes {
    is_kept_waiting = fix.is_trapped and (fix.is_due_to_move or not fix.is_working)
    if is_kept_waiting and not was_kept_waiting {
      found.push(at_fix(fix, :trapped, "Trapped", rest: " until the boats outside cast off"))
    }

    was_kept_waiting = is_kept_waiting
  }

  found
}

fn holdings(fixes: [Fix]) -> List<Prospect> {
  claim tells_each_holding(result, fixes)

  var found = List<Prospect>()
  for index in 0..fixes.size - 1 {
    for neighbor in fixes[index].holds_in {
      if index == 0 or not fixes[index - 1].is_holding_in(neighbor.vessel) {
        found.push(holding(fixes[index..], neighbor.vessel))
      }
    }
  }

  found
}

// The stretch that begins at the first of these fixes.
fn holding(fixes: [Fix], vessel: Vessel) -> Prospect {
  freed = fixes.find_where(fix => not fix.is_holding_in(vessel))
  minutes = freed else fixes.size - 1
  span = words.span(minutes) + if freed is none { " or more" } else { "" }
  mud = fixes[..minutes].count(fix => fix.holds_in.has(HeldIn { vessel, is_aground: true }))
  rest = if mud > 0 { ", {words.span(mud)} of it on the mud" } else { "" }
  at_fix(fixes[0], :holding, "Holds {vessel.title} in for {span}", rest: rest)
}

fn spoilage(fixes: [Fix]) -> Prospect? {
  first = try fixes.first_where(fix => fix.spoiled > fixes[0].spoiled)
  lost = fixes[fixes.size - 1].spoiled - fixes[0].spoiled
  at_fix(first, :spoilage, "Fish spoils", rest: ": {lost.with_noun("crate", "crates")} in all")
}
