// The whole harbor: the clock, the boats, and the rafts that they tie up in.
import ./boat { Boat, Room, Timetable }
import ./chart { Berth, Chart, Slot }
import ./course { Course }
import ./fleet { Drums, Vessel }
import ./hold { Crates }
import ./plan { Leg, Orders, Start }
import ./rulebook {
  has_her_next_leg, is_as_if_by_hand, accounts_for_her_crates, boats_arrive, comes_home_on_time,
  differ_only_in_starts, free_boats_leave, has_a_sound_plan, have_their_own_slots, inner_boats_wait,
  is_shipshape, is_shut_in, is_taken, is_worked_on_time, jumps_no_crest, keeps_to_her_load,
  moves_only_as_ordered, obeys_the_water, rafts_have_no_gaps, room_among, sails_if_afloat, shuts_in,
  spoils_on_time, starts_afresh, stays_put,
}
import ./tide { Minute, watch_minutes }

part proofs/plan

pub const crates_per_dump: Crates = 4

// A boat's id is her place in `boats`. The chart is shared, so a copy of a harbor costs little.
pub type Harbor {
  pub readonly chart: Frozen<Chart>,
  pub readonly minute: Minute,
  pub readonly boats: List<Boat>,
}
  claim every boat in @boats { is_shipshape(boat) }
  claim every boat in @boats { has_a_sound_plan(boat, @chart.value) }
  claim every boat in @boats { 0 <= boat.mud_minutes <= @minute }
  // This bound only serves to show that no count of crates can overflow.
  claim every boat in @boats { boat.hold.caught <= 100 * (@minute + 1) }
  claim have_their_own_slots(@boats)
  claim rafts_have_no_gaps(@boats)
  // A boat that's tied up lies in her slot, so it's the bottom there that she grounds on.
  claim every boat in @boats {
    if boat.place is :moored(berth, slot) { boat.position == @chart.quay(berth).slot_point(slot) }
  }

// Whether the two are in one raft, with `outer` further from the wall.
pub fn lies_outside(outer: Boat, inner: Boat) -> Bool {
  claim result == shuts_in(outer, inner)

  :moored(outer_berth, outer_slot) = outer.place else return false
  :moored(inner_berth, inner_slot) = inner.place else return false
  outer_berth == inner_berth and outer_slot > inner_slot
}

pub fn Harbor.new(take chart: Chart, fleet: [(Vessel, Timetable)]) -> Harbor {
  claim result.minute == 0 and result.boats.size == fleet.size
  claim every id, boat in result.boats {
    (boat.vessel, boat.timetable) == fleet[id] and starts_afresh(boat)
  }

  var boats = List<Boat>()
  for (vessel, timetable) in fleet {
    var boat = Boat(vessel, timetable)
    if timetable.first_due == 0 { boat.come_home(0) }
    boats.push(boat)
  }

  Harbor { chart: Frozen.of(chart), minute: 0, boats }
}

pub fn Harbor.is_over(self) -> Bool { @minute == watch_minutes }
pub fn Harbor.level(self) -> Int { @chart.tide.level(@minute) }
pub fn Harbor.is_aground(self, id: Int) -> Bool { @boats[id].is_aground(@chart.value, @minute) }

pub fn Harbor.ids_at_home(self) -> List<Int> {
  List.filled_by(@boats.size, id => Int(id)).filter(id => @boats[id].is_home())
}

pub fn Harbor.is_trapped(self, id: Int) -> Bool {
  require 0 <= id < @boats.size
  claim result == is_shut_in(@boats[id], @boats)

  @boats.any(other => lies_outside(other, @boats[id]))
}

// A newcomer ties up outside everyone who's there already. This is none if the raft is full.
pub fn Harbor.free_slot(self, berth: Berth) -> Slot? {
  claim (result is none) == is_taken(berth, 2, @boats)
  claim if result is some(slot) {
    every other: Slot { is_taken(berth, other, @boats) == (other < slot) }
  }

  var next = 0
  for boat in @boats { next = max(next, width_of_raft(boat, berth)) }

  Slot.of(next)
}

// Whether she has come to a berth and found its raft full.
pub fn Harbor.is_standing_off(self, id: Int) -> Bool {
  orders = @boats[id].orders else return false
  :berth(berth) = orders.goal else return false
  orders.progress == orders.course.minutes() and @free_slot(berth) is none
}

// How many slots of this berth there are from the wall to the boat's outer side.
fn width_of_raft(boat: Boat, berth: Berth) -> Int {
  if boat.place is :moored(her_berth, slot) and her_berth == berth { slot + 1 } else { 0 }
}

// Lets one minute pass. Nothing else moves a boat.
pub fn Harbor.tick(edit self) {
  require not @is_over()
  spec before = old @boats
  claim never panics
  claim terminates
  claim @minute == old @minute + 1 and @boats.size == before.size and identical(@chart, old @chart)
  claim every id in 0..before.size {
    obeys_the_water(before[id], @boats[id], @chart.value, old @minute)
      and sails_if_afloat(before[id], @boats[id], @chart.value, old @minute)
  }

  claim every id in 0..before.size {
    jumps_no_crest(before[id], @boats[id], @chart.value, @minute)
  }

  claim every id in 0..before.size { moves_only_as_ordered(before[id], @boats[id], old @minute) }
  claim every id, boat in before {
    @boats[id].vessel == boat.vessel and @boats[id].timetable == boat.timetable
  }

  claim every id in 0..before.size {
    accounts_for_her_crates(before[id], @boats[id])
      and is_worked_on_time(before[id], @boats[id], old @minute)
      and spoils_on_time(before[id], @boats[id], old @minute)
      and comes_home_on_time(before[id], @boats[id], old @minute)
  }

  claim every id in 0..before.size { keeps_to_her_load(before[id], @boats[id]) }
  claim boats_take_turns(before, @boats, @chart.value, old @minute)
  claim boats_arrive(before, @boats, @chart.value, old @minute)
  claim inner_boats_wait(before, @boats)
  claim free_boats_leave(before, @boats, @chart.value, old @minute)

  minute = @minute
  @minute += 1
  for id in 0..@boats.size {
    // Each boat has one turn, so one that has cast off can't tie up again in the same minute.
    invariant every later in id..before.size { identical(@boats[later], before[later]) }
    invariant every done in 0..id {
      if before[done].place is :moored(_, _) {
        stays_put(before[done], @boats[done]) or @boats[done].place == :open_water
      }
    }

    invariant every done in 0..id {
      took_turn(
        before[done],
        @boats[done],
        @chart.value,
        minute,
        room_among(@boats[..done] + before[done..], before[done]),
      )
    }

    @take_turn(id, minute)
  }
}

// This stands apart so that the proof that a minute returns can take one boat at a time.
fn Harbor.take_turn(edit self, id: Int, minute: Minute) {
  require 0 <= id < @boats.size and @minute == minute + 1
  require @boats[id].mud_minutes <= minute and @boats[id].hold.caught <= 100 * (minute + 1)
  claim never panics
  claim terminates

  room = @room_for(id)
  @boats[id].pass_minute(@chart.value, minute, room)
}

// Each boat finds those above her in the list as they end the minute, and the rest as they began
// it.
pub spec fn boats_take_turns(before: [Boat], after: [Boat], chart: Chart, minute: Minute) -> Bool {
  after.size == before.size and every id in 0..before.size {
    took_turn(
      before[id],
      after[id],
      chart,
      minute,
      room_among(after[..id] + before[id..], before[id]),
    )
  }
}

pub spec fn took_turn(before: Boat, after: Boat, chart: Chart, minute: Minute, room: Room) -> Bool {
  opaque
  identical(after_turn(before, chart, minute, room), some(after))
}

// Only claims call this. It's none for a boat that no harbor could hold.
fn after_turn(take boat: Boat, chart: Chart, minute: Minute, room: Room) -> Boat? {
  claim never panics

  if minute == watch_minutes or boat.mud_minutes > minute { return none }
  if boat.hold.caught > 100 * (minute + 1) or (not boat.is_home() and boat.hold.aboard > 0) {
    return none
  }

  boat.pass_minute(chart, minute, room)
  boat
}

fn Harbor.room_for(self, id: Int) -> Room {
  require 0 <= id < @boats.size
  claim result == room_among(@boats, @boats[id])

  free_slot = if @boats[id].orders?.goal is some(:berth(berth)) { @free_slot(berth) } else { none }
  Room { is_trapped: @is_trapped(id), free_slot }
}

// Her room depends only on where the boats lie and where she's bound.
pub proof fn only_places_make_room(boats: [Boat], others: [Boat], boat: Boat, twin: Boat) {
  require boats.size == others.size
    and every id in 0..boats.size { boats[id].place == others[id].place }
  require boat.place == twin.place and boat.orders?.goal == twin.orders?.goal
  claim room_among(boats, boat) == room_among(others, twin)
}

// The harbor as it really will be after so many minutes, if nobody gives another order.
pub spec fn later(harbor: Harbor, minutes: Int) -> Harbor {
  if minutes <= 0 { harbor } else { ticked(later(harbor, minutes - 1)) }
}

// Only claims call this. If the forecast did too, a slip here would change both.
pub fn ticked(take harbor: Harbor) -> Harbor {
  claim never panics

  if not harbor.is_over() { harbor.tick() }
  harbor
}

// A command is about one boat, and leaves the chart, the clock and every other boat alone.
pub spec fn changes_only(id: Int, before: Harbor, after: Harbor) -> Bool {
  identical(after.chart, before.chart)
    and after.minute == before.minute
    and after.boats.size == before.boats.size
    and every other, boat in before.boats { other == id or identical(after.boats[other], boat) }
}

// Replaces her whole plan. A trapped boat takes orders too, and follows them once she's free.
pub fn Harbor.order(edit self, id: Int, take course: Course) {
  require 0 <= id < @boats.size
  require @boats[id].is_home() and course.start() == @boats[id].position
  spec goal = (old @chart).goal_at((old course).end())
  spec given = Orders { course: old course, goal, start: :when_ready, progress: 0, later: [] }
  claim changes_only(id, old self, self)
  claim identical(@boats[id], Boat { ..old @boats[id], orders: given })

  @boats[id].orders = Orders { goal: @chart.goal_at(course.end()), course }
}

// Adds a leg to the end of her plan.
pub fn Harbor.add_leg(edit self, id: Int, take leg: Leg) {
  require 0 <= id < @boats.size
  require @boats[id].orders is some(plan)
    and plan.refusal(@chart.value) is none
    and leg.can_follow(plan.last_course(), @chart.value)
  spec before = old @boats[id]
  claim changes_only(id, old self, self)
  claim identical(@boats[id], Boat { ..before, orders: @boats[id].orders })
  claim before.orders is some(was)
    and @boats[id].orders is some(now)
    and identical(now, Orders { ..was, later: now.later })
    and identical(now.later[..], was.later + [old leg])

  if edit @boats[id].orders is some(orders) { orders.later.push(leg) }
}

// Cuts her plan down to its first so many legs. Keeping none cancels her orders.
pub fn Harbor.keep_legs(edit self, id: Int, count: Int) {
  require 0 <= id < @boats.size and 0 <= count <= @boats[id].legs_left()
  spec before = old @boats[id]
  claim changes_only(id, old self, self)
  claim identical(@boats[id], Boat { ..before, orders: @boats[id].orders })
  claim @boats[id].legs_left() == count
  claim if before.orders is some(was) and @boats[id].orders is some(now) {
    identical(now, Orders { ..was, later: now.later })
      and identical(now.later[..], was.later[..count - 1])
  }

  if count == 0 { @boats[id].orders = none }
  if edit @boats[id].orders is some(orders) { orders.later.truncate(count - 1) }
}

// Times one leg. Her present leg is leg 0, and timing that does nothing if she has no orders.
pub fn Harbor.set_start(edit self, id: Int, start: Start, leg: Int = 0) {
  require 0 <= id < @boats.size and (leg == 0 or 0 < leg < @boats[id].legs_left())
  spec before = old @boats[id]
  spec retimed = before.orders.map(orders => Orders { ..orders, start })
  claim changes_only(id, old self, self) and differ_only_in_starts(before, @boats[id])
  claim if leg == 0 { identical(@boats[id], Boat { ..before, orders: retimed }) }
  claim if before.orders is some(was) {
    @boats[id].orders is some(now)
      and now.start == (if leg == 0 { start } else { was.start })
      and every index, onward in was.later {
        now.later[index].start == if index + 1 == leg { start } else { onward.start }
      }
  }

  if edit @boats[id].orders is some(orders) {
    if leg == 0 { orders.start = start } else { orders.later[leg - 1].start = start }
  }
}

// Gives her a whole plan that she had before, or none if she had none.
pub fn Harbor.restore_orders(edit self, id: Int, take plan: Orders?) {
  require 0 <= id < @boats.size
  require if plan is some(orders) {
    @boats[id].is_on_course(orders) and orders.holds_together(@chart.value)
  }

  claim changes_only(id, old self, self)
  claim identical(@boats[id], Boat { ..old @boats[id], orders: old plan })

  @boats[id].orders = plan
}

// Fuel is never pumped out, so she may have more aboard than this.
pub fn Harbor.set_load(edit self, id: Int, load: Drums) {
  require 0 <= id < @boats.size and @boats[id].is_home()
  claim changes_only(id, old self, self)
  claim identical(@boats[id], Boat { ..old @boats[id], load })

  @boats[id].load = load
}

// Lightens her by throwing good fish away, which counts as spoiled.
pub fn Harbor.dump_crates(edit self, id: Int) {
  require 0 <= id < @boats.size
  spec before = old @boats[id]
  claim changes_only(id, old self, self)
  claim identical(@boats[id], Boat { ..before, hold: @boats[id].hold })
  claim @boats[id].hold.aboard == max(before.hold.aboard - 4, 0)
  claim @boats[id].hold.caught == before.hold.caught
    and @boats[id].hold.landed == before.hold.landed

  @boats[id].hold.spoil(crates_per_dump)
}
