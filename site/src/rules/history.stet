// The plans that each boat had before her orders of this visit, so that they can be taken back.
// They're kept apart from the harbor, which the forecast copies over and over.
import ./boat { Boat }
import ./chart { Berth, Chart }
import ./course { Course }
import ./forecast { harbor_at }
import ./harbor { Harbor, changes_only }
import ./plan { Orders, Refusal, Start }
import ./rulebook { are_different_plans, goes_back_first, has_her_plan_back, is_away, is_shipshape }
import ./tide { Minute }
import ./ways_back { course_back, plan_back }

// For each boat, the plan that she had before each of her orders, with the latest last.
pub type History { plans: List<List<Kept>> }

// A plan that she had, less the steps and the stops that she has made since.
data Kept { plan: Orders?, cut_short: CutShort? = none }

// Go at once has cast her off from a berth, where the plan would have had her finish her work, and
// she has made no stop since. If she goes back, she'll sail the plan again from its bookmark.
data CutShort { berth: Berth, bookmark: Bookmark? }

// How far along which course a plan was. Between two stops, nothing else in a kept plan changes.
data Bookmark { course: Course, progress: Size }

// The plan as it stood at the berth where it was cut short.
fn CutShort.rewind(self, take plan: Orders?) -> Orders? {
  claim if old plan is some(had) and @bookmark is some(mark) {
    identical(result, some(Orders { ..had, course: mark.course, progress: mark.progress }))
  } else {
    identical(result, old plan)
  }

  if edit plan is some(orders) and @bookmark is some(mark) {
    (orders.course, orders.progress) = (mark.course, mark.progress)
  }

  plan
}

pub fn History.new(harbor: Harbor) -> History {
  claim result.plans.size == harbor.boats.size and every plans in result.plans { plans.is_empty() }

  History { plans: List.filled(harbor.boats.size, List<Kept>()) }
}

pub fn History.can_take_back(self, id: Int) -> Bool { not @plans[id].is_empty() }

spec fn keeps_the_others(id: Int, before: History, after: History) -> Bool {
  after.plans.size == before.plans.size
    and every other, plans in before.plans { other == id or identical(after.plans[other], plans) }
}

// Follows an order to her. It doesn't count if it has left her with the plan that she had.
pub fn History.record(edit self, harbor: Harbor, id: Int, take had: Orders?) {
  require 0 <= id < harbor.boats.size and id < @plans.size
  spec her = harbor.boats[id]
  claim keeps_the_others(id, old self, self)
  claim if are_different_plans(old had, her.orders, her, harbor.minute) {
    identical(@plans[id][..], old @plans[id] + [Kept { plan: old had }])
  } else {
    identical(self, old self)
  }

  boat = harbor.boats[id]
  if not come_to_the_same(had, boat.orders, boat, harbor.minute) {
    @plans[id].push(Kept { plan: had })
  }
}

// Whether two plans would have her do just the same from now on.
fn come_to_the_same(one: Orders?, other: Orders?, boat: Boat, minute: Minute) -> Bool {
  (some(first), some(second)) = (one, other) else return one is none and other is none
  first.course.points[first.progress..] == second.course.points[second.progress..]
    and start_in_force(first.start, boat, minute) == start_in_force(second.start, boat, minute)
    and first.later == second.later
}

fn start_in_force(start: Start, boat: Boat, now: Minute) -> Start {
  match start {
    :from(minute) if minute <= now => :when_ready
    :at_once if boat.place == :open_water => :when_ready
    else => start
  }
}

// Gives her back the plan that she had before her last order, behind a return to the berth where it
// was cut short. If it's refused, it changes nothing.
pub fn History.take_back(edit self, edit harbor: Harbor, id: Int) -> Refusal? {
  require 0 <= id < harbor.boats.size and id < @plans.size and @can_take_back(id)
  spec her = old harbor.boats[id]
  spec earlier = old @plans[id]
  spec last = earlier[earlier.size - 1]

  // It never turns back the clock or the score, and changes no other boat's orders.
  claim changes_only(id, old harbor, harbor) and keeps_the_others(id, old self, self)
  claim identical(harbor.boats[id], Boat { ..her, orders: harbor.boats[id].orders })

  claim if last.cut_short is none and is_shipshape(Boat { ..her, orders: last.plan }) {
    result is none and identical(@plans[id][..], earlier[..earlier.size - 1])
  }

  claim if result is none {
    @plans[id].size == earlier.size - 1
      and if last.cut_short is some(visit) {
        harbor.boats[id].orders is some(plan)
          and goes_back_first(
            plan,
            her.position,
            visit.berth,
            visit.rewind(last.plan),
            harbor.chart.value,
          )
      } else {
        has_her_plan_back(last.plan, harbor.boats[id], harbor.chart.value)
      }
  } else {
    identical(harbor, old harbor) and identical(self, old self)
  }

  claim result is none | some(:plan_is_full | :no_way_back)
  claim (result == :plan_is_full)
    == (last.cut_short is not none and last.plan is some(plan) and plan.later.size >= 5)

  edit plans = @plans[id]
  plan = plan_from_here(plans[plans.size - 1], harbor, id) catch refusal { return refusal }
  taken_back = plans.remove(plans.size - 1)
  if taken_back.cut_short is none { pass_on_new_course(edit plans, taken_back.plan, plan) }

  // allow(slow-guard): it looks over six legs at most, once for each press.
  harbor.restore_orders(id, plan)
  none
}

// A kept plan, made to set out from where she is now.
fn plan_from_here(kept: Kept, harbor: Harbor, id: Int) -> Orders? fails Refusal {
  (boat, chart) = (harbor.boats[id], harbor.chart.value)
  if kept.cut_short is some(visit) {
    if kept.plan is some(had) and had.is_full() { fail Refusal.plan_is_full }
    return plan_back(chart, boat.position, visit.berth, visit.rewind(kept.plan))
      else fail Refusal.no_way_back
  }

  had = try kept.plan
  if boat.is_on_course(had) { return had }
  course = course_back(
    chart,
    boat.position,
    had.course,
    had.progress,
    way => would_ground(harbor, id, way, had.start),
  ) else fail Refusal.no_way_back

  Orders { ..had, course, progress: 0 }
}

// Whether she'd ground between the two ends of a way. No other way would spare her the mud at
// those.
fn would_ground(harbor: Harbor, id: Int, way: Course, start: Start) -> Bool {
  var future = copy harbor
  future.order(id, way)
  future.set_start(id, start)
  while not future.is_over() and future.boats[id].position != way.end() {
    if future.is_aground(id) and future.boats[id].position != way.start() { return true }
    future.tick()
  }

  false
}

// If she was given a new course, every plan that had her at the same point of the old one gets it
// too, so that taking back a later leg or a wait doesn't change her course again.
fn pass_on_new_course(edit plans: List<Kept>, had: Orders?, given: Orders?) {
  claim plans.size == old plans.size
  claim if identical(given, had) { identical(plans, old plans) }
  claim if had is some(left) and given is some(new) {
    every index, kept in old plans {
      if identical(kept.plan, had) and not share_a_course(left, new) {
        identical(plans[index].plan, some(Orders { ..left, course: new.course, progress: 0 }))
      }
    }
  }

  (some(left), some(new)) = (had, given) else return
  if share_a_course(left, new) { return }
  for edit kept in plans {
    if edit kept.plan is some(orders) and share_a_course(orders, left) {
      (orders.course, orders.progress) = (new.course, 0)
    }
  }
}

// Whether two plans have got to the same point of the same course.
fn share_a_course(one: Orders, other: Orders) -> Bool {
  one.progress == other.progress and one.course == other.course
}

// `ordered` is the harbor after any order to her, whatever it did to her plan.
pub proof fn an_order_taken_back_at_once_leaves_no_trace(
  history: History,
  harbor: Harbor,
  ordered: Harbor,
  id: Int,
) {
  require 0 <= id < harbor.boats.size and history.plans.size == harbor.boats.size

  spec before = harbor.boats[id]
  spec after = ordered.boats[id]

  require changes_only(id, harbor, ordered)
    and identical(after, Boat { ..before, orders: after.orders })
  require are_different_plans(before.orders, after.orders, after, harbor.minute)

  claim if recorded_and_taken_back(history, ordered, id, before.orders) returns undone {
    identical(undone, some((history, harbor)))
  }
}

// Only claims call this.
fn recorded_and_taken_back(
  take history: History,
  take harbor: Harbor,
  id: Int,
  had: Orders?,
) -> (History, Harbor)? {
  history.record(harbor, id, had)
  if history.take_back(edit harbor, id) is none { (history, harbor) } else { none }
}

// Lets a minute pass in the harbor, and takes what each boat sails in it off her earlier plans.
pub fn History.tick(edit self, edit harbor: Harbor) {
  require not harbor.is_over() and @plans.size == harbor.boats.size
  claim identical(harbor, harbor_at(old harbor, harbor.minute))
    and harbor.minute == old harbor.minute + 1

  // She begins each visit with nothing to take back.
  claim every id, boat in harbor.boats {
    if is_away(boat) { @plans[id].is_empty() }
  }

  before = harbor.boats.map(standing_of)
  harbor.tick()
  for id, edit plans in @plans {
    boat = harbor.boats[id]
    match what_she_did(before[id], boat) {
      :is_at_sea => plans.clear()
      :made_a_stop => {
        for edit kept in plans {
          settle_cut_short(edit kept, boat)
          count_her_stop(edit kept.plan, boat, harbor.chart.value)
        }

        plans = without_spent_orders(plans, boat, harbor.minute)
      }
      :left_her_work(berth) => mark_as_cut_short(edit plans, berth, harbor.chart.value)
      :carried_on => for edit kept in plans { count_her_step(edit kept.plan, boat) }
    }
  }
}

// As much of a boat as it takes to tell what she does in the next minute. A copy of the whole boat
// would have all her courses in it.
data Standing { legs_left: Int, working_at: Berth? }

fn standing_of(boat: Boat) -> Standing {
  working_at = if boat.place is :moored(berth, _) and boat.is_working() {
    some(berth)
  } else {
    none
  }

  Standing { legs_left: boat.legs_left(), working_at }
}

// What a boat did in a minute. She carried on if she took a step, or stayed where she was.
type Deed = is_at_sea | made_a_stop | left_her_work(Berth) | carried_on

fn what_she_did(before: Standing, boat: Boat) -> Deed {
  if not boat.is_home() { return :is_at_sea }
  has_ended_a_leg = boat.legs_left() < before.legs_left
  if has_ended_a_leg { return :made_a_stop }
  has_cast_off = boat.place == :open_water
  if before.working_at is some(berth) and has_cast_off {
    :left_her_work(berth)
  } else {
    :carried_on
  }
}

// She has just cast off with work left. That cuts short each plan that she has had at this berth,
// unless it would have had her go at once too.
fn mark_as_cut_short(edit plans: List<Kept>, berth: Berth, chart: Chart) {
  // The order that brought her here replaced a plan that lies elsewhere. Taking that order back
  // means that she shouldn't have come, so that plan and those before it get no return.
  last_elsewhere = plans.find_last_where(kept => lies_elsewhere(kept.plan, berth, chart))
  first_here = if last_elsewhere is some(index) { index + 1 } else { 0 }
  for edit kept in plans[first_here..] {
    if kept.plan?.start != :at_once {
      bookmark = kept.plan.map(plan => Bookmark { course: plan.course, progress: plan.progress })
      kept.cut_short = CutShort { berth, bookmark }
    }
  }
}

// Whether a plan would go on from somewhere other than this berth.
fn lies_elsewhere(plan: Orders?, berth: Berth, chart: Chart) -> Bool {
  plan is some(orders) and chart.goal_at(orders.course.points[orders.progress]) != :berth(berth)
}

// Once she has made a stop, she's owed no return. If it's at the berth that she left, she has the
// whole of the plan ahead of her again.
fn settle_cut_short(edit kept: Kept, boat: Boat) {
  visit = kept.cut_short.take() else return
  if boat.place is :moored(berth, _) and berth == visit.berth {
    kept.plan = visit.rewind(kept.plan)
  }
}

fn count_her_step(edit plan: Orders?, boat: Boat) {
  edit orders = plan else return
  if orders.course.points.get(orders.progress + 1) == boat.position { orders.progress += 1 }
}

// She has just tied up or anchored. If that was the plan's next stop, it goes on from there.
fn count_her_stop(edit plan: Orders?, boat: Boat, chart: Chart) {
  edit orders = plan else return
  slot = match boat.place {
    :moored(berth, hers) if orders.goal == :berth(berth) => hers
    :open_water if orders.goal == :anchor and orders.course.end() == boat.position => 0
    else => return
  }

  if orders.later.is_empty() { plan = none } else { orders.begin_next_leg(slot, chart) }
}

// An order is spent once the plans from before and after it have come to the same.
fn without_spent_orders(plans: [Kept], boat: Boat, minute: Minute) -> List<Kept> {
  var kept = List<Kept>()
  for index, before in plans {
    after = if index + 1 < plans.size { plans[index + 1].plan } else { boat.orders }
    if not come_to_the_same(before.plan, after, boat, minute) { kept.push(before) }
  }

  kept
}
