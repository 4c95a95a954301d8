// The plans that each boat had before her orders of this visit, so that they can be taken back.
// They're kept apart from the harbor, which the forecast copies over and over.
import ./boat { Boat }
import ./chart { Chart }
import ./course { Course }
import ./forecast { harbor_at }
import ./harbor { Harbor, changes_only }
import ./pilot
import ./plan { Orders, Start }
import ./rulebook { are_different_plans, has_her_plan_back, is_away, is_shipshape }
import ./tide { Minute }

// For each boat, the plan that she had before each of her orders, with the latest last.
pub type History { plans: List<List<Orders?>> }

pub fn History.new(harbor: Harbor) -> History {
  claim result.plans.size == harbor.boats.size and every plans in result.plans { plans.is_empty() }

  History { plans: List.filled(harbor.boats.size, List<Orders?>()) }
}

pub fn History.can_take_back(self, id: Int) -> Bool { not @plans[id].is_empty() }

spec fn keeps_the_others(id: Int, before: History, after: History) -> Bool {
  after.plans.size == before.plans.size
    and every other, plans in before.plans { other == id or identical(after.plans[other], plans) }
}

// Follows an order to her. It doesn't count if it has left her with the plan that she had.
pub fn History.record(edit self, harbor: Harbor, id: Int, take had: Orders?) {
  require 0 <= id < harbor.boats.size and id < @plans.size
  spec her = harbor.boats[id]
  claim keeps_the_others(id, old self, self)
  claim if are_different_plans(old had, her.orders, her, harbor.minute) {
    identical(@plans[id][..], old @plans[id] + [old had])
  } else {
    identical(self, old self)
  }

  boat = harbor.boats[id]
  if not come_to_the_same(had, boat.orders, boat, harbor.minute) { @plans[id].push(had) }
}

// Whether two plans would have her do just the same from now on.
fn come_to_the_same(one: Orders?, other: Orders?, boat: Boat, minute: Minute) -> Bool {
  (some(first), some(second)) = (one, other) else return one is none and other is none
  first.course.points[first.progress..] == second.course.points[second.progress..]
    and start_in_force(first.start, boat, minute) == start_in_force(second.start, boat, minute)
    and first.later == second.later
}

fn start_in_force(start: Start, boat: Boat, now: Minute) -> Start {
  match start {
    :from(minute) if minute <= now => :when_ready
    :at_once if boat.place == :open_water => :when_ready
    else => start
  }
}

// Gives her back the plan that she had before her last order. Returns false, and changes nothing,
// if she has left its course and the pilot can't find a way back.
pub fn History.take_back(edit self, edit harbor: Harbor, id: Int) -> Bool {
  require 0 <= id < harbor.boats.size and id < @plans.size and @can_take_back(id)
  spec her = old harbor.boats[id]
  spec earlier = old @plans[id]
  spec last = earlier[earlier.size - 1]

  // It never turns back the clock or the score, and changes no other boat's orders.
  claim changes_only(id, old harbor, harbor) and keeps_the_others(id, old self, self)
  claim identical(harbor.boats[id], Boat { ..her, orders: harbor.boats[id].orders })

  claim if is_shipshape(Boat { ..her, orders: last }) {
    result and identical(@plans[id][..], earlier[..earlier.size - 1])
  }

  claim if result {
    has_her_plan_back(last, harbor.boats[id], harbor.chart.value)
      and @plans[id].size == earlier.size - 1
  } else {
    identical(harbor, old harbor) and identical(self, old self)
  }

  edit plans = @plans[id]
  if plans[plans.size - 1] is some(had) and not harbor.boats[id].is_on_course(had) {
    left = copy had
    course = pilot.course_back(
      harbor.chart.value,
      harbor.boats[id].position,
      left.course,
      left.progress,
      way => would_ground(harbor, id, way, left.start),
    ) else return false

    replace_course(edit plans, left, course)
  }

  // allow(slow-guard): it looks over six legs at most, once for each press.
  harbor.restore_orders(id, plans.remove(plans.size - 1))
  true
}

// Whether she'd ground between the two ends of a way. No other way would spare her the mud at
// those.
fn would_ground(harbor: Harbor, id: Int, way: Course, start: Start) -> Bool {
  var future = copy harbor
  future.order(id, way)
  future.set_start(id, start)
  while not future.is_over() and future.boats[id].position != way.end() {
    if future.is_aground(id) and future.boats[id].position != way.start() { return true }
    future.tick()
  }

  false
}

// Every plan that had her at this point of this course gets the new one, so that taking back a
// later leg or a wait doesn't change her course again.
fn replace_course(edit plans: List<Orders?>, left: Orders, course: Course) {
  claim plans.size == old plans.size
  claim every index, plan in old plans {
    if identical(plan, some(left)) {
      identical(plans[index], some(Orders { ..left, course, progress: 0 }))
    }
  }

  for edit plan in plans {
    if edit plan is some(orders)
        and orders.progress == left.progress
        and orders.course == left.course {
      (orders.course, orders.progress) = (course, 0)
    }
  }
}

// `ordered` is the harbor after any order to her, whatever it did to her plan.
pub proof fn an_order_taken_back_at_once_leaves_no_trace(
  history: History,
  harbor: Harbor,
  ordered: Harbor,
  id: Int,
) {
  require 0 <= id < harbor.boats.size and history.plans.size == harbor.boats.size

  spec before = harbor.boats[id]
  spec after = ordered.boats[id]

  require changes_only(id, harbor, ordered)
    and identical(after, Boat { ..before, orders: after.orders })
  require are_different_plans(before.orders, after.orders, after, harbor.minute)

  claim if recorded_and_taken_back(history, ordered, id, before.orders) returns undone {
    identical(undone, some((history, harbor)))
  }
}

// Only claims call this.
fn recorded_and_taken_back(
  take history: History,
  take harbor: Harbor,
  id: Int,
  had: Orders?,
) -> (History, Harbor)? {
  history.record(harbor, id, had)
  if history.take_back(edit harbor, id) { (history, harbor) } else { none }
}

// Lets a minute pass in the harbor, and takes what each boat sails in it off her earlier plans.
pub fn History.tick(edit self, edit harbor: Harbor) {
  require not harbor.is_over() and @plans.size == harbor.boats.size
  claim identical(harbor, harbor_at(old harbor, harbor.minute))
    and harbor.minute == old harbor.minute + 1

  // She begins each visit with nothing to take back.
  claim every id, boat in harbor.boats {
    if is_away(boat) { @plans[id].is_empty() }
  }

  legs_before = harbor.boats.map(boat => boat.legs_left())
  harbor.tick()
  for id, edit plans in @plans {
    boat = harbor.boats[id]
    if not boat.is_home() {
      plans.clear()
    } else if boat.legs_left() < legs_before[id] {
      for edit plan in plans { count_her_stop(edit plan, boat, harbor.chart.value) }
      plans = without_spent_orders(plans, boat, harbor.minute)
    } else {
      for edit plan in plans { count_her_step(edit plan, boat) }
    }
  }
}

fn count_her_step(edit plan: Orders?, boat: Boat) {
  edit orders = plan else return
  if orders.course.points.get(orders.progress + 1) == boat.position { orders.progress += 1 }
}

// She has just tied up or anchored. If that was the plan's next stop, it goes on from there.
fn count_her_stop(edit plan: Orders?, boat: Boat, chart: Chart) {
  edit orders = plan else return
  slot = match boat.place {
    :moored(berth, hers) if orders.goal == :berth(berth) => hers
    :open_water if orders.goal == :anchor and orders.course.end() == boat.position => 0
    else => return
  }

  if orders.later.is_empty() { plan = none } else { orders.begin_next_leg(slot, chart) }
}

// An order is spent once the plans from before and after it have come to the same.
fn without_spent_orders(plans: [Orders?], boat: Boat, minute: Minute) -> List<Orders?> {
  var kept = List<Orders?>()
  for index, before in plans {
    after = if index + 1 < plans.size { plans[index + 1] } else { boat.orders }
    if not come_to_the_same(before, after, boat, minute) { kept.push(before) }
  }

  kept
}
