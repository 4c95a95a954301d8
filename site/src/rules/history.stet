// The plans that each boat had before her orders of this visit, so that they can be taken back.
// They're kept apart from the harbor, which the forecast copies over and over.
import ./boat { Boat }
import ./chart { Chart }
import ./harbor { Harbor, changes_only }
import ./pilot
import ./plan { Orders, Start }
import ./tide { Minute }

// For each boat, the plan that she had before each of her orders, with the latest last.
pub type History { plans: List<List<Orders?>> }

pub fn History.new(harbor: Harbor) -> History {
  History { plans: List.filled(harbor.boats.size, List<Orders?>()) }
}

pub fn History.can_take_back(self, id: Int) -> Bool { not @plans[id].is_empty() }

// Follows an order to her. It doesn't count if it has left her with the plan that she had.
pub fn History.record(edit self, harbor: Harbor, id: Int, take had: Orders?) {
  boat = harbor.boats[id]
  if not come_to_the_same(had, boat.orders, boat, harbor.minute) { @plans[id].push(had) }
}

// Whether two plans would have her do just the same from now on.
fn come_to_the_same(one: Orders?, other: Orders?, boat: Boat, minute: Minute) -> Bool {
  (some(first), some(second)) = (one, other) else return one is none and other is none
  first.course.points[first.progress..] == second.course.points[second.progress..]
    and start_in_force(first.start, boat, minute) == start_in_force(second.start, boat, minute)
    and first.later == second.later
}

fn start_in_force(start: Start, boat: Boat, now: Minute) -> Start {
  match start {
    :from(minute) if minute <= now => :when_ready
    :at_once if boat.place == :open_water => :when_ready
    else => start
  }
}

// Gives her back the plan that she had before her last order. Returns false, and changes nothing,
// if she has left its course and the pilot can't find a way back.
pub fn History.take_back(edit self, edit harbor: Harbor, id: Int) -> Bool {
  require 0 <= id < harbor.boats.size and id < @plans.size and @can_take_back(id)

  edit plans = @plans[id]
  if plans[plans.size - 1] is some(had) and not harbor.boats[id].is_on_course(had) {
    left = copy had
    course = pilot.course_back(
      harbor.chart.value,
      harbor.boats[id].position,
      left.course,
      left.progress,
    ) else return false

    // Taking back a later leg or a wait next mustn't change her course again.
    for edit plan in plans {
      if edit plan is some(orders)
          and orders.progress == left.progress
          and orders.course == left.course {
        (orders.course, orders.progress) = (course, 0)
      }
    }
  }

  // allow(slow-guard): it looks over six legs at most, once for each press.
  harbor.restore_orders(id, plans.remove(plans.size - 1))
  true
}

// Lets a minute pass in the harbor, and takes what each boat sails in it off her earlier plans.
pub fn History.tick(edit self, edit harbor: Harbor) {
  require not harbor.is_over()

  legs_before = harbor.boats.map(boat => boat.legs_left())
  harbor.tick()
  for id, edit plans in @plans {
    boat = harbor.boats[id]
    if not boat.is_home() {
      plans.clear()
    } else if boat.legs_left() < legs_before[id] {
      for edit plan in plans { count_her_stop(edit plan, boat, harbor.chart.value) }
      plans = without_spent_orders(plans, boat, harbor.minute)
    } else {
      for edit plan in plans { count_her_step(edit plan, boat) }
    }
  }
}

fn count_her_step(edit plan: Orders?, boat: Boat) {
  edit orders = plan else return
  if orders.course.points.get(orders.progress + 1) == boat.position { orders.progress += 1 }
}

// She has just tied up or anchored. If that was the plan's next stop, it goes on from there.
fn count_her_stop(edit plan: Orders?, boat: Boat, chart: Chart) {
  edit orders = plan else return
  slot = match boat.place {
    :moored(berth, hers) if orders.goal == :berth(berth) => hers
    :open_water if orders.goal == :anchor and orders.course.end() == boat.position => 0
    else => return
  }

  if orders.later.is_empty() { plan = none } else { orders.begin_next_leg(slot, chart) }
}

// An order is spent once the plans from before and after it have come to the same.
fn without_spent_orders(plans: [Orders?], boat: Boat, minute: Minute) -> List<Orders?> {
  var kept = List<Orders?>()
  for index, before in plans {
    after = if index + 1 < plans.size { plans[index + 1] } else { boat.orders }
    if not come_to_the_same(before, after, boat, minute) { kept.push(before) }
  }

  kept
}
