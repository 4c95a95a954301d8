// What a boat is doing, in a few words.
import ./rules/boat { Boat }
import ./rules/chart { Goal }
import ./rules/harbor { Harbor, lies_outside }
import ./rules/plan { Start }
import ./rules/rulebook { is_shut_in, touches_bottom, wants_to_go }
import ./rules/tide { watch_minutes }
import ./words

// `calling` is a skipper who wants orders, and `trouble` is one who's stuck.
pub type Tone = away | busy | calling | trouble

// `brief` is short enough for a tag on the chart.
pub data Status { tone: Tone, brief: Text, rest: Text = "" }

pub fn Status.text(self) -> Text { @brief + @rest }

pub fn status_of(harbor: Harbor, id: Int) -> Status {
  // A boat that the mud or the raft has stopped never looks as if all were well.
  spec her = harbor.boats[id]
  claim if touches_bottom(her, harbor.chart.value, harbor.minute) { result.tone == :trouble }
  claim if is_shut_in(her, harbor.boats) and wants_to_go(her, harbor.minute) {
    result.tone == :trouble
  }

  boat = harbor.boats[id]
  if boat.place is :at_sea(due) {
    rest = if due < watch_minutes { ", due {words.clock(due)}" } else { "" }
    return Status { tone: :away, brief: "At sea", rest }
  }

  at_berth = if boat.place is :moored(berth, _) { " at {berth.title}" } else { "" }
  if harbor.is_aground(id) {
    return Status { tone: :trouble, brief: "Aground", rest: at_berth }
  }

  is_due_but_trapped = harbor.is_trapped(id) and boat.is_due_to_move(harbor.minute)
  if boat.place is :moored(berth, _) and boat.is_working() and not is_due_but_trapped {
    return Status {
      tone: :busy,
      brief: if berth.sells_fuel { "Refueling" } else { "Unloading" },
      rest: at_berth,
    }
  }

  if harbor.is_trapped(id) {
    return Status { tone: :trouble, brief: "Trapped", rest: " by {outer_neighbors(harbor, id)}" }
  }

  if boat.needs_orders() { return Status { tone: :calling, brief: need(boat) } }
  Status { tone: :busy, brief: errand(harbor, id) }
}

pub fn outer_neighbors(harbor: Harbor, id: Int) -> Text {
  outside = harbor.boats.filter(other => lies_outside(other, harbor.boats[id]))
  outside.map(other => other.vessel.title).join(" and ")
}

fn need(boat: Boat) -> Str {
  if boat.hold.aboard > 0 { return "Needs a berth" }
  if boat.needs_fuel() { "Needs fuel" } else { "Ready for sea" }
}

fn errand(harbor: Harbor, id: Int) -> Text {
  orders = harbor.boats[id].orders else panic("a boat with no orders is at work or calling")
  if orders.start is :from(start) and harbor.minute < start {
    return "Waiting for water until {words.clock(start)}"
  }

  if harbor.is_standing_off(id) { return "Waiting for room at {goal_name(orders.goal)}" }
  "Bound for {goal_name(orders.goal)}"
}

// Her stops in order, with each wait that's still to come.
pub fn plan_of(harbor: Harbor, id: Int) -> Text? {
  orders = try harbor.boats[id].orders
  later = orders.later.map(leg => {
    stop_name(harbor.chart.goal_at(leg.courses[0].end()), leg.start, harbor.minute)
  })

  ([stop_name(orders.goal, orders.start, harbor.minute)] + later).join(", then ")
}

fn stop_name(goal: Goal, start: Start, now: Int) -> Text {
  if start is :from(minute) and now < minute {
    return "{goal_name(goal)} (from {words.clock(minute)})"
  }

  goal_name(goal)
}

fn goal_name(goal: Goal) -> Str {
  match goal {
    :anchor => "an anchorage"
    :berth(berth) => berth.title
    :sea => "the sea"
  }
}
