// Plain harbors for tests, whose answers can be worked out by hand.
import ../vector { Vector }
import ./boat { Timetable }
import ./chart { Chart, Goal, Quay }
import ./course { Course }
import ./fleet { Drums, Vessel }
import ./harbor { Harbor }
import ./pilot
import ./plan { Start }
import ./point { Point }
import ./seabed { Seabed }
import ./tide { Height, Tide }

pub fn at(x: Int, y: Int) -> Point { Point { x, y } }

// The middle of each berth on a sample chart, and the sea due west of where the boats anchor.
pub const market = at(300, 134)
pub const pier = at(600, 134)
pub const jetty = at(900, 134)
pub const sea = at(0, 300)

// From the wall outward.
pub const market_slots: List<Point> = [at(300, 113), market, at(300, 155)]

// The three quays are in a row, facing south, and the tide runs from 60 to 460.
pub fn chart_with(height: fn(Int, Int) -> Height) -> Chart {
  south = Vector(0.0, 1.0)
  Chart {
    seabed: Seabed(height),
    tide: Tide(400, 400),
    market: Quay { wall: Vector(300.0, 100.0), outward: south },
    pier: Quay { wall: Vector(600.0, 100.0), outward: south },
    jetty: Quay { wall: Vector(900.0, 100.0), outward: south },
  }
}

pub fn deep_chart() -> Chart { chart_with((_, _) => -900) }

// The bottom rises and drops all over, so boats ground both on slopes and between two steps.
pub fn banks_and_crests() -> Chart { chart_with((x, y) => (x + 2 * y) % 300 - 150) }

// Deep water, but for one bank to the south of Market Quay.
pub fn sandbank_chart() -> Chart {
  chart_with((x, y) => if 200 <= x <= 400 and 300 <= y <= 400 { 200 } else { -900 })
}

pub fn course_through(chart: Chart, start: Point, marks: [Point]) -> Course {
  var course = Course(start)
  for mark in marks { course.extend(mark, chart.seabed) }
  course.stop_on_arrival(chart)
  course
}

pub fn meters_ashore(course: Course, chart: Chart) -> List<Point> {
  steps = List.filled_by(course.minutes(), index => course.step(index))
  meters = steps.flat_map(step => List.filled_by(12, meter => step.at(meter)))
  meters.filter(point => chart.seabed.is_shore(point))
}

// She's home from the first minute with a full hold, and each trip takes ten hours.
pub fn home_at(anchorage: Point) -> Timetable {
  Timetable { first_due: 0, first_fuel: 10, trip_minutes: 600, anchorage }
}

// The first few of the fleet, all loaded and at anchor 166 m south of Market Quay's middle.
pub fn harbor_with(chart: Chart, boat_count: Int) -> Harbor {
  Harbor(chart, Vessel.all[..boat_count].map(vessel => (vessel, home_at(at(300, 300)))))
}

pub fn send(edit harbor: Harbor, id: Int, target: Point) {
  harbor.order(id, course_through(harbor.chart.value, harbor.boats[id].position, [target]))
}

// Adds the pilot's leg to her plan.
pub fn send_on(edit harbor: Harbor, id: Int, goal: Goal) {
  orders = harbor.boats[id].orders else panic("she has a plan")
  leg = pilot.leg_after(orders.last_course(), goal, harbor.chart.value)
  harbor.add_leg(id, leg else panic("the pilot knows a way"))
}

pub fn run_until(edit harbor: Harbor, minute: Int) {
  while harbor.minute < minute { harbor.tick() }
}

// When each of her legs starts.
pub fn starts(harbor: Harbor, id: Int) -> List<Start> {
  orders = harbor.boats[id].orders else return []
  [orders.start] + orders.later.map(leg => leg.start)
}

// A loaded Kittiwake is bound for Market Quay, over a bar that needs 331 cm of tide. The flood
// brings that at minute 57.
pub fn bound_over_the_bar() -> Harbor {
  var harbor = harbor_with(chart_with((_, y) => if 224 <= y <= 256 { 150 } else { -900 }), 1)
  send(edit harbor, 0, market)
  harbor
}

// Three boats fill the raft. The last of Marigold's five strides toward it is onto a shoal that
// needs 411 cm of tide.
pub fn bound_for_a_full_raft() -> Harbor {
  chart = chart_with((x, y) => if 336 <= x <= 352 and y <= 144 { 230 } else { -900 })
  var fleet = Vessel.all[..3].map(vessel => (vessel, home_at(at(300, 300))))
  fleet.push((:marigold, home_at(at(400, 134))))
  var harbor = Harbor(chart, fleet)
  for id in 0..3 { send(edit harbor, id, market) }
  run_until(edit harbor, 20)
  send(edit harbor, 3, market)
  harbor
}

// One of a fleet of five, for tests to generate.
pub type Id = Int where 0 <= it < 5

// Whatever changes a plan. `pilot` and `draw` replace it, and `then` adds the pilot's leg to it.
pub type Order = pilot(Goal) | draw(Point) | then(Goal) | drop_leg | cancel | start(Start)

// As on the page, an order that she can't take does nothing.
pub fn give_order(edit harbor: Harbor, id: Int, order: Order) {
  if not harbor.boats[id].is_home() { return }
  match order {
    :pilot(goal) => _ = pilot.take_to(edit harbor, id, goal)
    :draw(point) => send(edit harbor, id, point)
    :then(:anchor) => {}
    :then(goal) => if harbor.boats[id].orders is some(plan)
        and plan.refusal(harbor.chart.value) is none {
      send_on(edit harbor, id, goal)
    }
    :drop_leg => harbor.keep_legs(id, max(harbor.boats[id].legs_left() - 1, 0))
    :cancel => harbor.keep_legs(id, 0)
    :start(start) => harbor.set_start(id, start)
  }
}

// Any order, or a change to her cargo. The orders that crowd a raft and break it up also have cases
// of their own, since they'd seldom be generated otherwise.
pub type Move =
  | order(Order)
  | draw_to_market
  | draw_to_jetty
  | draw_to_sea
  | go_now
  | dump
  | load(Drums)

pub fn make(edit harbor: Harbor, id: Int, move: Move) {
  if not harbor.boats[id].is_home() { return }
  match move {
    :order(order) => give_order(edit harbor, id, order)
    :draw_to_market => send(edit harbor, id, market)
    :draw_to_jetty => send(edit harbor, id, jetty)
    :draw_to_sea => send(edit harbor, id, sea)
    :go_now => harbor.set_start(id, :at_once)
    :dump => harbor.dump_crates(id)
    :load(drums) => harbor.set_load(id, drums)
  }
}
