import random
import ../survey/layout { Layout, Seed }
import ../survey/survey
import ./chart { Berth, Goal }
import ./forecast { track }
import ./plan { most_legs }
import ./point { Point }
import ./samples {
  Id, Order, at, banks_and_crests, chart_with, course_through, deep_chart, give_order, harbor_with,
  market, starts,
}

// A harbor and its history, kept in step as the page keeps them.
data Office { harbor: Harbor, history: History }

fn office_with(chart: Chart, boat_count: Int = 1) -> Office {
  harbor = harbor_with(chart, boat_count)
  Office { history: History(harbor), harbor }
}

fn Office.give(edit self, order: Order, id: Int = 0) {
  had = copy @harbor.boats[id].orders
  give_order(edit @harbor, id, order)
  @history.record(@harbor, id, had)
}

fn Office.undo(edit self, id: Int = 0) { expect @history.take_back(edit @harbor, id) is none }

fn Office.run(edit self, minutes: Int) {
  for _ in 0..minutes { @history.tick(edit @harbor) }
}

fn Office.stops(self, id: Int = 0) -> List<Goal> {
  orders = @harbor.boats[id].orders else return []
  [orders.goal] + orders.later.map(leg => @harbor.chart.goal_at(leg.courses[0].end()))
}

const to_market = Goal.berth(:market)
const to_pier = Goal.berth(:pier)
const to_jetty = Goal.berth(:jetty)

// She ties up at Market Quay after a quarter of an hour or so, and is there for an hour.
fn whole_visit() -> Office {
  var office = office_with(deep_chart())
  for order in [Order.pilot(to_market), :then(to_jetty), :then(:sea)] { office.give(order) }
  office
}

test "a leg that's taken back late leaves her as far along as if it had never been added" {
  // A crest stops her in the middle of a step, until the flood lifts her over it.
  crested = chart_with((_, y) => if y == 256 { 150 } else { -900 })
  var plain = office_with(each(deep_chart(), crested))
  plain.give(:draw(market))
  var office = copy plain
  office.give(:then(to_jetty))
  minutes = each(1, 5, 10, 20)
  plain.run(minutes)
  office.run(minutes)
  office.undo()
  expect office == plain
}

test "a plan comes back from where a slip has taken her, and earlier orders keep that course" {
  var office = whole_visit()
  office.give(:start(:from(200)))
  office.give(:draw(at(600, 500)))
  office.run(20)
  strayed = copy office.harbor.boats[0]
  office.undo()
  back = copy office.harbor.boats[0]
  expect back == Boat { ..strayed, orders: back.orders } and back.orders?.start == :from(200)
  expect office.stops() == [to_market, to_jetty, :sea]

  office.undo()
  office.run(5)
  office.undo()
  expect office.stops() == [to_market, to_jetty] and office.harbor.boats[0].orders?.progress == 5
  expect office.harbor.boats[0].orders?.course == back.orders?.course
}

test "a plan comes back without a stop that she has made since, but only if that was its next" {
  (slip, stops) = each<(Order, List<Goal>)>(
    (:pilot(to_market), [to_jetty, :sea]),
    (:draw(at(310, 134)), [to_jetty, :sea]),
    (:drop_leg, [to_jetty, :sea]),
    (:pilot(to_pier), [to_market, to_jetty, :sea]),
    (:pilot(to_jetty), [to_market, to_jetty, :sea]),
    (:draw(at(400, 400)), [to_market, to_jetty, :sea]),
  )
  var office = whole_visit()
  office.give(slip)
  office.run(70)
  office.undo()
  expect office.stops() == stops
}

test "an anchorage that she has made since isn't made again" {
  var office = office_with(deep_chart())
  for order in [Order.draw(at(400, 300)), :then(to_pier), :drop_leg] { office.give(order) }
  office.run(20)
  office.undo()
  expect office.stops() == [to_pier]
}

test "an order that she has carried out has nothing left to take back" {
  var office = whole_visit()
  office.run(30)
  office.undo()
  expect office.stops() == [to_jetty]
  office.undo()
  expect office.stops() == [] and not office.history.can_take_back(0)
  expect office.harbor.boats[0].place == :moored(:market, 0)
}

test "going at once is still her last order once she has cast off, so no leg goes in its place" {
  var office = whole_visit()
  office.run(30)
  office.give(:start(:at_once))
  office.run(3)
  office.undo()
  expect office.stops() == [to_market, to_jetty, :sea]
  expect office.harbor.boats[0].orders?.start == :when_ready
  expect office.harbor.boats[0].place == :open_water
}

test "an order for just what she's doing already doesn't count" {
  var office = office_with(deep_chart())
  office.give(:cancel)
  expect not office.history.can_take_back(0)
  office.give(:draw(at(700, 300)))
  office.give(:start(each(Start.at_once, :from(3))))
  office.run(10)
  before = copy office.history
  office.give(:draw(at(700, 300)))
  expect office.history == before
}

test "her orders are forgotten when she sails" {
  var office = whole_visit()
  office.give(:pilot(:sea))
  office.run(700)
  expect office.harbor.boats[0].is_home() and not office.history.can_take_back(0)
}

// What happens next in the office.
type Turn = give(Id, Order) | undo(Id) | run(u8)

// The boats begin by crowding one raft.
fn five_boats_after(turns: [Turn]) -> Office {
  var office = office_with(banks_and_crests(), boat_count: 5)
  for id in 0..5 {
    for order in [Order.draw(market), :then(to_pier)] { office.give(order, id: id) }
  }

  for turn in turns.chunks(20).first() else [] {
    match turn {
      :give(id, order) => office.give(order, id: id)
      :undo(id) => if office.history.can_take_back(id) {
        expect office.history.take_back(edit office.harbor, id) != :no_way_back
      }
      :run(minutes) => office.run(Int(minutes) % 100)
    }
  }

  office
}

test "whatever five boats have been doing, a slip that's taken back at once leaves no trace" (
  turns: List<Turn>,
  id: Id,
  slip: Order,
) {
  set_time_limit(2m)
  before = five_boats_after(turns)
  var office = copy before
  office.give(slip, id: id)
  if office.history == before.history {
    expect office.stops(id: id) == before.stops(id: id)
  } else {
    office.undo(id: id)
    expect office == before
  }
}

// How things stood before a slip and a little after it, and the berth where it cut her work short.
data LateSlip { before: Office, late: Office, cut_short_at: Berth? }

// She sails on for nine minutes, or until just before her next stop. If she's at sea the slip waits
// for her, and if it wouldn't count as an order, another is made in its place.
fn slip_late(take before: Office, id: Int, slip: Order) -> LateSlip {
  while not before.harbor.boats[id].is_home() { before.run(1) }
  var late = copy before, cut_short_at: Berth? = none
  late.give(slip, id: id)
  if late.history == before.history {
    late = copy before
    late.give(if before.stops(id: id).is_empty() { :pilot(to_pier) } else { :cancel }, id: id)
  }

  for _ in 0..9 {
    var next = copy late
    next.run(1)
    (was, now) = (late.harbor.boats[id], next.harbor.boats[id])
    if now.legs_left() < was.legs_left() { break }
    if was.place is :moored(berth, _)
        and was.is_working()
        and now.place == :open_water
        and slip == :start(:at_once) {
      cut_short_at = berth
    }

    late = next
  }

  LateSlip { before, late, cut_short_at }
}

test "whatever five boats have been doing, her whole plan comes back late, after any work cut short" (
  turns: List<Turn>,
  id: Id,
  slip: Order,
) {
  set_time_limit(2m)
  expect_her_plan_back(slip_late(five_boats_after(turns), id, slip), id)
}

test "a return to her quay fits ahead of five legs, but not of six" {
  var office = office_with(deep_chart())
  office.give(:pilot(to_market))
  office.run(30)
  office.give(:pilot(to_pier))
  legs = each(5, 6)
  for _ in 1..legs { office.give(:then(to_jetty)) }
  slipped = slip_late(office, 0, :start(:at_once))
  expect slipped.cut_short_at == :market
  expect_her_plan_back(slipped, 0)
}

fn expect_her_plan_back(slipped: LateSlip, id: Int) {
  LateSlip { before, late, cut_short_at } = slipped
  returns: List<Goal> = if cut_short_at is some(berth) { [:berth(berth)] } else { [] }
  stops = returns + before.stops(id: id)
  var office = copy late
  refusal = office.history.take_back(edit office.harbor, id)
  if stops.size > most_legs {
    expect refusal == :plan_is_full and office == late
  } else {
    expect refusal is none and office.stops(id: id) == stops
    expect starts(office.harbor, id)
      == returns.map(_ => Start.when_ready) + starts(before.harbor, id)
    expect office.harbor.boats[id].orders?.later[returns.size..]
      == before.harbor.boats[id].orders?.later[..]
  }
}

test "whatever five boats have been doing, a late Undo changes only her plan and her history" (
  turns: List<Turn>,
  id: Id,
  slip: Order,
) {
  set_time_limit(2m)
  late = slip_late(five_boats_after(turns), id, slip).late
  var office = copy late
  expect office.history.take_back(edit office.harbor, id) != :no_way_back
  orders = office.harbor.boats[id].orders
  for other, boat in late.harbor.boats {
    expect office.harbor.boats[other] == if other == id { Boat { ..boat, orders } } else { boat }
    expect other == id or office.history.plans[other] == late.history.plans[other]
  }
}

// Whether she'd get to a point with no mud on the way, if she were sent straight there by hand.
fn has_a_straight_way(take harbor: Harbor, to: Point) -> Bool {
  from = harbor.boats[0].position
  var way = Course(from)
  way.extend(to, harbor.chart.seabed)
  if not way.step_to(to, harbor.chart.seabed) { return false }
  harbor.order(0, way)
  fixes = track(harbor, 0)
  there = fixes.find_where(fix => fix.position == to) else return false
  fixes[..there].all(fix => not fix.is_aground or fix.position == from)
}

test "after any slip from a drawn line, she makes straight for what's left of it if she can" {
  set_time_limit(2m)
  seed: Seed = each(0..6) * 1249 + 34
  harbor = survey.open_harbor(Layout(seed))
  var rng = random.new(seed), straight_ways = 0
  for _ in 0..40 {
    var office = Office { history: History(harbor), harbor }
    office.run(rng.below(300))
    office.give(:draw(at(700 + rng.below(250), 300 + rng.below(200))))
    office.run(rng.below(60))
    had = copy office.harbor.boats[0].orders else continue
    office.give(:pilot([to_pier, to_jetty][rng.below(2)]))
    office.run(1 + rng.below(12))
    strayed = copy office.harbor
    here = strayed.boats[0].position
    if strayed.boats[0].place != :open_water or strayed.boats[0].is_on_course(had) { continue }

    line = had.course.points[had.progress..]
    nearest =
      line.min_by(point => point.vector().distance(here.vector())) else panic("it has an end")
    office.undo()
    back = office.harbor.boats[0].orders else panic("she has her plan back")
    if not has_a_straight_way(strayed, nearest) { continue }
    straight_ways += 1
    rest = line[(line.find(nearest) else panic("it's on the line"))..]
    expect back.course.points.ends_with(rest)

    // A stride is 10 m, give or take the rounding.
    strides = back.course.points.size - back.progress - rest.size
    expect F64(strides) <= here.vector().distance(nearest.vector()) / 9.3 + 1.0
  }

  expect straight_ways >= 10
}

test "she only goes round a bank to her line if she'd ground on it, with her load and at her start" {
  // Loaded, she needs a tide of 331 for the bank. That's from minute 57 to minute 343.
  (minute, start, dumps, goes_round) = each<(Int, Start, Int, Bool)>(
    (40, :when_ready, 0, true),
    (40, :when_ready, 8, false),
    (40, :from(100), 0, false),
    (100, :when_ready, 0, false),
    (100, :from(400), 0, true),
  )
  var office =
    office_with(chart_with((x, y) => if 200 <= x <= 400 and 360 <= y <= 400 { 150 } else { -900 }))
  for order in [Order.draw(at(300, 250)), :start(start)] { office.give(order) }
  round_the_bank = course_through(office.harbor.chart.value, at(300, 300), [
    at(430, 300), at(430, 430), at(300, 430),
  ])
  had = copy office.harbor.boats[0].orders
  office.harbor.order(0, round_the_bank)
  office.history.record(office.harbor, 0, had)
  office.run(minute)
  for _ in 0..dumps { office.harbor.dump_crates(0) }
  office.undo()
  back = office.harbor.boats[0].orders else panic("she has her plan back")
  expect back.course.points.any(point => (point.x - 300).abs() > 100) == goes_round
  office.run(400)
  expect office.harbor.boats[0].position == at(300, 260) and office.harbor.boats[0].mud_minutes == 0
}

test "until her next stop, taking back Go at once and any orders round it costs her no work" (
  berth: Berth,
  before: List<Order>,
  after: List<Order>,
  minutes: u8,
) {
  set_time_limit(2m)
  var office = office_with(deep_chart())
  office.give(:pilot(:berth(berth)))
  while not office.harbor.boats[0].is_working() { office.run(1) }

  // Each of these is how things would stand with one more of her orders at the quay taken back.
  var earlier = List<Office>()
  for order in [Order.draw(at(700, 700))]
      + (before.chunks(3).first() else [])
      + [Order.start(:at_once)] {
    was = copy office
    office.give(order)
    if office.history != was.history { earlier.push(was) }

    // The page never gives a boat that's tied up a course with no steps.
    if office.harbor.boats[0].orders?.course.minutes() == 0 { return }
  }

  if office.harbor.boats[0].orders is none { return }
  office.run(1)
  kept = office.history.plans[0].size
  for order in after.chunks(3).first() else [] { office.give(order) }
  legs = office.harbor.boats[0].legs_left()
  office.run(Int(minutes) % 25)
  if office.harbor.boats[0].legs_left() < legs { return }
  while office.history.plans[0].size > kept { office.undo() }

  for was in reverse earlier {
    office.undo()
    if was.harbor.boats[0].orders?.start == :at_once { continue }
    expect office.stops() == [Goal.berth(berth)] + was.stops()
    var back = copy office
    while back.harbor.boats[0].place == :open_water { back.run(1) }
    expect back.harbor.boats[0].is_working() and back.harbor.boats[0].place == :moored(berth, 0)
    expect back.harbor.boats[0].orders == was.harbor.boats[0].orders
  }
}

// She has been at Market Quay for a quarter of an hour, and is told to go at once by a drawn line.
fn hurried_from_market(line: [Point]) -> Office {
  var office = office_with(deep_chart(), boat_count: 2)
  office.give(:pilot(to_market))
  office.run(30)
  office.harbor.order(0, course_through(office.harbor.chart.value, at(300, 113), line))
  office.history.record(office.harbor, 0, none)
  for order in [Order.then(:sea), :start(:at_once)] { office.give(order) }
  office
}

test "she gets whichever slot is next, and then sails the whole of her line from there" {
  var office = hurried_from_market([at(300, 250), at(450, 250), at(450, 500)])
  line = copy office.harbor.boats[0].orders?.course else panic("she has a plan")
  office.give(:pilot(to_market), id: 1)
  office.run(35)
  office.undo()
  while office.harbor.boats[0].place == :open_water { office.run(1) }
  expect office.harbor.boats[0].place == :moored(:market, 1)

  // Taking back her leg to sea as well doesn't cost her the part that she had sailed.
  for stops in [[Goal.anchor, :sea][..], [Goal.anchor][..]] {
    orders = office.harbor.boats[0].orders else panic("she has a plan")
    expect office.stops() == stops and orders.course.points.ends_with(line.points[2..])
    office.undo()
  }
}

// She has sailed the first stretch of her line, strayed from it, and been put back on course.
fn hurried_and_strayed() -> Office {
  var office = hurried_from_market([at(300, 250), at(450, 250), at(450, 500)])
  office.run(20)
  office.give(:draw(at(300, 500)))
  office.run(5)
  office.undo()
  office
}

test "a new course that Undo has given her since doesn't replace her line from the quay" {
  var office = hurried_and_strayed()
  office.undo()
  while office.harbor.boats[0].place == :open_water { office.run(1) }
  expect office.harbor.boats[0].orders?.course
    == course_through(deep_chart(), at(300, 113), [at(300, 250), at(450, 250), at(450, 500)])
}

test "after a stop elsewhere, a plan that was cut short keeps up with the course that she's given" {
  var office = hurried_and_strayed()
  office.give(:pilot(to_pier))
  office.run(60)
  office.undo()
  back = copy office.harbor.boats[0].orders?.course
  office.undo()
  expect office.stops() == [Goal.anchor, :sea] and office.harbor.boats[0].orders?.course == back
}

test "she isn't taken back to a quay once she has made another stop, or if her work there was done" {
  var stopped = hurried_from_market([at(300, 250)])
  stopped.run(20)
  stopped.undo()
  expect stopped.stops() == []

  var waiting = office_with(deep_chart())
  waiting.give(:pilot(to_market))
  waiting.run(100)
  for order in [Order.pilot(to_pier), :start(:from(300)), :start(:at_once)] { waiting.give(order) }
  waiting.run(3)
  waiting.undo()
  expect waiting.stops() == [to_pier] and waiting.harbor.boats[0].orders?.start == :from(300)
}

test "taking back the order that brought her to that quay doesn't return her to it" {
  var office = office_with(deep_chart())
  for order in [Order.pilot(to_pier), :pilot(to_market)] { office.give(order) }
  office.run(30)
  for order in [Order.pilot(to_jetty), :start(:at_once)] { office.give(order) }
  office.run(10)
  expected: List<List<Goal>> = [[to_market, to_jetty], [to_market], [to_pier], []]
  for stops in expected {
    office.undo()
    expect office.stops() == stops
  }
}
