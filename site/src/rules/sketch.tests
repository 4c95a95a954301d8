import random
import ../survey/layout { Dock, Layout, Seed, vary }
import ../survey/survey
import ../vector { Vector }
import ./chart { raft_size }
import ./pilot
import ./press { Target, click_wobble }
import ./samples {
  at, chart_with, deep_chart, harbor_with, home_at, market, meters_ashore, run_until, sea, send,
}

fn mouse_down(point: Point, target: Target = :hull(0)) -> Press { Press(Pointer { point }, target) }

fn pen_on_her(harbor: Harbor) -> Sketch {
  hull = harbor.boats[0].position
  Sketch(0, hull, mouse_down(hull), harbor.chart.value)
}

fn drawn(harbor: Harbor, from: Point, strokes: [Point], on: Target = :hull(0)) -> Course? {
  var sketch = Sketch(0, harbor.boats[0].position, mouse_down(from, target: on), harbor.chart.value)
  for pen in strokes { sketch.move_pen(pen, harbor.chart.value) }
  sketch.course(harbor)
}

test "a shaky click on her bow orders nothing, and nor does a line that comes back" {
  harbor = harbor_with(deep_chart(), 1)
  expect drawn(harbor, at(325, 300), [at(328, 302)]) is none
  expect drawn(harbor, at(300, 300), [at(500, 300), at(400, 400), at(303, 300)]) is none
}

test "a line that ends on the quay, or just over the sea's edge, gets there" {
  harbor = harbor_with(deep_chart(), 1)
  goals = [at(365, 95), at(44, 300), at(500, 500)].filter_map(pen => {
    harbor.chart.goal_at((try drawn(harbor, at(300, 300), [pen])).end())
  })

  expect goals == [:berth(:market), :sea, :anchor]
}

test "a sketch is void once its boat has moved" {
  var harbor = harbor_with(deep_chart(), 1)
  var sketch = pen_on_her(harbor)
  sketch.move_pen(at(500, 500), harbor.chart.value)
  send(edit harbor, 0, sea)
  expect sketch.course(harbor) is not none
  harbor.tick()
  expect sketch.course(harbor) is none
}

test "a scribble inside the berth orders nothing" {
  var harbor = harbor_with(deep_chart(), 3)
  for id in 0..3 { send(edit harbor, id, market) }
  run_until(edit harbor, 20)
  expect drawn(harbor, at(300, 115), [at(310, 160)]) is none
}

test "a line that's let go near either end of Deep Pier berths her, with no mud" {
  var harbor = survey.open_harbor(Layout(1))
  pen = each(at(450, 660), at(570, 690), at(585, 710))
  course = drawn(harbor, at(105, 400), [at(300, 360), at(420, 420), at(550, 560), pen])
  harbor.order(0, course else panic("the pen has moved"))
  run_until(edit harbor, 90)
  expect (harbor.boats[0].place, harbor.boats[0].mud_minutes) == (:moored(:pier, 0), 0)
}

// A quay is drawn 160 m long, and reaches 30 m back from its wall.
fn spot_on_quay(edit rng: random.Rng, dock: Dock) -> Point {
  along = Vector(-dock.quay.outward.y, dock.quay.outward.x)
  Point.nearest(dock.offing(-30.0 * rng.float()) + along * vary(edit rng, 80.0))
}

test "wherever the pen wanders on a quay, she's berthed without leaving the dredged water" {
  seed: Seed = each(0..8) * 1249 + 1
  layout = Layout(seed)
  chart = survey.open_harbor(layout).chart.value
  var rng = random.new(seed)
  for dock in layout.docks {
    start = Point.nearest(dock.offing(95.0))
    harbor = Harbor(copy chart, [(:kittiwake, home_at(start))])
    dredged = max(chart.seabed.height_at(start), chart.seabed.height_at(dock.quay.middle()))
    for _ in 0..200 {
      strokes = List.filled_by(1 + rng.below(3), _ => spot_on_quay(edit rng, dock))
      course = drawn(harbor, start, strokes) else panic("the pen has moved")
      expect chart.goal_at(course.end()) == :berth(dock.berth)
      for point in course.points { expect chart.seabed.height_at(point) <= dredged }
    }
  }
}

test "a line from her berth, out past the quay's reach and back, still casts her off" {
  var harbor = harbor_with(deep_chart(), 1)
  send(edit harbor, 0, market)
  run_until(edit harbor, 20)
  course = drawn(harbor, at(300, 113), [at(300, 205), at(340, 100)]) else panic("it's a round trip")
  expect course.points.has(at(300, 203)) and harbor.chart.goal_at(course.end()) == :berth(:market)
}

test "keys that push the pen against the shore don't lose it there" {
  harbor = harbor_with(chart_with((x, _) => if x >= 360 { 700 } else { 0 }), 1)
  var sketch = pen_on_her(harbor)
  for _ in 0..20 { sketch.nudge_pen(Vector(1.0, 0.0), harbor.chart.value) }
  sketch.nudge_pen(Vector(-1.0, 0.0), harbor.chart.value)
  expect sketch.course(harbor)?.end() == at(330, 300)
}

fn anywhere(edit rng: random.Rng) -> Point { at(rng.below(1200), rng.below(800)) }

test "no scribble puts a meter of her course on the shore" {
  seed: Seed = each(0..8) * 1249 + 1
  harbor = survey.open_harbor(Layout(seed))
  var rng = random.new(seed)
  for _ in 0..300 {
    strokes = List.filled_by(1 + rng.below(4), _ => anywhere(edit rng))
    course = drawn(harbor, at(105, 400), strokes) else continue
    expect meters_ashore(course, harbor.chart.value) == []
  }
}

test "the shore blocks a line to a quay, the sea or the water, but not one to other land" {
  // She lies in a pond.
  chart =
    chart_with((x, y) => if 48 <= max((x - 300).abs(), (y - 300).abs()) <= 80 { 700 } else { 0 })
  harbor = harbor_with(chart, 1)
  (pen, end) = each<(Point, Point?)>(
    (at(300, 100), none),
    (at(20, 300), none),
    (at(500, 300), none),
    (at(365, 300), some(at(340, 300))),
    (at(345, 300), some(at(340, 300))),
  )
  var sketch = pen_on_her(harbor)
  sketch.move_pen(pen, chart)
  expect sketch.course(harbor)?.end() == end and sketch.is_blocked(chart) == (end is none)
}

test "a line that the shore has stopped can still be drawn round it" {
  chart = chart_with((x, y) => if 400 <= x <= 440 and y <= 340 { 700 } else { 0 })
  strokes = [at(500, 300), at(380, 400), at(500, 400), at(500, 300)]
  course = drawn(harbor_with(chart, 1), at(300, 300), strokes) else panic("it's open to the south")
  expect course.end().is_within(10, at(500, 300))
}

test "in open water, no line is blocked" (strokes: List<Point>) {
  harbor = harbor_with(deep_chart(), 1)
  var sketch = pen_on_her(harbor)
  for pen in strokes { sketch.move_pen(pen, harbor.chart.value) }
  expect not sketch.is_blocked(harbor.chart.value)
}

fn drawn_on(harbor: Harbor, id: Int, from: Point, strokes: [Point]) -> Leg? {
  plan = harbor.boats[id].orders else panic("she has a plan")
  var sketch = Sketch(
    id,
    plan.last_stop(harbor.chart.value),
    mouse_down(from, target: :no_boat),
    harbor.chart.value,
  )
  for pen in strokes { sketch.move_pen(pen, harbor.chart.value) }
  sketch.leg(plan, harbor.chart.value)
}

test "a drawn leg is sailed from whichever slot she gets, with no jump, to the same anchorage" {
  var harbor = harbor_with(deep_chart(), 3)
  for id in 0..3 {
    send(edit harbor, id, market)
    leg = drawn_on(harbor, id, market, [at(405, 134), at(400, 259)])
    harbor.add_leg(id, leg else panic("it's open water"))
  }

  run_until(edit harbor, 13)
  expect harbor.boats.map(boat => boat.position.y) == [113, 134, 155]
  while harbor.boats.any(boat => boat.orders is not none) {
    before = copy harbor.boats
    harbor.tick()
    for id, boat in harbor.boats { expect boat.position.is_within(11, before[id].position) }
  }

  expect harbor.boats.all(boat => boat.position == at(400, 254))
}

test "a drag from anywhere on a quay takes her straight out, from every slot" {
  seed: Seed = each(0..8) * 1249 + 1
  layout = Layout(seed)
  var harbor = survey.open_harbor(layout)
  chart = copy harbor.chart.value
  var rng = random.new(seed)
  for dock in layout.docks {
    expect pilot.take_to(edit harbor, 0, :berth(dock.berth))
    for _ in 0..50 {
      (press, out) = (spot_on_quay(edit rng, dock).vector(), dock.offing(100.0))
      strokes = List.filled_by(20, index => Point.nearest(press.toward(out, F64(index + 1) / 20.0)))
      leg = drawn_on(harbor, 0, Point.nearest(press), strokes) else panic("the pen has moved")
      for course in leg.courses {
        expect meters_ashore(course, chart) == []
        for point in course.points {
          expect (point.vector() - dock.quay.wall).dot(dock.quay.outward) > 11.4
        }
      }
    }
  }
}

test "there's no leg if the shore lies between one of the slots and the line" {
  chart = chart_with((x, y) => if 320 <= x <= 336 and y <= 120 { 700 } else { 0 })
  var harbor = harbor_with(chart, 1)
  send(edit harbor, 0, market)
  expect drawn_on(harbor, 0, market, [at(400, 134)]) is none
  expect drawn_on(harbor, 0, market, [at(300, 250)]) is not none
}

// Where a pen is seen on its way from one spot to another, if it moves so many meters at a time.
fn glide(from: Point, to: Point, meters: Int) -> List<Point> {
  count = (from.vector().distance(to.vector()) / F64(meters)).ceil().to_int_clamped(1, 2000)
  List.filled_by(count, index => {
    Point.nearest(from.vector().toward(to.vector(), F64(index + 1) / F64(count)))
  })
}

// On a phone, the end of her tag can be 300 m from her.
fn spot_near(edit rng: random.Rng, spot: Vector, meters: F64 = 300.0) -> Point {
  Point.nearest(spot + Vector.at_angle(vary(edit rng, 3.15)) * vary(edit rng, meters))
}

test "a straight drag by her tag gives the course that her hull would, from any slot at any speed" {
  seed: Seed = each(0..8) * 1249 + 1
  layout = Layout(seed)
  chart = survey.open_harbor(layout).chart.value
  var rng = random.new(seed)
  for dock in layout.docks {
    for slot in 0..raft_size {
      hull = dock.quay.slot_point(slot)
      harbor = Harbor(copy chart, [(:kittiwake, home_at(hull))])
      for _ in 0..30 {
        tag = spot_near(edit rng, hull.vector())
        end = spot_near(edit rng, dock.offing(180.0), meters: 80.0)
        if end.is_within(click_wobble, tag) { continue }
        strokes = glide(tag, end, 1 + rng.below(40))
        expect drawn(harbor, tag, strokes, on: :tag(0)) == drawn(harbor, hull, [end])
      }
    }
  }
}

test "a drag that picks her up from the quay beside her never takes her in toward the wall" {
  seed: Seed = each(0..8) * 1249 + 1
  layout = Layout(seed)
  chart = survey.open_harbor(layout).chart.value
  var rng = random.new(seed)
  for dock in layout.docks {
    hull = dock.quay.slot_point(0)
    harbor = Harbor(copy chart, [(:kittiwake, home_at(hull))])
    for _ in 0..100 {
      // A finger picks her up from as far off as this.
      press = spot_near(edit rng, hull.vector(), meters: 60.0)
      strokes = glide(press, Point.nearest(dock.offing(120.0)), 1 + rng.below(40))
      course = drawn(harbor, press, strokes) else panic("the pen has moved")
      for point in course.points {
        expect (point.vector() - dock.quay.wall).dot(dock.quay.outward) > 11.4
      }
    }
  }
}

test "a drag by her tag follows the pen from its first turn, and can be drawn back before that" {
  harbor = harbor_with(deep_chart(), 1)
  (hull, tag, corner) = (at(300, 300), at(200, 360), at(600, 360))
  meters = each(3, 20, 400)
  out = glide(tag, corner, meters)
  for end in [at(600, 600), at(800, 250), at(400, 500)] {
    onward = glide(corner, end, meters)
    expect drawn(harbor, tag, out + onward, on: :tag(0)) == drawn(harbor, hull, [corner] + onward)
  }

  back = glide(corner, at(400, 368), meters)
  expect drawn(harbor, tag, out + back, on: :tag(0)) == drawn(harbor, hull, [at(400, 368)])
}

test "a drag by her tag doesn't take her to a turn that it made ashore or behind the raft" {
  chart = chart_with((_, y) => if y <= 96 { 700 } else { -900 })
  (hull, tag, end) = (at(300, 113), at(450, 40), at(300, 300))
  harbor = Harbor(chart, [(:kittiwake, home_at(hull))])
  corner = each(at(150, 60), at(240, 108))
  strokes = glide(tag, corner, 5) + glide(corner, end, 5)
  expect drawn(harbor, tag, strokes, on: :tag(0)) == drawn(harbor, hull, [end])
}
