import ./chart { Berth }
import ./plan { Leg }
import ./point { Point }
import ./samples {
  at, bound_for_a_full_raft, bound_over_the_bar, chart_with, course_through, deep_chart,
  harbor_with, home_at, jetty, market, run_until, sea, send, starts,
}
import ./tide { Height }

// A line to here from any berth passes north of the bar.
const sea_by_the_quays = at(0, 170)

test "waiting for the first clear start keeps her off the bar" {
  var harbor = bound_over_the_bar()
  expect first_clear_start(harbor, 0) == 60
  harbor.set_start(0, :from(60))
  run_until(edit harbor, 200)
  expect harbor.boats[0].mud_minutes == 0 and harbor.boats[0].hold.landed == 32
}

test "there's no clear start if the tide never stands high enough for long enough" {
  var harbor = harbor_with(chart_with((_, y) => if 224 <= y <= 256 { 270 } else { -900 }), 3)
  send(edit harbor, 2, market)
  expect first_clear_start(harbor, 2) is none
}

test "a clear start comes after her turn at the crane or the pump" {
  // Her last crate is landed at minute 76. At the jetty, her last drum comes aboard at minute 96.
  (quay, start) = each((market, 80), (jetty, 100))
  var harbor = harbor_with(deep_chart(), 1)
  send(edit harbor, 0, quay)
  run_until(edit harbor, 62)
  send(edit harbor, 0, sea)
  expect first_clear_start(harbor, 0) == start
}

test "a clear start comes after the boat outside her has cast off, and not in the same minute" {
  var harbor = harbor_with(deep_chart(), 2)
  for id in 0..2 { send(edit harbor, id, market) }
  run_until(edit harbor, 100)
  send(edit harbor, 0, sea)
  expect first_clear_start(harbor, 0) is none

  send(edit harbor, 1, sea)
  harbor.set_start(1, :from(150))
  expect first_clear_start(harbor, 0) == 160
}

test "a start isn't clear if her last stride grounds her off a full raft" {
  harbor = bound_for_a_full_raft()
  expect harbor.chart.tide.level(114) == 410 and harbor.chart.tide.level(115) == 411
  expect first_clear_start(harbor, 3) == 110
}

test "her mud is counted past the preview's twelve hours, to the end of the watch" {
  // Even when all her fish has spoiled, no tide floats her here.
  var harbor = harbor_with(chart_with((_, _) => 400), 1)
  harbor.order(0, course_through(deep_chart(), at(300, 300), [market]))
  run_until(edit harbor, 100)
  expect count_mud_ahead(harbor, 0) == watch_minutes - 100
}

test "her mud is counted on the way and on her last point, but not once she's afloat there" {
  expect count_mud_ahead(bound_over_the_bar(), 0) == 52
  expect advice_on_waiting(bound_over_the_bar(), 0) == :wait_until(60)

  // She's on the shoal from minute 25 to 115, and dries out there again while she waits for room.
  expect count_mud_ahead(bound_for_a_full_raft(), 3) == 90
  expect advice_on_waiting(bound_for_a_full_raft(), 3) == :wait_until(110)
}

test "the tide is blamed with twelve hours left, and the watch with a minute less" {
  var harbor = harbor_with(chart_with((_, _) => 400), 1)
  harbor.order(0, course_through(deep_chart(), at(300, 300), [market]))
  run_until(edit harbor, watch_minutes - 720)
  expect advice_on_waiting(harbor, 0) == :no_water
  harbor.tick()
  expect advice_on_waiting(harbor, 0) == :no_time
}

// She goes straight to each stop in turn.
fn plan_for(edit harbor: Harbor, stops: [Point]) {
  chart = copy harbor.chart.value
  send(edit harbor, 0, stops[0])
  for stop in stops[1..] {
    before = harbor.boats[0].orders?.last_course() else panic("she has a plan")
    leg = Leg.after(before, chart, place => course_through(chart, place, [stop]))
    harbor.add_leg(0, leg else panic("each slot has a course"))
  }
}

// North Star comes home behind a bar that she can't cross until minute 116.
fn beyond_the_bar(height: fn(Int, Int) -> Height) -> Harbor {
  chart = chart_with((x, y) => if x < 400 and 224 <= y <= 256 { 153 } else { height(x, y) })
  Harbor(chart, [(:north_star, home_at(at(300, 300)))])
}

test "a wait that clears one leg is refused if it would leave her on the mud at a later stop" {
  // Going costs her 111 minutes on the bar, but she's then just in time to get off the jetty.
  var harbor = beyond_the_bar((x, _) => if x > 840 { 185 } else { -900 })
  expect_as_by_hand(harbor, [market, jetty, sea_by_the_quays])
  plan_for(edit harbor, [market, jetty, sea_by_the_quays])
  expect starts(with_waits(harbor, 0).0, 0) == [:from(120), :when_ready, :when_ready]

  before = copy harbor
  expect wait_for_water(edit harbor, 0) == :more_mud(496, 111) and harbor == before
}

// With full tanks, no tide carries her over both of these banks.
fn two_banks(x: Int) -> Height {
  if x < 200 or 440 <= x <= 800 { 279 } else { -900 }
}

test "a leg that can't be helped is left as it was, and the others still get their waits" {
  var harbor = beyond_the_bar((x, _) => two_banks(x))
  plan_for(edit harbor, [market, jetty, sea_by_the_quays])
  expect wait_for_water(edit harbor, 0) == :no_water
  expect starts(harbor, 0) == [:from(120), :when_ready, :when_ready]
}

test "of two legs that can't be helped, the reason is given for the first" {
  // Her anchorage dries sooner than the bar does, so waiting there would cost her more.
  var harbor = beyond_the_bar((x, y) => if y >= 280 { 160 } else { two_banks(x) })
  for _ in 0..12 { harbor.dump_crates(0) }
  run_until(edit harbor, 375)
  plan_for(edit harbor, [market, jetty, sea_by_the_quays])
  var first_leg = copy harbor
  first_leg.keep_legs(0, 1)
  expect grounds_on_any_leg(first_leg, 0) and advice_on_waiting(first_leg, 0) is :more_mud(_, _)
  expect wait_for_water(edit harbor, 0) == advice_on_waiting(first_leg, 0)
}

test "a leg that's beyond the preview gets its wait too, which then stays fixed" {
  var harbor = beyond_the_bar((x, _) => if 440 <= x <= 480 { 150 } else { -900 })
  plan_for(edit harbor, [market, jetty, market])
  harbor.set_start(0, :from(1050))
  expect strandings(track(harbor, 0)).is_empty() and grounds_on_any_leg(harbor, 0)
  expect wait_for_water(edit harbor, 0) is none and not grounds_on_any_leg(harbor, 0)

  harbor.set_start(0, :at_once)
  expect starts(harbor, 0) == [:at_once, :when_ready, :from(1500)]
  run_until(edit harbor, 1500)
  expect harbor.boats[0].place == :moored(:jetty, 0)
}

fn run_out_plan(edit harbor: Harbor) {
  while harbor.boats[0].orders is not none and not harbor.is_over() { harbor.tick() }
}

test "one press does what a press at each stop would, unless that adds to her mud" (
  tens_of_minutes: u8,
  calls: List<Berth>,
  bank: u8,
  berths: u8,
) {
  set_time_limit(2m)
  var harbor =
    beyond_the_bar((x, y) => if 440 <= x <= 480 { bank } else if y < 190 { berths } else { -900 })
  run_until(edit harbor, 10 * Int(tens_of_minutes))
  var stops: List<Point> = [market]
  for berth in calls {
    stop = harbor.chart.quay(berth).middle()
    if stops.size < 5 and stop != stops.last() { stops.push(stop) }
  }

  expect_as_by_hand(harbor, stops + [sea_by_the_quays])
}

// Gives each order at the stop before it, with a press of its own, and plays the plan out too.
fn expect_as_by_hand(take by_hand: Harbor, stops: [Point]) {
  var going = copy by_hand
  plan_for(edit going, stops)
  var waiting = copy going
  refusal = wait_for_water(edit waiting, 0)

  var refusals = List<Advice>()
  for stop in stops {
    if by_hand.is_over() { break }
    send(edit by_hand, 0, stop)
    if strandings(track(by_hand, 0)).any(fix => fix.position != by_hand.boats[0].position) {
      advice = advice_on_waiting(by_hand, 0)
      if advice is :wait_until(start) {
        by_hand.set_start(0, :from(start))
      } else {
        refusals.push(advice)
      }
    }

    run_out_plan(edit by_hand)
  }

  mud_so_far = going.boats[0].mud_minutes
  run_out_plan(edit going)
  run_out_plan(edit waiting)
  (if_waiting, if_going) = (by_hand.boats[0].mud_minutes, going.boats[0].mud_minutes)
  if if_waiting > if_going {
    expect waiting == going and refusal == :more_mud(if_waiting - mud_so_far, if_going - mud_so_far)
  } else {
    expect (waiting.minute, waiting.boats[0].mud_minutes) == (by_hand.minute, if_waiting)
    expect waiting.boats[0].position == by_hand.boats[0].position and refusal == refusals.first()
  }
}
