// The watch that's being stood: its harbor and its clock.
import router
import ./helm
import ./logbook
import ./rules/chart { Goal }
import ./rules/course { Course }
import ./rules/fleet { Drums }
import ./rules/history { History }
import ./rules/pilot
import ./rules/plan { Leg, Refusal, Start }
import ./rules/tally { Tally }
import ./rules/waits { Advice }
import ./survey/layout { Layout, Seed, last_seed }
import ./survey/survey

// If every skipper is calling already there'll be no next call, and a skip mustn't lose the watch.
const longest_skip = 120

pub table Speed | label: Str | minutes_per_second: F64 {
  paused        | "Pause"    | 0.0
  steady        | "Play"     | 6.0
  fast          | "Fast"     | 30.0
}

// The clock waits while one of these covers the chart.
pub type Sheet = help | new_watch | report

pub var layout = Layout(seed_in_address() else 1)
pub var harbor = survey.open_harbor(@layout)
pub var history = History(@harbor)
pub var speed = Speed.paused
pub var sheet: Sheet? = none
pub live tally = Tally(@harbor.boats)

// The part of a minute that has passed since the last tick.
pub var spare_minutes = 0.0

pub fn show_sheet(chosen: Sheet?) { @sheet = chosen }

fn seed_in_address() -> Seed? { Seed.of(try (try router.query("chart")).to_int()) }
pub fn random_seed() -> Seed { 1 + Random.below(last_seed) }

pub fn begin(seed: Seed) {
  @layout = Layout(seed)
  @harbor = survey.open_harbor(@layout)
  @history = History(@harbor)
  @speed = :paused
  @spare_minutes = 0.0
  @sheet = none
  helm.choose(0)
  helm.let_go()
  router.replace("/?chart={seed}")
}

pub fn set_speed(chosen: Speed) { @speed = chosen }

// Whatever changes a boat's plan goes through here, so that it can be taken back.
fn as_one_order<T>(id: Int, give: fn() -> T) -> T {
  had = copy @harbor.boats[id].orders
  outcome = give()
  @history.record(@harbor, id, had)
  outcome
}

pub fn order(id: Int, course: Course) { as_one_order(id, () => @harbor.order(id, course)) }

pub fn send_with_pilot(id: Int, goal: Goal) -> Bool {
  as_one_order(id, () => pilot.take_to(edit @harbor, id, goal))
}

pub fn add_leg(id: Int, leg: Leg) { as_one_order(id, () => @harbor.add_leg(id, leg)) }

pub fn drop_last_leg(id: Int) {
  as_one_order(id, () => @harbor.keep_legs(id, @harbor.boats[id].legs_left() - 1))
}

pub fn set_start(id: Int, start: Start) { as_one_order(id, () => @harbor.set_start(id, start)) }

pub fn wait_for_water(id: Int) -> Advice? {
  as_one_order(id, () => waits.wait_for_water(edit @harbor, id))
}

pub fn cancel_orders(id: Int) { as_one_order(id, () => @harbor.keep_legs(id, 0)) }

pub fn take_back_order(id: Int) -> Refusal? { @history.take_back(edit @harbor, id) }
pub fn set_load(id: Int, load: Drums) { @harbor.set_load(id, load) }
pub fn dump_crates(id: Int) { @harbor.dump_crates(id) }

// Returns true if a skipper has just called for orders.
fn pass_minute() -> Bool {
  were_calling = @harbor.boats.map(boat => boat.needs_orders())
  @history.tick(edit @harbor)
  if @harbor.is_over() {
    logbook.enter(@layout.seed, @tally.score())
    @sheet = :report
  }

  were_calling != @harbor.boats.map(boat => boat.needs_orders())
}

pub fn skip_to_next_call() {
  if helm.holds_the_clock { return }
  for _ in 0..longest_skip {
    if @harbor.is_over() or pass_minute() { return }
  }
}

// A watch isn't saved, so leaving the page gives it up.
task guard_the_watch {
  run while not @harbor.is_over()
    and (@harbor.minute > 0 or @harbor.boats.any(boat => boat.orders is not none))

  await router.ask_before_leaving("Give up this watch?")
}

task keep_time {
  run while @speed != :paused
    and not @harbor.is_over()
    and not helm.holds_the_clock
    and @sheet is none

  var last_frame = await Window.next_frame()
  loop {
    now = await Window.next_frame()

    // A hidden tab gets no frames, so a long gap counts as a short one.
    @spare_minutes += min(now - last_frame, 250.0) / 1000.0 * @speed.minutes_per_second
    last_frame = now
    while @spare_minutes >= 1.0 and not @harbor.is_over() {
      @spare_minutes -= 1.0
      if pass_minute() and @speed == :fast {
        @speed = :steady
        @spare_minutes = 0.0
      }
    }
  }
}
