// What the harbormaster has in hand: the chosen boat, and the course that's being drawn for her.
import widgets/toasts
import ./outlook
import ./rules/chart { Goal }
import ./rules/fleet { Drums }
import ./rules/forecast
import ./rules/harbor { Harbor, crates_per_dump }
import ./rules/pilot
import ./rules/plan { Orders, Refusal }
import ./rules/point { Point }
import ./rules/press { Pointer, Press, Target }
import ./rules/sketch { Outcome, Sketch }
import ./rules/tide { watch_minutes }
import ./rules/waits
import ./vector { Vector }
import ./watch
import ./words

// A press on a boat draws her course. A press anywhere else may turn out to be a click on a berth.
// While Then is on, a press at her last stop draws from there if it moves, whichever boat is there.
type Gesture = drawing(Sketch) | clicking(Press)

pub var chosen = 0
var gesture: Gesture? = none
pub var minutes_ahead = 0

// While Then is on, the next order goes on the end of her plan.
pub var is_then_on = false
live plan_to_extend = if @is_then_on { @boat.orders } else { none }
pub live last_stop = @plan_to_extend?.last_stop(watch.harbor.chart.value)
live line_start = @last_stop else @boat.position

pub live is_drawing = @gesture is some(:drawing(_))
pub live boat = watch.harbor.boats[@chosen]
pub live can_order = @boat.is_home() and not watch.harbor.is_over() and not @is_drawing
pub live can_cancel = @can_order and @boat.orders is not none
pub live can_hurry = @can_cancel and not @boat.is_due_to_move(watch.harbor.minute)
pub live can_wait = @can_order and waits.grounds_on_any_leg(watch.harbor, @chosen)
pub live can_undo = @can_order and watch.history.can_take_back(@chosen)
pub live can_dump = @can_order and @boat.hold.aboard > 0
pub live crates_to_dump = min(crates_per_dump, @boat.hold.aboard)

// What would come of lifting the pen now, and the harbor as it would then be.
live outcome = outcome_of_sketch()
pub live planned = with_sketch(watch.harbor)
pub live track = this_visit(forecast.track(@planned, @chosen))
pub live prospects = outlook.prospects(@track)

// A line that would be refused has no preview, but has to be seen to be drawn on from.
pub live blocked_line = trail_if_refused()

// What the chart shows, which is the future while the tide strip is held.
pub live shown = forecast.harbor_at(@planned, min(@planned.minute + @minutes_ahead, watch_minutes))
pub live holds_the_clock = @is_drawing or @minutes_ahead > 0

// Her next homecoming has no bearing on the orders that she's given now.
fn this_visit(fixes: [forecast.Fix]) -> List<forecast.Fix> {
  sailing = fixes.find_where(fix => fix.place is :at_sea(_)) else return fixes
  fixes[..sailing + 1]
}

fn outcome_of_sketch() -> Outcome {
  some(:drawing(drawn)) = @gesture else return :nothing
  drawn.outcome(watch.harbor, @plan_to_extend)
}

fn with_sketch(take harbor: Harbor) -> Harbor {
  match @outcome {
    :course(course) => harbor.order(@chosen, course)
    :leg(leg) => harbor.add_leg(@chosen, leg)
    :nothing | :refused(_) => {}
  }

  harbor
}

fn trail_if_refused() -> List<Point> {
  if @outcome is :refused(_) and @gesture is some(:drawing(drawn)) {
    drawn.trail.points
  } else {
    []
  }
}

pub fn choose(id: Int) {
  if id != @chosen { @is_then_on = false }
  @chosen = id
  drop_gesture()
}

// Goes on down the fleet list to the next boat that's home.
pub fn choose_next() {
  home = watch.harbor.ids_at_home()
  choose(home.first_where(id => id > @chosen) else home.first() else return)
}

pub fn begin_press(pointer: Pointer, target: Target) {
  drop_gesture()
  if watch.harbor.is_over() { return }
  pressed = Press(pointer, target)
  if pressed.boat() is some(id) and (id == @chosen or not is_drawing_on_from(pressed)) {
    choose(id)
    put_pen_down(pressed)
  } else {
    @gesture = :clicking(pressed)
  }
}

fn is_drawing_on_from(pressed: Press) -> Bool {
  @plan_to_extend is some(plan) and pressed.is_at_last_stop(plan, watch.harbor.chart.value)
}

fn put_pen_down(pressed: Press) {
  @gesture = :drawing(Sketch(@chosen, @line_start, pressed, watch.harbor.chart.value))
}

pub fn drag(pointer: Pointer) {
  if edit @gesture is some(:clicking(pressed)) { pressed.follow(pointer) }
  if @gesture is some(:clicking(pressed))
      and not pressed.is_a_click()
      and is_drawing_on_from(pressed) {
    put_pen_down(pressed)
  }

  if edit @gesture is some(:drawing(drawn)) { drawn.follow(pointer, watch.harbor.chart.value) }
}

pub fn release(pointer: Pointer) {
  drag(pointer)
  some(:clicking(pressed)) = copy @gesture else return lift_pen()
  @gesture = none
  if pressed.boat() is some(id) {
    choose(id)
  } else if pressed.goal_clicked(watch.harbor.chart.value) is some(goal) {
    send_with_pilot(goal)
  }
}

// Draws a step of the chosen boat's course, without a pointer.
pub fn steer(way: Vector) {
  if @can_order { begin_press(Pointer { point: @line_start }, :hull(@chosen)) }
  if edit @gesture is some(:drawing(drawn)) { drawn.nudge_pen(way, watch.harbor.chart.value) }
}

pub fn lift_pen() {
  lifted = copy @outcome
  @gesture = none
  match lifted {
    :nothing => return
    :course(course) => watch.order(@chosen, course)
    :leg(leg) => watch.add_leg(@chosen, leg)
    :refused(refusal) => refuse(refusal)
  }

  @is_then_on = false
}

pub fn drop_gesture() {
  @gesture = none
  @minutes_ahead = 0
}

pub fn let_go() {
  drop_gesture()
  @is_then_on = false
}

pub fn toggle_then() {
  if @can_order { @is_then_on = not @is_then_on }
}

// Then doesn't last until her next visit.
task end_then {
  run while not @boat.is_home() or watch.harbor.is_over()

  @is_then_on = false
}

pub fn look_ahead(minutes: Int) { @minutes_ahead = minutes }

pub fn send_with_pilot(goal: Goal) {
  if not @can_order { return }
  if @plan_to_extend is some(plan) {
    add_pilots_leg(plan, goal)
  } else if not watch.send_with_pilot(@chosen, goal) {
    refuse(:no_way_there)
  }

  @is_then_on = false
}

fn add_pilots_leg(plan: Orders, goal: Goal) {
  chart = watch.harbor.chart.value
  if plan.refusal(chart) is some(refusal) { return refuse(refusal) }
  leg = pilot.leg_after(plan.last_course(), goal, chart) else return refuse(:no_way_there)
  watch.add_leg(@chosen, leg)
}

pub fn wait_for_water() {
  if not @can_wait { return }
  match watch.wait_for_water(@chosen) else return {
    :wait_until(_) => panic("only a refusal is returned")
    :more_mud(waiting, going) => warn(
      "Waiting would cost her {words.span(waiting)} on the mud, "
        + "against {words.span(going)} as she is."
    )
    :no_water => warn("The next tide won’t carry her all that way. Try deeper water.")
    :no_time => warn("The watch ends before she can make a clear passage.")
  }
}

pub fn go_now() {
  if @can_hurry { watch.set_start(@chosen, :at_once) }
}

pub fn drop_last_leg() {
  if @can_cancel { watch.drop_last_leg(@chosen) }
}

pub fn cancel_orders() {
  if @can_cancel { watch.cancel_orders(@chosen) }
}

pub fn undo() {
  if not @can_undo { return }
  if watch.take_back_order(@chosen) is some(refusal) { refuse(refusal) }
  @is_then_on = false
}

pub fn set_load(load: Drums) {
  if @can_order { watch.set_load(@chosen, load) }
}

pub fn dump_crates() {
  if @can_dump { watch.dump_crates(@chosen) }
}

table words_for(refusal: Refusal) -> Str {
  :plan_is_full     => "Her plan is full."
  :at_sea_by_then   => "She’ll be at sea by then."
  :shore_in_the_way => "The shore is in the way. Draw round it."
  :no_way_there     => "The pilot can’t find a way from there. Draw her a course."
  :no_way_back      => "The pilot can’t find a way back to her course."
}

fn refuse(refusal: Refusal) { warn(words_for(refusal)) }
fn warn(text: Str) { toasts.show(text, kind: :warning) }
