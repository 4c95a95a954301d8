// The canvas that the harbor is drawn on.
import browser
import page
import ../draw/lens { Lens }
import ../draw/painter { Painter, Scene }
import ../draw/tags { Plate }
import ../helm
import ../hints
import ../rules/forecast
import ../rules/point { Point }
import ../rules/press { Pointer, Target, target_of }
import ../rules/tide { watch_minutes }
import ../vector { Vector }
import ../watch
import ../words

var name_tags: List<(Int, Plate)> = []
live next_harbor = forecast.harbor_at(helm.shown, min(helm.shown.minute + 1, watch_minutes))

pub view ChartTable() {
  // Only the pointer that pressed first is followed, so a second finger can't wrench the line.
  // It's none while the keys have the pen.
  var pointer_id: Int? = none
  var is_over_a_boat = false
  live is_steering = helm.is_drawing and @pointer_id is none

  fn begin_press(event: PointerEvent) {
    is_second_finger = helm.is_drawing and @pointer_id is some(first) and first != event.id
    if event.button != 0 or is_second_finger { return }
    @pointer_id = event.id
    helm.begin_press(pointer_of(event), target_under(event))
  }

  fn move(event: PointerEvent) {
    @is_over_a_boat = target_under(event) != :no_boat
    if event.id == @pointer_id { helm.drag(pointer_of(event)) }
  }

  fn steer(event: KeyEvent) {
    if event.alt or event.ctrl or event.meta { return }
    way = way_of(event.key) else return
    box = page.rect("#chart") else panic("the chart has just heard a key")
    event.prevent_default()
    @pointer_id = none
    helm.steer(Lens { width: box.width, height: box.height }.way_on_chart(way))
  }

  <canvas
    id="chart"
    role="application"
    aria-label="Chart of the harbor. The arrow keys draw a course."
    tabindex="0"
    class.can-grab={@is_over_a_boat}
    class.drawing={helm.is_drawing}
    on.pointerdown={begin_press(event)}
    on.pointermove={move(event)}
    on.pointerup={if event.id == @pointer_id { helm.release(pointer_of(event)) }}
    on.pointercancel={if event.id == @pointer_id { helm.drop_gesture() }}
    on.keydown={if event.key == "Enter" { helm.lift_pen() } else { steer(event) }}
    on.blur={if @is_steering { helm.drop_gesture() }}
    on.mount={await animate(element)}
  ></canvas>
  <Banner is_steering={@is_steering}/>
}

table way_of(key: Str) -> Vector? {
  "ArrowLeft"  => Vector(-1.0, 0.0)
  "ArrowRight" => Vector(1.0, 0.0)
  "ArrowUp"    => Vector(0.0, -1.0)
  "ArrowDown"  => Vector(0.0, 1.0)
  else         => none
}

view Banner(is_steering: Bool) {
  if is_steering {
    <p class="banner" role="status">"Enter orders this course, and Escape drops it."</p>
  } else if helm.minutes_ahead > 0 {
    <p class="banner">"Looking ahead to {words.clock(helm.shown.minute)}"</p>
  } else if helm.last_stop is not none {
    <p class="banner" role="status">"Then where? Draw from her last stop, or ask the pilot."</p>
  } else if hints.hint_for(watch.harbor, watch.speed == :paused) is some(hint) {
    <p class="banner" role="status">{hint}</p>
  }
}

fn pointer_of(event: PointerEvent) -> Pointer {
  lens = Lens { width: event.width, height: event.height }
  Pointer {
    point: Point.nearest(lens.to_chart(event.x, event.y)),
    finger: if event.touch { some(Vector(event.client_x, event.client_y)) } else { none },
  }
}

fn target_under(event: PointerEvent) -> Target {
  target_of(pointer_of(event), tag_under(event), watch.harbor)
}

fn tag_under(event: PointerEvent) -> Int? {
  for (id, plate) in @name_tags {
    if plate.covers(Vector(event.x, event.y)) and watch.harbor.boats[id].is_home() { return id }
  }

  none
}

fn animate(canvas: HTMLCanvasElement) {
  pen = canvas.get_context("2d") else return
  var kept: Painter? = none
  var last_frame = 0.0
  loop {
    now = await Window.next_frame()
    lens = Lens { width: F64(canvas.client_width), height: F64(canvas.client_height) }
    if lens.width < 1.0 or lens.height < 1.0 { continue }
    if not (kept?.suits(lens, watch.layout) else false) {
      sharpness = window.device_pixel_ratio.clamp(1.0, 2.0)
      canvas.width = (lens.width * sharpness).round()
      canvas.height = (lens.height * sharpness).round()
      kept = Painter(pen, lens, watch.layout, watch.harbor)
    }

    if edit kept is some(painter) { paint(edit painter, (now - last_frame) / 1000.0) }
    last_frame = now
  }
}

fn paint(edit painter: Painter, elapsed_seconds: F64) {
  scene = Scene {
    harbor: helm.shown,
    next: @next_harbor,
    share: watch.spare_minutes,
    chosen: helm.chosen,
    track: helm.track,
    prospects: helm.prospects,
    blocked_line: helm.blocked_line,
    last_stop: helm.last_stop,
  }

  @name_tags = painter.paint(scene, elapsed_seconds)
}
