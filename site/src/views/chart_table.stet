// The canvas that the harbor is drawn on.
import browser
import ../draw/lens { Lens }
import ../draw/painter { Painter, Scene }
import ../draw/tags { Plate }
import ../helm
import ../hints
import ../rules/forecast
import ../rules/point { Point }
import ../rules/sketch { boat_near }
import ../rules/tide { watch_minutes }
import ../vector { Vector }
import ../watch
import ../words

var name_tags: List<(Int, Plate)> = []
live next_harbor = forecast.harbor_at(helm.shown, min(helm.shown.minute + 1, watch_minutes))

pub view ChartTable() {
  // Only the pointer that pressed first is followed, so a second finger can't wrench the line.
  var pointer = 0
  var is_over_a_boat = false

  fn press(event: PointerEvent) {
    if event.button != 0 or (helm.is_drawing and event.id != @pointer) { return }
    @pointer = event.id
    helm.press(point_of(event), boat_under(event))
  }

  fn move(event: PointerEvent) {
    @is_over_a_boat = boat_under(event) is not none
    if helm.is_drawing and event.id == @pointer { helm.drag(point_of(event)) }
  }

  <canvas
    id="chart"
    role="img"
    aria-label="Chart of the harbor"
    class.can-grab={@is_over_a_boat}
    class.drawing={helm.is_drawing}
    on.pointerdown={press(event)}
    on.pointermove={move(event)}
    on.pointerup={if event.id == @pointer { helm.release(point_of(event)) }}
    on.pointercancel={if event.id == @pointer { helm.drop_gesture() }}
    on.mount={await animate(element)}
  ></canvas>
  <Banner/>
}

view Banner() {
  if helm.minutes_ahead > 0 {
    <p class="banner">"Looking ahead to {words.clock(helm.shown.minute)}"</p>
  } else if hints.hint_for(watch.harbor, watch.speed == :paused) is some(hint) {
    <p class="banner" role="status">{hint}</p>
  }
}

fn point_of(event: PointerEvent) -> Point {
  Point.nearest(Lens { width: event.width, height: event.height }.to_chart(event.x, event.y))
}

// A boat can be picked up by her tag too, which is the easier target in a raft.
fn boat_under(event: PointerEvent) -> Int? {
  for (id, plate) in @name_tags {
    if plate.covers(Vector(event.x, event.y)) and watch.harbor.boats[id].is_home() { return id }
  }

  // A finger is less exact than a mouse.
  boat_near(watch.harbor, point_of(event), if event.touch { 60 } else { 42 })
}

fn animate(canvas: HTMLCanvasElement) {
  pen = canvas.get_context("2d") else return
  var kept: Painter? = none
  var last_frame = 0.0
  loop {
    now = await Window.next_frame()
    lens = Lens { width: F64(canvas.client_width), height: F64(canvas.client_height) }
    if lens.width < 1.0 or lens.height < 1.0 { continue }
    if not (kept?.suits(lens, watch.layout) else false) {
      sharpness = window.device_pixel_ratio.clamp(1.0, 2.0)
      canvas.width = (lens.width * sharpness).round()
      canvas.height = (lens.height * sharpness).round()
      kept = Painter(pen, lens, watch.layout, watch.harbor)
    }

    if edit kept is some(painter) { paint(edit painter, (now - last_frame) / 1000.0) }
    last_frame = now
  }
}

fn paint(edit painter: Painter, elapsed_seconds: F64) {
  scene = Scene {
    harbor: helm.shown,
    next: @next_harbor,
    share: watch.spare_minutes,
    chosen: helm.chosen,
    track: helm.track,
    prospects: helm.prospects,
  }

  @name_tags = painter.paint(scene, elapsed_seconds)
}
