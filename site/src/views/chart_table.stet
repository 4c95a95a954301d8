// The canvas that the harbor is drawn on.
import browser
import ../draw/lens { Lens }
import ../draw/painter { Painter, Scene }
import ../helm
import ../rules/forecast
import ../rules/tide { watch_minutes }
import ../watch

live next_harbor = forecast.harbor_at(watch.harbor, min(watch.harbor.minute + 1, watch_minutes))

pub view ChartTable() {
  <canvas
    id="chart"
    role="img"
    aria-label="Chart of the harbor"
    on.mount={await animate(element)}
  ></canvas>
}

fn animate(canvas: HTMLCanvasElement) {
  pen = canvas.get_context("2d") else return
  var kept: Painter? = none
  var last_frame = 0.0
  loop {
    now = await Window.next_frame()
    lens = Lens { width: F64(canvas.client_width), height: F64(canvas.client_height) }
    if lens.width < 1.0 or lens.height < 1.0 { continue }
    if not (kept?.suits(lens, watch.layout) else false) {
      sharpness = window.device_pixel_ratio.clamp(1.0, 2.0)
      canvas.width = (lens.width * sharpness).round()
      canvas.height = (lens.height * sharpness).round()
      kept = Painter(pen, lens, watch.layout, watch.harbor)
    }

    if edit kept is some(painter) { paint(edit painter, (now - last_frame) / 1000.0) }
    last_frame = now
  }
}

fn paint(edit painter: Painter, elapsed_seconds: F64) {
  scene = Scene {
    harbor: watch.harbor,
    next: @next_harbor,
    share: watch.spare_minutes,
    chosen: helm.chosen,
  }

  painter.paint(scene, elapsed_seconds)
}
