// The canvas that the harbor is drawn on.
import browser
import ../draw/backdrop { Backdrop }
import ../draw/lens { Lens }
import ../watch

pub view ChartTable() {
  <canvas
    id="chart"
    role="img"
    aria-label="Chart of the harbor"
    on.mount={await animate(element)}
  ></canvas>
}

fn animate(canvas: HTMLCanvasElement) {
  pen = canvas.get_context("2d") else return
  var kept: Backdrop? = none
  loop {
    _ = await Window.next_frame()
    lens = Lens { width: F64(canvas.client_width), height: F64(canvas.client_height) }
    if lens.width < 1.0 or lens.height < 1.0 { continue }
    if not (kept?.suits(lens, watch.layout) else false) {
      sharpness = window.device_pixel_ratio.clamp(1.0, 2.0)
      canvas.width = (lens.width * sharpness).round()
      canvas.height = (lens.height * sharpness).round()
      kept = Backdrop(pen, lens, watch.layout, watch.harbor.chart.value)
    }

    if edit kept is some(backdrop) {
      backdrop.draw(pen, watch.layout, watch.harbor.chart.value, watch.harbor.level())
    }
  }
}
