// The slow parts of the picture, which are kept from one frame to the next.
import browser
import ../rules/chart { Chart }
import ../survey/layout { Layout }
import ./ground
import ./lens { Lens }
import ./marks
import ./shapes { Pen }
import ./town
import ./water

// `dry` never changes. `flooded` is a copy of it with the water on top.
pub type Backdrop { dry: Pen, flooded: Pen, lens: Lens, level: Int? = none }

pub fn Backdrop.new(pen: Pen, lens: Lens, layout: Layout, chart: Chart) -> Backdrop {
  dry = shapes.blank_sheet(pen.canvas.width, pen.canvas.height)
  shapes.aim(dry, lens)
  ground.draw(dry, chart.seabed)
  town.draw(dry, layout, chart.seabed)
  Backdrop { dry, flooded: shapes.blank_sheet(pen.canvas.width, pen.canvas.height), lens }
}

pub fn Backdrop.draw(edit self, pen: Pen, layout: Layout, chart: Chart, level: Int) {
  if @level != level {
    start_from(@flooded, @dry, @lens)
    water.draw(@flooded, chart.seabed, level)
    marks.draw(@flooded, @lens, layout)
    @level = level
  }

  start_from(pen, @flooded, @lens)
}

fn start_from(pen: Pen, sheet: Pen, lens: Lens) {
  pen.reset_transform()
  pen.draw_image(sheet.canvas, 0, 0)
  shapes.aim(pen, lens)
}
