// The slow parts of the picture, which are kept from one frame to the next.
import browser
import ../rules/chart { Chart }
import ../survey/layout { Layout }
import ./ground
import ./lens { Lens }
import ./marks
import ./shapes { Pen }
import ./town
import ./water

// `dry` never changes. `flooded` is a copy of it with water on top, for the level and draft in
// `shown`.
pub type Backdrop { dry: Pen, flooded: Pen, lens: Lens, shown: (Int, Int?)? = none }

pub fn Backdrop.new(pen: Pen, lens: Lens, layout: Layout, chart: Chart) -> Backdrop {
  dry = shapes.blank_sheet(pen.canvas.width, pen.canvas.height)
  shapes.aim(dry, lens)
  ground.draw(dry, chart.seabed)
  town.draw(dry, layout, chart.seabed)
  Backdrop { dry, flooded: shapes.blank_sheet(pen.canvas.width, pen.canvas.height), lens }
}

// With a draft, the water that's too shallow for it is hatched.
pub fn Backdrop.draw(edit self, pen: Pen, layout: Layout, chart: Chart, level: Int, draft: Int?) {
  if @shown != some((level, draft)) {
    start_from(@flooded, @dry, @lens)
    water.draw(@flooded, chart.seabed, level)
    if draft is some(needed) { water.draw_shoals(@flooded, chart.seabed, level, needed) }
    marks.draw(@flooded, @lens, layout)
    @shown = (level, draft)
  }

  start_from(pen, @flooded, @lens)
}

fn start_from(pen: Pen, sheet: Pen, lens: Lens) {
  pen.reset_transform()
  pen.draw_image(sheet.canvas, 0, 0)
  shapes.aim(pen, lens)
}
