// What stands in the water or is printed over it: the quays, the buoys and the names of places.
import browser
import math { pi }
import ../rules/chart { sea_edge }
import ../rules/point { chart_height }
import ../survey/layout { Dock, Layout }
import ../vector { Vector }
import ./lens { Lens }
import ./shapes { Pen, block, disc }
import ./tags { Plate }

const serif = "'Iowan Old Style', 'Palatino Linotype', Palatino, Georgia, serif"

const sea_name = "THE OPEN SEA"
const sea_name_spot = Vector(F64(sea_edge) / 2.0, F64(chart_height) * 0.8)
const sea_name_size = 15.0

pub fn draw(pen: Pen, lens: Lens, layout: Layout) {
  draw_open_sea(pen, lens)
  for spot in buoys(layout) {
    disc(pen, spot + Vector(1.0, 1.5), 4.0, "rgb(0 20 40 / 0.25)")
    disc(pen, spot, 3.6, "#f5c542")
    disc(pen, spot, 1.4, "#23313a")
  }

  for dock in layout.docks {
    shapes.placed(pen, dock.quay.wall, dock.quay.outward.angle(), () => draw_quay(pen, dock))
  }

  shapes.upright(pen, lens, layout.mouth + Vector(20.0, 0.0), () => {
    pen.font = "italic 16px {serif}"
    pen.fill_style = "rgb(10 50 70 / 0.6)"
    pen.fill_text("The Bar", 0, 0)
  })
}

fn draw_open_sea(pen: Pen, lens: Lens) {
  (edge, length) = (F64(sea_edge), F64(chart_height))
  block(pen, 0.0, 0.0, edge, length, "rgb(6 30 60 / 0.3)")
  pen.set_line_dash([2, 8])
  shapes.line(pen, [Vector(edge, 0.0), Vector(edge, length)], "rgb(255 255 255 / 0.5)", 1.5)
  pen.set_line_dash(List<F64>())
  shapes.placed(pen, sea_name_spot, -pi / 2.0, () => {
    use_sea_lettering(pen, lens)
    pen.text_align = :center
    pen.text_baseline = :middle
    pen.fill_style = "rgb(225 240 250 / 0.8)"
    pen.fill_text(sea_name, 0, 0)
  })
}

fn use_sea_lettering(pen: Pen, lens: Lens) {
  pen.font = "italic {sea_name_size * lens.lettering()}px {serif}"
  pen.letter_spacing = "6px"
}

// The part of the screen that the sea's name takes up.
pub fn sea_name_plate(pen: Pen, lens: Lens) -> Plate {
  pen.save()
  use_sea_lettering(pen, lens)
  along = pen.measure_text(sea_name).width * lens.scale()
  pen.restore()
  across = sea_name_size * lens.lettering() * lens.scale()
  (width, height) = if lens.is_turned() { (along, across) } else { (across, along) }
  Plate { center: lens.to_screen(sea_name_spot), width, height }
}

// The buoys are strung along the fairway, on one side and then the other.
pub fn buoys(layout: Layout) -> List<Vector> {
  line = layout.fairway.line
  var spots = List<Vector>()
  var last = line[0]
  for index in 1..line.size {
    is_off_a_quay = layout.docks.any(dock => dock.quay.wall.distance(line[index]) < 140.0)
    if is_off_a_quay or line[index].distance(last) < 85.0 { continue }
    side = if spots.size % 2 == 0 { pi / 2.0 } else { -pi / 2.0 }
    spots.push(line[index] + Vector.at_angle((line[index] - line[index - 1]).angle() + side) * 26.0)
    last = line[index]
  }

  spots
}

// The wall runs along the y axis, and the water is toward positive x.
fn draw_quay(pen: Pen, dock: Dock) {
  is_timber = dock.berth != :market
  block(pen, 0.0, -80.0, 5.0, 160.0, "rgb(10 25 35 / 0.3)")
  block(pen, -30.0, -80.0, 33.0, 160.0, if is_timber { "#a9825a" } else { "#c3bcae" })
  for y in -80..80 by (if is_timber { 5 } else { 16 }) {
    block(pen, -30.0, F64(y), 33.0, 0.7, "rgb(40 30 20 / 0.22)")
  }

  block(pen, 0.0, -80.0, 3.0, 160.0, "#54483c")
  for y in -72..=72 by 24 { disc(pen, Vector(-2.5, F64(y)), 2.0, "#2b2a2a") }
  if dock.berth.sells_fuel { draw_tanks(pen) } else { draw_crane(pen) }
}

fn draw_tanks(pen: Pen) {
  for y in [-58.0, -34.0, 52.0] {
    disc(pen, Vector(-17.0, y), 10.5, "#8d2f24")
    disc(pen, Vector(-17.0, y), 8.5, "#eee7d8")
    disc(pen, Vector(-17.0, y), 2.0, "#8d2f24")
  }
}

fn draw_crane(pen: Pen) {
  for index in 0..7 {
    block(pen, -26.0 + F64(index % 2) * 8.0, 40.0 + F64(index / 2) * 9.0, 6.5, 7.5, "#4b83a6")
  }

  disc(pen, Vector(-14.0, -44.0), 8.0, "#3a4048")
  shapes.line(pen, [Vector(-17.0, -50.0), Vector(-1.0, -16.0)], "#f2b632", 4.0)
}

pub fn signboard_of(dock: Dock) -> Vector { dock.offing(-58.0) }

// These are drawn apart from the rest, so that the night doesn't dim them.
pub fn draw_signboards(pen: Pen, lens: Lens, layout: Layout) {
  for dock in layout.docks {
    shapes.upright(pen, lens, signboard_of(dock), () => draw_signboard(pen, dock.berth.title))
  }
}

// A name is set a word to a line, so that it fits on the land behind its quay.
fn draw_signboard(pen: Pen, title: Str) {
  pen.font = "bold 16px {serif}"
  pen.line_join = :round
  pen.line_width = 4
  pen.stroke_style = "rgb(246 240 216 / 0.85)"
  pen.fill_style = "#23313a"
  for index, word in title.split(' ').list() {
    pen.stroke_text(word, 0, index * 16 - 8)
    pen.fill_text(word, 0, index * 16 - 8)
  }
}
