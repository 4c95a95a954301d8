// Labels on the chart. They're sized in screen pixels, and make room for each other.
import browser
import ../status { Tone }
import ../vector { Vector }
import ./lens { Lens }
import ./shapes { Pen }

// `color` is that of the boat that the tag is about.
pub data Tag { spot: Vector, text: Text, tone: Tone, color: Text }

pub data Plate { center: Vector, width: F64, height: F64 }

pub fn Plate.covers(self, pixel: Vector) -> Bool {
  overlap(self, Plate { center: pixel, width: 0.0, height: 0.0 })
}

// The plate's color, and the lettering's.
table colors_of(tone: Tone) -> (Str, Str) {
  :calling => ("#ffd166", "#2b2205")
  :trouble => ("#b3301b", "#fff")
  else     => ("rgb(11 28 40 / 0.82)", "#f6ecd4")
}

// Returns where each tag went. Earlier ones get the first choice, and none covers a spot that's in
// `keep_clear`, or the sea's name.
pub fn draw(
  pen: Pen,
  lens: Lens,
  tags: [Tag],
  keep_clear: [Vector],
  sea_name: Plate,
) -> List<Plate> {
  sharpness = F64(pen.canvas.width) / lens.width
  font_size = (14.0 * lens.scale()).clamp(10.0, 14.0)
  pen.set_transform(sharpness, 0, 0, sharpness, 0, 0)
  pen.font = "600 {font_size}px system-ui, sans-serif"
  pen.text_align = :center
  pen.text_baseline = :middle

  clearing = 44.0 * lens.scale()
  var taken = keep_clear.map(spot => Plate {
    center: lens.to_screen(spot),
    width: clearing,
    height: clearing,
  })

  for tag in tags {
    width = pen.measure_text(tag.text).width + 24.0
    plate = find_room(
      Plate { center: lens.to_screen(tag.spot), width, height: font_size + 7.0 },
      taken,
      sea_name,
      lens,
    )
    taken.push(plate)
    draw_plate(pen, plate, tag)
  }

  taken[keep_clear.size..]
}

// Tries above and below the wanted place, a little further each time.
fn find_room(wanted: Plate, taken: [Plate], sea_name: Plate, lens: Lens) -> Plate {
  x = max(min(wanted.center.x, lens.width - wanted.width / 2.0 - 3.0), wanted.width / 2.0 + 3.0)
  for distance in 20..200 by 3 {
    for y in [wanted.center.y - F64(distance), wanted.center.y + F64(distance)] {
      plate = inshore_of(sea_name, Plate { ..wanted, center: Vector(x, y) }, lens)
      is_in_view = wanted.height / 2.0 < y < lens.height - wanted.height / 2.0
      if is_in_view and not taken.any(other => overlap(plate, other)) { return plate }
    }
  }

  inshore_of(sea_name, wanted, lens)
}

// The name runs along the edge of the chart, so a tag that would cover it moves in from that edge.
fn inshore_of(sea_name: Plate, plate: Plate, lens: Lens) -> Plate {
  if not overlap(plate, sea_name) { return plate }
  center = if lens.is_turned() {
    Vector(plate.center.x, sea_name.center.y + (sea_name.height + plate.height) / 2.0 + 2.0)
  } else {
    Vector(sea_name.center.x + (sea_name.width + plate.width) / 2.0 + 2.0, plate.center.y)
  }

  Plate { ..plate, center }
}

fn overlap(a: Plate, b: Plate) -> Bool {
  gap = a.center - b.center
  gap.x.abs() < (a.width + b.width) / 2.0 + 1.0 and gap.y.abs() < (a.height + b.height) / 2.0 + 1.0
}

fn draw_plate(pen: Pen, plate: Plate, tag: Tag) {
  (background, ink) = colors_of(tag.tone)
  left = plate.center.x - plate.width / 2.0
  pen.begin_path()
  pen.round_rect(
    left,
    plate.center.y - plate.height / 2.0,
    plate.width,
    plate.height,
    plate.height / 2.0,
  )
  pen.fill_style = background
  pen.fill()
  shapes.disc(pen, Vector(left + 9.5, plate.center.y), 4.8, "#fff")
  shapes.disc(pen, Vector(left + 9.5, plate.center.y), 3.8, tag.color)
  pen.fill_style = ink
  pen.fill_text(tag.text, plate.center.x + 5.0, plate.center.y + 0.5)
}

test "tags for one corner of the chart stay in view, and clear of each other" {
  lens = Lens { width: 600.0, height: 400.0 }
  wanted = Plate { center: Vector(0.0, 0.0), width: 100.0, height: 20.0 }
  sea_name = Plate { center: Vector(11.0, 320.0), width: 11.0, height: 120.0 }
  first = find_room(wanted, [], sea_name, lens)
  expect first.center == Vector(53.0, 20.0)
  expect find_room(wanted, [first], sea_name, lens).center == Vector(53.0, 41.0)
}

test "no tag covers the sea's name, even when so many want one spot that they run out of room" {
  (lens, width, height) = each(
    (Lens { width: 600.0, height: 400.0 }, 11.0, 120.0),
    (Lens { width: 400.0, height: 600.0 }, 120.0, 11.0),
  )
  sea_name = Plate { center: lens.to_screen(Vector(22.0, 640.0)), width, height }
  wanted = Plate { center: sea_name.center, width: 100.0, height: 20.0 }
  var taken = List<Plate>()
  for _ in 0..30 { taken.push(find_room(wanted, taken, sea_name, lens)) }
  expect not taken.any(plate => overlap(plate, sea_name))
}
