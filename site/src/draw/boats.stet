// A boat from above. She's drawn about the origin, with her bow toward positive x.
import browser
import ../rules/boat { Boat }
import ../rules/fleet { Hull }
import ../vector { Vector }
import ./shapes { Pen, block, disc }

pub type Motion = still | sailing | aground

// Half her length, and half her beam.
table size_of(hull: Hull) -> (F64, F64) {
  :crabber => (19.0, 7.5)
  :drifter => (25.0, 9.0)
  :trawler => (31.0, 10.0)
}

pub fn draw(pen: Pen, boat: Boat, motion: Motion, seconds: F64) {
  (length, beam) = size_of(boat.vessel.hull)
  match motion {
    :still => pen.rotate((seconds * 1.4 + F64(Int(boat.vessel))).sin() * 0.025)
    :sailing => draw_wake(pen, length, beam, seconds)
    :aground => {
      trace_hull(pen, length + 3.0, beam + 2.0)
      shapes.stroke(pen, "rgb(92 62 30 / 0.55)", 9.0)

      // She lies over on her bilge.
      pen.transform(1, 0, 0.3, 0.82, 0, 0)
    }
  }

  trace_hull(pen, length, beam)
  shapes.stroke(pen, "rgb(8 24 36 / 0.6)", 3.0)
  pen.fill_style = boat.vessel.color
  pen.fill()
  trace_hull(pen, length - 4.0, beam - 3.0)
  pen.fill_style = "#ead9b2"
  pen.fill()
  block(pen, -length + 5.0, -beam + 3.0, length * 0.45, 2.0 * beam - 6.0, boat.vessel.color)
  block(pen, -length * 0.55 + 3.0, -beam + 3.0, 2.0, 2.0 * beam - 6.0, "#fff")
  draw_crates(pen, boat.hold.aboard, -length * 0.55 + 6.5)
}

// Each box on deck stands for four crates.
fn draw_crates(pen: Pen, crates: Int, from: F64) {
  for index in 0..crates.ceil_div(4) {
    block(pen, from + F64(index / 2) * 4.6, -4.3 + F64(index % 2) * 4.6, 4.0, 4.0, "#33658a")
  }
}

fn trace_hull(pen: Pen, length: F64, beam: F64) {
  pen.begin_path()
  pen.move_to(length, 0)
  pen.bezier_curve_to(length * 0.6, beam * 1.25, -length * 0.5, beam * 1.1, -length, beam * 0.75)
  pen.line_to(-length, -beam * 0.75)
  pen.bezier_curve_to(-length * 0.5, -beam * 1.1, length * 0.6, -beam * 1.25, length, 0)
  pen.close_path()
}

fn draw_wake(pen: Pen, length: F64, beam: F64, seconds: F64) {
  for index in 0..7 {
    age = (F64(index) + (seconds * 5.0).floor_mod(1.0)) / 7.0
    for side in [-1.0, 1.0] {
      spot = Vector(-length - age * 34.0, side * beam * (0.4 + age * 0.8))
      disc(pen, spot, 3.0 + age * 1.5, "rgb(255 255 255 / {0.4 * (1.0 - age)})")
    }
  }
}

// Gulls gather over a boat whose fish is going over the side.
pub fn draw_gulls(pen: Pen, over: Vector, seconds: F64) {
  for index in 0..4 {
    angle = seconds * (1.0 + 0.17 * F64(index)) + F64(index) * 1.9
    flap = (seconds * 7.0 + F64(index)).sin() * 1.5
    shapes.placed(pen, over + Vector.at_angle(angle) * (22.0 + 5.0 * F64(index)), angle, () => {
      wings = [
        Vector(-7.0, flap),
        Vector(-3.0, 2.5),
        Vector(0.0, 0.0),
        Vector(3.0, 2.5),
        Vector(7.0, flap),
      ]
      shapes.line(pen, wings, "#fff", 1.8)
    })
  }
}

// Crates swing ashore from a boat that's unloading, and drums swing aboard one that's refueling.
pub fn draw_cargo(pen: Pen, deck: Vector, quayside: Vector, is_fuel: Bool, seconds: F64) {
  share = (seconds * 1.2).floor_mod(1.0)
  if is_fuel {
    disc(pen, quayside.toward(deck, share), 4.4, "#fff")
    disc(pen, quayside.toward(deck, share), 3.4, "#8d2f24")
  } else {
    spot = deck.toward(quayside, share)
    block(pen, spot.x - 4.0, spot.y - 4.0, 8.0, 8.0, "#fff")
    block(pen, spot.x - 3.0, spot.y - 3.0, 6.0, 6.0, "#33658a")
  }
}
