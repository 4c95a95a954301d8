// Makes the harbor that a seed stands for. The same seed always gives the same watch.
import random
import ../rules/boat { Timetable }
import ../rules/chart { Chart }
import ../rules/fleet { Vessel }
import ../rules/harbor { Harbor }
import ../rules/point { Point }
import ../rules/seabed { Seabed }
import ../rules/tide { Tide }
import ../vector { Vector }
import ./layout { Layout }
import ./terrain

// The first boat has the harbor to herself for a while, and then the rest crowd in.
const first_arrivals = [0, 60, 130, 230, 380, 620, 720]
const anchorage_rows = [400, 300, 500, 200, 600, 100, 700]

pub fn open_harbor(layout: Layout) -> Harbor {
  var rng = random.stream(layout.seed, 1)
  chart = Chart {
    seabed: Seabed((x, y) => {
      terrain.height(layout, Vector(F64(x), F64(y))).round().to_int_clamped(-2000, 2000)
    }),
    tide: Tide(340 + rng.below(40), 470 + rng.below(50)),
    market: layout.dock(:market).quay,
    pier: layout.dock(:pier).quay,
    jetty: layout.dock(:jetty).quay,
  }

  Harbor(chart, Vessel.all.map(vessel => (vessel, timetable(edit rng, Int(vessel)))))
}

fn timetable(edit rng: random.Rng, id: Int) -> Timetable {
  Timetable {
    first_due: if id == 0 { 0 } else { first_arrivals[id] + rng.below(50) },
    first_fuel: 7 + rng.below(4),
    trip_minutes: 420 + rng.below(150),
    anchorage: Point { x: 105, y: anchorage_rows[id] },
  }
}
