// Contour lines, traced from the same soundings that the boats ground on.
import ../rules/seabed { Seabed, columns, rows, spacing }
import ../vector { Vector }

// A line crosses between this sounding, which is below the height, and its neighbor one step away.
data Crossing { column: Int, row: Int, east: Int, south: Int }

// Closed outlines of all the ground that's below a height. They close beyond the chart's edge.
pub fn outlines(seabed: Seabed, height: Int) -> List<List<Vector>> {
  var found = List<List<Vector>>()
  var is_traced = List.filled(columns * rows, false)
  for row in 0..rows {
    for column in 0..columns {
      is_edge =
        is_below(seabed, height, column, row) and not is_below(seabed, height, column + 1, row)
      if is_edge and not is_traced[row * columns + column] {
        found.push(
          follow(seabed, height, Crossing { column, row, east: 1, south: 0 }, edit is_traced)
        )
      }
    }
  }

  found
}

fn follow(seabed: Seabed, height: Int, start: Crossing, edit is_traced: [Bool]) -> List<Vector> {
  var outline = List<Vector>()
  var at = start
  loop {
    if at.east == 1 { is_traced[at.row * columns + at.column] = true }
    outline.push(spot_of(seabed, height, at))
    at = next_crossing(seabed, height, at)
    if at == start { return outline }
  }
}

// Walks clockwise round the low ground: it turns in if it must, and out if it can.
fn next_crossing(seabed: Seabed, height: Int, at: Crossing) -> Crossing {
  (column, row) = (at.column - at.south, at.row + at.east)
  if not is_below(seabed, height, column, row) {
    Crossing { ..at, east: -at.south, south: at.east }
  } else if not is_below(seabed, height, column + at.east, row + at.south) {
    Crossing { ..at, column, row }
  } else {
    Crossing { column: column + at.east, row: row + at.south, east: at.south, south: -at.east }
  }
}

fn spot_of(seabed: Seabed, height: Int, at: Crossing) -> Vector {
  (column, row) = (at.column + at.east, at.row + at.south)
  var share = 1.0
  if is_on_chart(column, row) {
    low = seabed.soundings[at.row * columns + at.column]
    share = F64(height - low) / F64(seabed.soundings[row * columns + column] - low)
  }

  Vector(F64(at.column), F64(at.row)).toward(Vector(F64(column), F64(row)), share) * F64(spacing)
}

fn is_on_chart(column: Int, row: Int) -> Bool { 0 <= column < columns and 0 <= row < rows }

fn is_below(seabed: Seabed, height: Int, column: Int, row: Int) -> Bool {
  is_on_chart(column, row) and seabed.soundings[row * columns + column] < height
}

test "a round pit has one round outline, at the height that was asked for" {
  center = Vector(600.0, 400.0)
  pit = Seabed((x, y) => Vector(F64(x), F64(y)).distance(center).round().to_int_clamped(0, 2000))
  [outline] = outlines(pit, 123) else panic("there should be one outline")
  expect outline.size > 100 and outline.all(spot => spot.distance(center).is_near(123.0, 1.0))
  expect outlines(pit, 0).is_empty()
}

test "an island in a flooded chart is a second outline" {
  flooded = Seabed((x, y) => if (x, y) == (80, 40) { 400 } else { 0 })
  expect outlines(flooded, 200).map(outline => outline.size) == [2 * (columns + rows), 4]
}
