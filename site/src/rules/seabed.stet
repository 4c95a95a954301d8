// The shape of the bottom, as a grid of soundings.
import ./point { Point, chart_height, chart_width }
import ./tide { Height }

pub const spacing = 8
pub const columns = chart_width / spacing + 1
pub const rows = chart_height / spacing + 1

// Ground this high is the shore, which no course may cross.
pub const shore_height = 280

pub type Seabed { pub readonly soundings: List<Height> }
  claim @soundings.size == columns * rows

// Sounds the whole chart. `height` is given the meters east and south of its corner.
pub fn Seabed.new(height: fn(Int, Int) -> Height) -> Seabed {
  soundings = List.filled_by(columns * rows, index => {
    height(index % columns * spacing, index / columns * spacing)
  })

  Seabed { soundings }
}

// The corners of the square that a point is in, starting from the northwest.
pub spec fn Seabed.soundings_around(self, point: Point) -> [Height] {
  (column, row) = (point.x / spacing, point.y / spacing)
  (north, south) = (row * columns + column, (row + 1) * columns + column)
  [@soundings[north], @soundings[north + 1], @soundings[south], @soundings[south + 1]]
}

// The height of the bottom above chart datum, blended from the four nearest soundings.
pub fn Seabed.height_at(self, point: Point) -> Height {
  spec around = @soundings_around(point)
  claim any sounding in around { sounding <= result }
  claim any sounding in around { sounding >= result }
  claim if point.x % spacing == 0 and point.y % spacing == 0 { result == around[0] }

  corner = point.y / spacing * columns + point.x / spacing
  (east, south) = (point.x % spacing, point.y % spacing)
  upper = @soundings[corner] * (spacing - east) + @soundings[corner + 1] * east
  lower = @soundings[corner + columns] * (spacing - east) + @soundings[corner + columns + 1] * east
  (upper * (spacing - south) + lower * south) / (spacing * spacing)
}

pub fn Seabed.is_shore(self, point: Point) -> Bool { @height_at(point) >= shore_height }
