// Places on the chart, in meters from its northwest corner.
import ../vector { Vector }

pub const chart_width = 1200
pub const chart_height = 800

pub type Easting = Int where 0 <= it < chart_width
pub type Southing = Int where 0 <= it < chart_height

// The rules use whole numbers, so that "shallower than" never depends on rounding.
pub data Point { x: Easting, y: Southing }

// The point on the chart that's nearest to a spot, which may be off its edge.
pub fn Point.nearest(spot: Vector) -> Point {
  Point {
    x: spot.x.round().to_int_clamped(0, chart_width - 1),
    y: spot.y.round().to_int_clamped(0, chart_height - 1),
  }
}

pub fn Point.vector(self) -> Vector { Vector { x: F64(@x), y: F64(@y) } }

pub fn Point.is_within(self, meters: u16, other: Point) -> Bool {
  (east, south) = (other.x - @x, other.y - @y)
  east * east + south * south <= Int(meters) * meters
}
