// One minute's step of a course, a meter at a time.
import ./point { Point }

// No step is longer than this, so as many equal parts are each a meter at most.
const last_meter = 11
pub type Meter = Int where 0 <= it <= last_meter

pub data Step { from: Point, to: Point }

// The point that's nearest to so many elevenths of the way.
pub fn Step.at(self, meter: Meter) -> Point {
  claim (11 * (result.x - @from.x) - meter * (@to.x - @from.x)).abs() <= 5
  claim (11 * (result.y - @from.y) - meter * (@to.y - @from.y)).abs() <= 5

  rest = last_meter - meter
  Point {
    x: (@from.x * rest + @to.x * meter + last_meter / 2) / last_meter,
    y: (@from.y * rest + @to.y * meter + last_meter / 2) / last_meter,
  }
}
