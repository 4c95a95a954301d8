// One minute's step of a course, a meter at a time.
import ./point { Point }
import ./rulebook { is_highest_meter, touches_shore }
import ./seabed { Seabed }

// No step is longer than this, so as many equal parts are each a meter at most.
const last_meter = 11
pub type Meter = Int where 0 <= it <= last_meter

pub data Step { from: Point, to: Point }

// The point that's nearest to so many elevenths of the way.
pub fn Step.at(self, meter: Meter) -> Point {
  claim (11 * (result.x - @from.x) - meter * (@to.x - @from.x)).abs() <= 5
  claim (11 * (result.y - @from.y) - meter * (@to.y - @from.y)).abs() <= 5

  rest = last_meter - meter
  Point {
    x: (@from.x * rest + @to.x * meter + last_meter / 2) / last_meter,
    y: (@from.y * rest + @to.y * meter + last_meter / 2) / last_meter,
  }
}

pub fn Step.passes(self, point: Point) -> Bool {
  for meter in 0..=last_meter {
    if @at(meter) == point { return true }
  }

  false
}

// Sounds every meter. Of several that are as high, this is the first.
fn Step.highest(self, seabed: Seabed) -> Point {
  claim is_highest_meter(result, self, seabed)

  var top = @at(0), top_height = seabed.height_at(top)
  for meter in 1..=last_meter {
    invariant top_height == seabed.height_at(top)
    invariant every done in 0..meter { seabed.height_at(@at(done)) <= top_height }

    height = seabed.height_at(@at(meter))
    if height > top_height { (top, top_height) = (@at(meter), height) }
  }

  top
}

// The highest meter, if it's above both ends.
pub fn Step.crest(self, seabed: Seabed) -> Point? {
  top = @highest(seabed)
  ends = max(seabed.height_at(@from), seabed.height_at(@to))
  if seabed.height_at(top) > ends { top } else { none }
}

pub fn Step.is_off_shore(self, seabed: Seabed) -> Bool {
  claim result == not touches_shore(self, seabed)

  not seabed.is_shore(@highest(seabed))
}
