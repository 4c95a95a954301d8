// One minute's step of a course, a meter at a time.
import ./point { Point }
import ./rulebook { is_highest_ahead, lies_ahead, touches_shore }
import ./seabed { Seabed }

// No step is longer than this, so as many equal parts are each a meter at most.
const last_meter = 11
pub type Meter = Int where 0 <= it <= last_meter

pub data Step { from: Point, to: Point }

// The point that's nearest to so many elevenths of the way.
pub fn Step.at(self, meter: Meter) -> Point {
  claim (11 * (result.x - @from.x) - meter * (@to.x - @from.x)).abs() <= 5
  claim (11 * (result.y - @from.y) - meter * (@to.y - @from.y)).abs() <= 5

  rest = last_meter - meter
  Point {
    x: (@from.x * rest + @to.x * meter + last_meter / 2) / last_meter,
    y: (@from.y * rest + @to.y * meter + last_meter / 2) / last_meter,
  }
}

// The first meter that's at a point, if the step passes it.
pub fn Step.meter_at(self, point: Point) -> Meter? {
  for meter in 0..=last_meter {
    if @at(meter) == point { return meter }
  }

  none
}

// Sounds every meter from this one on. Of several that are as high, this is the first.
fn Step.highest(self, first: Meter, seabed: Seabed) -> Point {
  claim any meter in first..=last_meter { @at(meter) == result }
  claim every meter in first..=last_meter {
    seabed.height_at(@at(meter)) <= seabed.height_at(result)
  }

  var top = @at(first), top_height = seabed.height_at(top)
  for meter in first + 1..=last_meter {
    invariant top_height == seabed.height_at(top)
    invariant every done in first..meter { seabed.height_at(@at(done)) <= top_height }

    height = seabed.height_at(@at(meter))
    if height > top_height { (top, top_height) = (@at(meter), height) }
  }

  top
}

// The highest meter from a point of the step on, if it's above both that point and the step's end.
pub fn Step.crest_after(self, point: Point, seabed: Seabed) -> Point? {
  spec higher_end = max(seabed.height_at(point), seabed.height_at(@to))
  claim if result is some(crest) {
    is_highest_ahead(crest, self, point, seabed) and seabed.height_at(crest) > higher_end
  } else {
    every meter: Meter {
      if lies_ahead(meter, self, point) { seabed.height_at(@at(meter)) <= higher_end }
    }
  }

  top = @highest(try @meter_at(point), seabed)
  ends = max(seabed.height_at(point), seabed.height_at(@to))
  if seabed.height_at(top) > ends { top } else { none }
}

pub fn Step.is_off_shore(self, seabed: Seabed) -> Bool {
  claim result == not touches_shore(self, seabed)

  not seabed.is_shore(@highest(0, seabed))
}
