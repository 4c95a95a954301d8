// The tide. Times are minutes since the watch began, and heights are centimeters above chart datum.
import math { tau }

// From one high water to the next is 12 hours and 25 minutes.
pub const tide_minutes = 745
pub const tides_in_watch = 4
pub const watch_minutes = tides_in_watch * tide_minutes

// The watch opens on the flood, so that the first boats have water to come in on.
const first_high_water = 200
const mean_level = 260.0

pub type Minute = Int where 0 <= it <= watch_minutes
pub type Height = Int where -2000 <= it <= 2000

// A tide table, with a line for each minute. The boats, the preview and the drawings all read it.
pub type Tide { levels: List<Height> }
  claim @levels.size == watch_minutes + 1

// A tide whose range, from low water to high, grows steadily over the watch.
pub fn Tide.new(first_range: Height, last_range: Height) -> Tide {
  levels = List.filled_by(watch_minutes + 1, minute => {
    range = F64(first_range) + F64(last_range - first_range) * F64(minute) / F64(watch_minutes)
    level_in_cycle(minute, range)
  })

  Tide { levels }
}

fn level_in_cycle(minute: Int, range: F64) -> Height {
  angle = tau * F64(minute - first_high_water) / F64(tide_minutes)
  (mean_level + range / 2.0 * angle.cos()).round().to_int_clamped(-2000, 2000)
}

pub fn Tide.level(self, minute: Minute) -> Height { @levels[minute] }

pub fn is_flooding(minute: Minute) -> Bool {
  (minute - first_high_water).floor_mod(tide_minutes) >= tide_minutes / 2
}

// A high water or a low water.
pub data Turn { key minute: Minute, is_high: Bool }

pub const turns: List<Turn> = List.filled_by(2 * tides_in_watch, index => {
  Turn { minute: first_high_water + index * tide_minutes / 2, is_high: index % 2 == 0 }
})

// Which of the watch's tides this is, counting from 1.
pub fn tide_number(minute: Minute) -> Int { min(minute / tide_minutes + 1, tides_in_watch) }
