// The boats that work out of the harbor, and how deep they sit.
import ./hold { Crates }

pub const full_tanks = 10
pub type Drums = Int where 0 <= it <= full_tanks

// How many centimeters a boat settles for each thing that she carries.
pub const crate_sinkage = 3
pub const drum_sinkage = 6

pub table Hull | light_draft: Int | capacity: Crates {
  crabber      | 55               | 20
  drifter      | 85               | 32
  trawler      | 115              | 48
}

pub table Vessel | title: Str    | skipper: Str   | hull: Hull | color: Literal {
  kittiwake      | "Kittiwake"   | "Morag Reid"   | :drifter   | "#d9482f"
  puffin         | "Puffin"      | "Ewan Tait"    | :crabber   | "#f0b323"
  north_star     | "North Star"  | "Ingrid Voe"   | :trawler   | "#27508f"
  marigold       | "Marigold"    | "Tom Penhale"  | :drifter   | "#ee7d22"
  wren           | "Wren"        | "Ada Quill"    | :crabber   | "#d6609a"
  good_intent    | "Good Intent" | "Jonas Okafor" | :trawler   | "#1f7d52"
  selkie         | "Selkie"      | "Niamh Doyle"  | :drifter   | "#7a4fb5"
}

// How far below the surface the hull reaches, in centimeters.
pub fn Hull.draft(self, crates: Crates, fuel: Drums) -> Int {
  @light_draft + crates * crate_sinkage + fuel * drum_sinkage
}

pub proof fn unloading_lifts_and_refueling_lowers(
  hull: Hull,
  crates: Crates,
  fewer_crates: Crates,
  fuel: Drums,
  more_fuel: Drums,
) {
  claim if fewer_crates < crates { hull.draft(fewer_crates, fuel) < hull.draft(crates, fuel) }
  claim if more_fuel > fuel { hull.draft(crates, more_fuel) > hull.draft(crates, fuel) }
}

// Full tanks reach the far banks and fill the hold. With dry ones, she fills a quarter of it.
pub fn Hull.catch_with(self, fuel: Drums) -> Crates {
  claim @capacity <= 4 * result and result <= @capacity
  claim (result == @capacity) == (fuel == full_tanks)
  claim (4 * result == @capacity) == (fuel == 0)

  @capacity * (full_tanks + 3 * fuel) / (4 * full_tanks)
}

expect Hull.trawler.draft(48, 0) == 259 and Hull.trawler.draft(0, 10) == 175
expect [0, 5, 10].map(fuel => Hull.drifter.catch_with(fuel)) == [8, 20, 32]
