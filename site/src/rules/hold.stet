// A boat's fish hold, and the tally of every crate that has been through it.

pub type Crates = Int where 0 <= it <= 100

// Other files can read the tally, but only the functions here can change it.
pub type Hold {
  pub readonly caught: Int,
  pub readonly aboard: Crates,
  pub readonly landed: Int,
  pub readonly spoiled: Int,
}
  // Every crate is aboard, landed or spoiled.
  claim @caught == @aboard + @landed + @spoiled
  claim @landed >= 0 and @spoiled >= 0

pub fn Hold.new() -> Hold { Hold { caught: 0, aboard: 0, landed: 0, spoiled: 0 } }

pub fn Hold.stow(edit self, crates: Crates) {
  require @aboard == 0
  claim @aboard == crates and @landed == old @landed and @spoiled == old @spoiled

  @caught += crates
  @aboard = crates
}

// Lands one crate, if there is one.
pub fn Hold.land(edit self) {
  claim @landed == old @landed + min(1, old @aboard)
  claim @caught == old @caught and @spoiled == old @spoiled

  if @aboard == 0 { return }
  @aboard -= 1
  @landed += 1
}

// Tips crates over the side, or as many of them as there are.
pub fn Hold.spoil(edit self, crates: Crates) {
  claim @spoiled == old @spoiled + min(crates, old @aboard)
  claim @caught == old @caught and @landed == old @landed

  lost = min(crates, @aboard)
  @aboard -= lost
  @spoiled += lost
}
