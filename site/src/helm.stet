// What the harbormaster has in hand: the chosen boat.

pub var chosen = 0

pub fn choose(id: Int) { @chosen = id }
