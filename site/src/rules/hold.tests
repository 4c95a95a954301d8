test "the tally runs on from one catch to the next" {
  var hold = Hold()
  hold.stow(3)
  hold.land()
  hold.spoil(5)
  hold.land()
  hold.stow(10)
  hold.spoil(4)
  expect (hold.caught, hold.aboard, hold.landed, hold.spoiled) == (13, 6, 1, 6)
}
