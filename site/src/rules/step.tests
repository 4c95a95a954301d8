import ./samples { at }

test "a step's meters run from end to end with no gap, and are the same both ways" {
  step = Step { from: at(20, 20), to: at(each(9..=31), each(9..=31)) }
  expect step.at(0) == step.from and step.at(11) == step.to
  for meter in 1..=11 {
    (before, here) = (step.at(meter - 1), step.at(meter))
    expect (here.x - before.x).abs() <= 1 and (here.y - before.y).abs() <= 1
    expect here == Step { from: step.to, to: step.from }.at(11 - meter)
  }
}
