expect cell_name(0) == "A1" and cell_name(13) == "C2" and cell_name(76) == "K7"
expect cell_at(11, 0) is none and cell_at(0, -1) is none and cell_at(2, 1) == 13

test "the end of a row is nowhere near the start of the next" {
  expect neighbors(10) == [9, 21]
  expect touch(10, 20) and not touch(10, 11) and not touch(10, 22)
}

test "a walk goes a side at a time, and ends where it was going" (from: Cell, to: Cell) {
  var here = from
  for step in walk(from, to) {
    expect neighbors(here).has(step)
    here = step
  }

  expect here == to
}
