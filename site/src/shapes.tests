test "a point is matched to its square, however the picture is fitted to its box" {
  expect cell_under(Point { x: 25.0, y: 25.0 }, 928.0, 608.0) == 0
  expect cell_under(Point { x: 23.0, y: 25.0 }, 928.0, 608.0) is none
  expect cell_under(Point { x: 100.0 + 451.0, y: 291.0 }, 664.0, 304.0) == 76
  expect cell_under(Point { x: 53.0, y: 100.0 + 53.0 }, 464.0, 504.0) == 12
  expect cell_under(Point { x: 0.0, y: 0.0 }, 0.0, 0.0) is none
}
