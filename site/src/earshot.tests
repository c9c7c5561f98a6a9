import ./drawing { read_plots }
import ./grid { cell_count, home_of }

// The way from Ada to Bram, on a map whose first rows are these.
fn way(rows: [Str]) -> List<Cell>? {
  drawing = rows.map(row => row.pad_end(11, '.')).join("").pad_end(cell_count, '.')
  plots = read_plots(drawing) else panic("the map is miswritten")
  route_between(plots, try home_of(plots, :ada), try home_of(plots, :bram))
}

test "a voice crosses three squares of lane, but not four, and never the grass" {
  expect way(["a+++b"]) == some([0, 1, 2, 3])
  expect way(["a++++b"]) is none
  expect way(["a+.+b"]) is none
  expect way(["a+", "..+b"]) is none
}

test "each arch gives it three squares more" {
  expect way(["a+++*+++b"]) is not none
  expect way(["a+*+++*+++b"]) is not none
  expect way(["a++++*+b"]) is none
  expect way(["a+*++++b"]) is none
}

test "a voice doesn't pass through a cottage" { expect way(["a+c+b"]) is none }

test "an arch up a side lane echoes a voice back, but only if that's needed" {
  expect way(["a++++b", "..*"]) == some([0, 1, 2, 13, 2, 3, 4])
  expect way(["a+++b", "..*"]) == some([0, 1, 2, 3])
}

test "whoever is heard can hear" (plots: Plots, a: Cell, b: Cell) {
  expect route_between(plots, a, b)?.size == route_between(plots, b, a)?.size
}
