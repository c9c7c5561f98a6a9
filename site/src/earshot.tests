import random

import ./grid { Plot, bare_plots, cell_count, home_of }
import ./samples { plots_of }

// The way from Ada to Bram, on a map whose first rows are these.
fn way(rows: Str) -> List<Cell>? {
  plots = plots_of(rows)
  route_between(plots, try home_of(plots, :ada), try home_of(plots, :bram))
}

test "a voice crosses three squares of lane, but not four, and never the grass" {
  expect way("a+++b") == some([0, 1, 2, 3])
  expect way("a++++b") is none
  expect way("a+.+b") is none
  expect way("a+ ..+b") is none
}

test "each arch gives a voice three squares more" {
  expect way("a+++*+++b") is not none
  expect way("a+*+++*+++b") is not none
  expect way("a++++*+b") is none
  expect way("a+*++++b") is none
}

test "a voice doesn't pass through a cottage" { expect way("a+c+b") is none }

test "an arch up a side lane echoes a voice back, but only if that's needed" {
  expect way("a++++b ..*") == some([0, 1, 2, 13, 2, 3, 4])
  expect way("a+++b ..*") == some([0, 1, 2, 3])
}

test "whoever is heard can hear" (plots: Plots, a: Cell, b: Cell) {
  expect route_between(plots, a, b)?.size == route_between(plots, b, a)?.size
}

fn are_side_by_side(a: Int, b: Int) -> Bool {
  (a % 11 - b % 11).abs() + (a / 11 - b / 11).abs() == 1
}

// Lists every square and loudness that a route of each size can end at, until one is beside `to`.
fn slowly_shortest(plots: Plots, from: Cell, to: Cell) -> Int? {
  var ends: List<(Int, Int)> = [(from, 0)], seen = Set<(Int, Int)>(), size = 1
  while not ends.is_empty() {
    if ends.any(((cell, _)) => are_side_by_side(cell, to)) { return size }
    var further = List<(Int, Int)>()
    for (cell, faded) in ends {
      for next in 0..cell_count {
        if not are_side_by_side(cell, next) { continue }
        end = match plots[next] {
          :arch => (next, 0)
          :lane if faded < 3 => (next, faded + 1)
          else => continue
        }

        if not seen.has(end) { further.push(end) }
        seen.add(end)
      }
    }

    ends = further
    size += 1
  }

  none
}

// Most of the map is paved, so that there's usually more than one way.
test "no route is shorter than the one that's found" (seed: u32) {
  var dice = random.new(seed), plots = bare_plots
  mix: List<Plot> = [:lane, :lane, :lane, :lane, :lane, :arch, :empty, :empty]
  for edit plot in plots { plot = mix[dice.below(mix.size)] }
  for _ in 0..8 {
    (from, to) = (dice.below(cell_count), dice.below(cell_count))
    expect route_between(plots, from, to)?.size == slowly_shortest(plots, from, to)
  }
}
