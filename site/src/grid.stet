// The squares of the map, and what can stand on them.
import ./singers { Singer }

pub const columns = 11
pub const rows = 7
pub const cell_count = columns * rows

// A square, counted along each row from the top left.
pub type Cell = Int where 0 <= it < cell_count

pub type Plot = empty | lane | arch | cottage(Singer)
pub type Plots = [Plot; cell_count]

pub const all_cells: List<Cell> = List.filled_by(cell_count, cell => cell)
pub const bare_plots: Plots = [Plot.empty; cell_count]

pub fn column_of(cell: Cell) -> Int { cell % columns }
pub fn row_of(cell: Cell) -> Int { cell / columns }

pub fn cell_at(column: Int, row: Int) -> Cell? {
  if 0 <= column < columns and 0 <= row < rows { row * columns + column } else { none }
}

// A square's name, from "A1" at the top left to "K7".
pub fn cell_name(cell: Cell) -> Text { "{Char(u8(65 + column_of(cell)))}{row_of(cell) + 1}" }

pub spec fn share_a_side(a: Cell, b: Cell) -> Bool {
  (a % columns - b % columns).abs() + (a / columns - b / columns).abs() == 1
}

pub fn neighbors(cell: Cell) -> List<Cell> {
  claim every other: Cell { result.has(other) == share_a_side(cell, other) }

  var found = List<Cell>()
  if row_of(cell) > 0 { found.push(cell - columns) }
  if column_of(cell) > 0 { found.push(cell - 1) }
  if column_of(cell) < columns - 1 { found.push(cell + 1) }
  if row_of(cell) < rows - 1 { found.push(cell + columns) }
  found
}

// Whether two squares meet, along a side or at a corner.
pub fn touch(a: Cell, b: Cell) -> Bool {
  claim result == (max((a % columns - b % columns).abs(), (a / columns - b / columns).abs()) == 1)

  a != b and (column_of(a) - column_of(b)).abs() <= 1 and (row_of(a) - row_of(b)).abs() <= 1
}

// The squares after `from` on the straightest walk to `to`, so that a fast drag leaves no holes.
pub fn walk(from: Cell, to: Cell) -> List<Cell> {
  var steps = List<Cell>(), here = from
  while here != to {
    across = column_of(to) - column_of(here)
    down = row_of(to) - row_of(here)
    here += if across.abs() >= down.abs() {
      across.clamp(-1, 1)
    } else {
      down.clamp(-1, 1) * columns
    }

    steps.push(here)
  }

  steps
}

// A lane runs under every arch.
pub fn Plot.is_paved(self) -> Bool { self is :lane | :arch }

pub fn home_of(plots: Plots, singer: Singer) -> Cell? {
  claim match result {
    some(cell) => plots[cell] == :cottage(singer)
    none => not plots.has(:cottage(singer))
  }

  try plots.find(:cottage(singer))
}
