// Where things go in the picture of the map, and the curves that join them.
import ./grid { Cell, cell_at, column_of, columns, row_of, rows }

pub const square = 80.0

// The picture shows a little of the wood round the map.
const margin = 24.0
const width = F64(columns) * square + 2.0 * margin
const height = F64(rows) * square + 2.0 * margin
pub const view_box = "{-margin} {-margin} {width} {height}"

pub data Point { x: F64, y: F64 }

pub fn Point.text(self) -> Text { "{@x.round()} {@y.round()}" }

// A number from 0 to 1 that looks random, but is always the same for the same seeds.
pub fn scatter(seed: Int, salt: Int) -> F64 {
  ((F64(seed) * 12.9898 + F64(salt) * 78.233).sin() * 43758.5453).floor_mod(1.0)
}

// The point, moved to somewhere in a square of side `spread` round it.
pub fn Point.nudged(self, seed: Int, spread: F64) -> Point {
  Point { x: @x + (scatter(seed, 1) - 0.5) * spread, y: @y + (scatter(seed, 2) - 0.5) * spread }
}

pub fn middle_of(column: Int, row: Int) -> Point {
  Point { x: (F64(column) + 0.5) * square, y: (F64(row) + 0.5) * square }
}

pub fn center(cell: Cell) -> Point { middle_of(column_of(cell), row_of(cell)) }

// Lanes pass a little to one side of each square's center, so that they wander.
pub fn waypoint(cell: Cell) -> Point { center(cell).nudged(cell, 14.0) }

fn crossing(a: Cell, b: Cell) -> Text {
  Point {
    x: (waypoint(a).x + waypoint(b).x) / 2.0,
    y: (waypoint(a).y + waypoint(b).y) / 2.0,
  }.text()
}

// The lane in one square, which curves from each of its exits to each other one.
pub fn junction_path(cell: Cell, exits: [Cell]) -> Text {
  here = waypoint(cell).text()
  if exits.is_empty() { return "M {here} h 0.1" }
  if exits.size == 1 { return "M {here} L {crossing(cell, exits[0])}" }
  var curves = List<Text>()
  for at, from in exits {
    for to in exits[at + 1..] {
      curves.push("M {crossing(cell, from)} Q {here} {crossing(cell, to)}")
    }
  }

  curves.join(" ")
}

// A line along a route's squares, with the same curves as the lanes under it.
pub fn route_path(route: [Cell]) -> Text {
  require route.size >= 2

  var path = "M {center(route[0]).text()} L {crossing(route[0], route[1])}"
  for at in 1..route.size - 1 {
    path.add(" Q {waypoint(route[at]).text()} {crossing(route[at], route[at + 1])}")
  }

  "{path} L {center(route[route.size - 1]).text()}"
}

// The square under a point of a box, in the middle of which the picture is drawn as large as fits.
pub fn cell_under(point: Point, box_width: F64, box_height: F64) -> Cell? {
  scale = min(box_width / width, box_height / height) * square
  column = (point.x - box_width / 2.0) / scale + F64(columns) / 2.0
  row = (point.y - box_height / 2.0) / scale + F64(rows) / 2.0
  cell_at(try column.floor().to_int(-1, columns), try row.floor().to_int(-1, rows))
}
