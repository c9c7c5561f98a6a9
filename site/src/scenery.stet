// The land: a meadow in a wood, with its water and its trees.
import ./grid { Cell, cell_at, cell_count, cell_name, columns, neighbors, rows }
import ./shapes { Point, center, middle_of, scatter, square }
import ./village { Ground, Land }

// How many squares of wood are drawn on each side, to fill a frame of any shape.
const wood_depth = 3

pub view Meadow(ground: Land) {
  live water = water_path(ground)

  <rect class="wood-floor" x="-2000" y="-2000" width="5000" height="5000"/>
  <rect
    class="meadow"
    x="-8"
    y="-8"
    width={F64(columns) * square + 16.0}
    height={F64(rows) * square + 16.0}
    rx="36"
  />
  for cell in 0..cell_count { <Turf cell={cell}/> }
  <path class="bank" d={@water}/>
  <path class="water" d={@water}/>
  for cell in 0..cell_count {
    if is_islet(ground, cell) {
      <circle
        class="islet"
        data-square={cell_name(cell)}
        cx={center(cell).x}
        cy={center(cell).y}
        r="40"
      />
    }
    if ground[cell] != :water { continue }
    <path
      class="ripple"
      data-square={cell_name(cell)}
      transform="translate({center(cell).nudged(cell, 30.0).text()})"
      d="M -16 -8 q 5 -4 10 0 t 10 0 M -2 12 q 5 -4 10 0 t 10 0"
    />
  }
}

// Water rounds off its corners, and would all but cover a dry square that it has on three sides.
fn is_islet(ground: Land, cell: Cell) -> Bool {
  ground[cell] != :water and neighbors(cell).count(other => ground[other] == :water) >= 3
}

view Turf(cell: Cell) {
  corner = Point { x: center(cell).x - 38.0, y: center(cell).y - 38.0 }

  <rect class="turf" x={corner.x} y={corner.y} width="76" height="76" rx="14"/>
  <g transform="translate({center(cell).nudged(cell, 52.0).text()})">
    if scatter(cell, 7) < 0.45 {
      <path class="tuft" d="M 0 4 l -4 -7 M 0 4 v -10 M 0 4 l 4 -7"/>
    } else if scatter(cell, 7) < 0.62 {
      <path class="daisies" d="M 0 0 h 0.1 M 7 4 h 0.1 M -3 7 h 0.1"/>
    }
  </g>
}

pub view Trees(ground: Land) {
  for row in -wood_depth..rows + wood_depth {
    for column in -wood_depth..columns + wood_depth {
      cell = cell_at(column, row)
      nearest = ground_at(ground, column, row)
      if nearest == :tree or (cell is none and nearest != :water) {
        <Tree spot={middle_of(column, row)} seed={row * 31 + column} cell={cell}/>
      }
    }
  }
}

view Tree(spot: Point, seed: Int, cell: Cell?) {
  is_far = cell is none
  size = 0.9 + scatter(seed, 3) * 0.22 + (if is_far { 0.2 } else { 0.0 })

  <g
    class="tree"
    class.far={is_far}
    data-square={cell.map(cell_name)}
    transform="translate({spot.nudged(seed, 14.0).text()}) scale({size.to_fixed(2)})"
  >
    <ellipse class="shade" cy="29" rx="24" ry="7"/>
    <path class="trunk" d="M -4 30 l 1 -22 h 6 l 1 22 z"/>
    if scatter(seed, 4) < 0.4 {
      <path
        class="leaves pine"
        d="M 0 -38 l 17 24 h -7 l 14 18 h -8 l 12 16 h -56 l 12 -16 h -8 l 14 -18 h -7 z"
      />
      <path class="moonlit" d="M 0 -38 l -17 24 h 7 l -14 18 h 8 l -12 16 h 16 z"/>
    } else {
      <path
        class="leaves"
        d="M -17 17 a 15 15 0 0 1 -6 -28 a 23 23 0 0 1 46 0 a 15 15 0 0 1 -6 28 z"
      />
      <path
        class="moonlit"
        d="M -23 -11 a 23 23 0 0 1 32 -21 q -22 6 -20 27 q -10 2 -14 20 a 15 15 0 0 1 2 -26"
      />
    }
  </g>
}

// Beyond the map, the ground is like that of the nearest square, so a river runs on out of sight.
fn ground_at(ground: Land, column: Int, row: Int) -> Ground {
  ground[row.clamp(0, rows - 1) * columns + column.clamp(0, columns - 1)]
}

// Lines between neighboring squares of water. Stroked thickly, they run together into one pool.
fn water_path(ground: Land) -> Text {
  var path = ""
  for row in -wood_depth..rows + wood_depth {
    for column in -wood_depth..columns + wood_depth {
      if ground_at(ground, column, row) != :water { continue }
      for (across, down) in [(0, 0), (1, 0), (0, 1), (1, 1), (-1, 1)] {
        if ground_at(ground, column + across, row + down) == :water {
          path.add("M {eddy(column, row).text()} L {eddy(column + across, row + down).text()} ")
        }
      }
    }
  }

  path
}

fn eddy(column: Int, row: Int) -> Point { middle_of(column, row).nudged(row * 31 + column, 12.0) }
