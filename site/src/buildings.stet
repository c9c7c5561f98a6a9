// Lanes, arches and cottages, as they're drawn on the map.
import ./grid { Cell, Plots, all_cells, cell_name, neighbors }
import ./portraits { Face, roof_color }
import ./shapes { center, junction_path, waypoint }
import ./singers { Singer }
import ./village { Village }

pub view Lanes(village: Village) {
  live paved = all_cells.filter(cell => village.plots[cell].is_paved())

  for cell in all_cells.filter(cell => village.plots[cell] is :cottage(_)) {
    <circle class="lawn" cx={center(cell).x} cy={center(cell).y + 4.0} r="49"/>
  }
  <path class="verge" d={@paved.map(cell => lane_path(village.plots, cell)).join(" ")}/>

  // Planks are laid last, over the ends of the lanes that they join.
  for cell in @paved.sorted_by(cell => village.site.ground[cell] == :water) {
    <path
      class="lane"
      class.planks={village.site.ground[cell] == :water}
      data-square={cell_name(cell)}
      d={lane_path(village.plots, cell)}
    />
  }
  <path class="cobbles" d={@paved.map(cell => lane_path(village.plots, cell)).join(" ")}/>
}

// A lane joins whatever is built beside it, just as a voice would.
pub fn lane_path(plots: Plots, cell: Cell) -> Text {
  exits = neighbors(cell).filter(other => plots[other] != :empty)
  garden_paths =
    exits.filter(other => plots[other] is :cottage(_)).map(home => junction_path(home, [cell]))
  ([junction_path(cell, exits)] + garden_paths).join(" ")
}

pub view Arch(cell: Cell, is_ringing: Bool = false) {
  <g
    class="arch"
    class.ringing={is_ringing}
    data-square={cell_name(cell)}
    transform="translate({waypoint(cell).text()})"
  >
    <g class="rising">
      <path class="shade" d="M -27 16 h 12 M 15 16 h 12"/>
      <path
        class="stone"
        d="M -28 16 v -26 a 28 28 0 0 1 56 0 v 26 h -13 v -26 a 15 15 0 0 0 -30 0 v 26 z"
      />
      <path
        class="mortar"
        d="M -28 3 h 13 M 15 3 h 13 M -28 -10 h 13 M 15 -10 h 13 M -21 -28 l 10 8 M 21 -28 l -10 8"
      />
      <path class="keystone" d="M -6 -41 h 12 l -2 17 h -8 z"/>
      <path class="moss" d="M -27 13 h 0.1 M -24 7 h 0.1 M -28 1 h 0.1 M 26 13 h 0.1"/>
    </g>
    if is_ringing {
      <circle class="echo" cy="-8" r="60"/>
      <circle class="echo second" cy="-8" r="60"/>
    }
  </g>
}

pub view Cottage(cell: Cell, singer: Singer, has_roses: Bool = false, is_singing: Bool = false) {
  <g
    class="cottage"
    class.lit={is_singing}
    data-square={cell_name(cell)}
    data-singer={singer.title}
    transform="translate({center(cell).text()})"
  >
    <circle class="lamplight" cy="12" r="92" fill="url(#lamplight)"/>
    <g class="rising">
      <ellipse class="shade" cy="26" rx="42" ry="8"/>
      <path class="chimney" d="M 16 -34 v -14 h 10 v 14"/>
      <rect class="wall" x="-33" y="-14" width="66" height="40" rx="3"/>
      <path class="window" d="M -28 -2 h 10 v 12 h -10 z M 18 -2 h 10 v 12 h -10 z"/>
      <path class="door" d="M -13 26 v -19 a 13 13 0 0 1 26 0 v 19 z"/>
      if is_singing {
        <g transform="translate(0 10) scale(0.85)"><Face singer={singer} is_singing={true}/></g>
      } else {
        <circle class="knob" cx="7" cy="13" r="1.6"/>
      }
      <path
        class="roof"
        fill={roof_color(singer)}
        stroke={roof_color(singer)}
        d="M -38 -13 l 12 -24 h 52 l 12 24 z"
      />
      <text class="name" y="-19">{singer.title}</text>
      if has_roses {
        <path
          class="moss"
          d="M -33 22 h 0.1 M -35 14 h 0.1 M -33 6 h 0.1 M -35 -2 h 0.1 M -26 22 h 0.1 M 33 22 h 0.1 M 35 15 h 0.1"
        />
        <path
          class="roses"
          d="M -34 19 h 0.1 M -35 9 h 0.1 M -33 -1 h 0.1 M -26 21 h 0.1 M 34 17 h 0.1"
        />
      }
      <NoteTags singer={singer}/>
    </g>
  </g>
}

view NoteTags(singer: Singer) {
  notes = singer.notes()

  for at, note in notes key at {
    <g class="tag note-{note.name}" transform="translate({(2 * at + 1 - notes.size) * 16} 39)">
      <rect x="-15" y="-9" width="30" height="18" rx="9"/>
      <text y="4.5">{note.label}</text>
    </g>
  }
}
