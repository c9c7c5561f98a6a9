// The picture of the village, and the pointer and keys that build in it.
import page

import ./buildings { Arch, Cottage, Lanes }
import ./game
import ./grid { Cell, all_cells, columns, home_of, rows }
import ./hand
import ./hints { Chalk }
import ./lights { Bubbles, Fireflies, Handoff }
import ./performance
import ./reach { Gardens, Reach, reach_text }
import ./scenery { Meadow, Trees }
import ./shapes { Point, cell_under, center }
import ./village { Village }
import ./wording { square_text }

// Building can rearrange the page round the map, or shorten it so that it scrolls. So while the map
// is pressed, it's pinned to its place in the window, and the page keeps at least its height.
pub data Pinning { map: page.Rect, page_height: F64 }

pub var pinned: Pinning? = none

fn measure() -> Pinning? {
  Pinning { map: try page.rect("#map"), page_height: (try page.rect(".page")).height }
}

pub view VillageMap() {
  // While one pointer is down, the others are ignored.
  var pointer: Int? = none

  fn is_other(event: PointerEvent) -> Bool { @pointer is some(id) and id != event.id }

  fn let_go() {
    @pointer = none
    @pinned = none
  }

  // A press outside the squares goes through the picture to this. It has to take clicks, or the
  // browser would hand a finger that's near the squares to them.
  <div class="woods" role="presentation" on.click={if @pointer is none { hand.interrupt() }}></div>
  <div class="frame">
    <svg
      id="map"
      class.pinned={@pinned is not none}
      style.left={if @pinned is some(pin) { "{pin.map.x}px" } else { none }}
      style.top={if @pinned is some(pin) { "{pin.map.y}px" } else { none }}
      style.width={if @pinned is some(pin) { "{pin.map.width}px" } else { none }}
      style.height={if @pinned is some(pin) { "{pin.map.height}px" } else { none }}
      viewBox={shapes.view_box}
      role="application"
      aria-label="Village map"
      aria-description="The arrow keys move, Enter builds and Delete clears."
      tabindex="0"
      on.pointerdown={
        if event.button != 0 or is_other(event) { return }
        @pointer = event.id
        @pinned = measure()
        hand.press(cell_of(event))
      }
      on.pointermove={if not is_other(event) { hand.move_to(cell_of(event)) }}
      on.pointerup={
        if @pointer != event.id { return }
        let_go()
        hand.release()
      }
      on.pointercancel={
        if is_other(event) { return }
        let_go()
        hand.interrupt()
      }
      on.pointerleave={if @pointer is none and not event.touch { hand.interrupt() }}
      on.keydown={handle_key(event)}
    >
      <Paints/>
      <Meadow ground={game.verse.start.site.ground}/>
      <Lanes village={game.village}/>
      <Gardens/>
      if performance.performers != :village { <Reach/> }
      <Handoff/>
      <Trees ground={game.verse.start.site.ground}/>
      <Buildings village={game.village}/>
      <Chalk/>
      <rect
        class="squares"
        width={F64(columns) * shapes.square}
        height={F64(rows) * shapes.square}
      />
      if hand.cursor is some(cell) { <Cursor cell={cell}/> }
      <Bubbles/>
    </svg>
  </div>
  <Fireflies/>
  <p class="caption" aria-live="polite">{caption()}</p>
}

fn cell_of(event: PointerEvent) -> Cell? {
  cell_under(Point { x: event.x, y: event.y }, event.width, event.height)
}

// The same, for an event that another element has heard.
pub fn cell_at_pointer(event: PointerEvent) -> Cell? {
  box = try page.rect("#map")
  cell_under(Point { x: event.client_x - box.x, y: event.client_y - box.y }, box.width, box.height)
}

fn handle_key(event: KeyEvent) {
  if event.ctrl or event.meta or event.alt { return }
  match event.key {
    "ArrowLeft" => hand.step_cursor(-1, 0)
    "ArrowRight" => hand.step_cursor(1, 0)
    "ArrowUp" => hand.step_cursor(0, -1)
    "ArrowDown" => hand.step_cursor(0, 1)
    "Enter" | " " => if hand.cursor is some(cell) and not event.repeat { hand.use_on(cell) }
    "Delete" | "Backspace" => hand.clear_cursor()
    else => return
  }

  event.prevent_default()
}

fn caption() -> Text {
  if hand.cursor is some(cell) {
    is_marked =
      game.is_on_green and game.village.plots[cell] is :cottage(singer) and game.has_roses(singer)
    return "{square_text(game.village, cell, is_marked)} {reach_text() else ""}"
  }

  match hand.held {
    :build(:lane) if game.village == game.verse.start =>
      "Choose a singer to house, or drag to lay a lane."
    :build(:lane) => "Drag across the grass to lay a lane."
    :build(:arch) => "Choose a square for the arch. It can stand on a lane."
    :build(:empty) => "Choose what to take away."
    :build(:cottage(singer)) => "Choose a square for {singer.title}’s cottage."
    :shape(:tree) => "Click or drag to plant trees. Click one to fell it."
    :shape(_) => "Click or drag to let in water. Click it to drain it."
    :roses => "Choose a cottage that your friend will find standing."
  }
}

// Outlines a square, and shows what would be built there.
view Cursor(cell: Cell) {
  live plot = game.village.plots[cell]
  live is_inspecting = @plot is :cottage(_) and hand.held is :build(:lane | :arch)
  live is_refused = match hand.held {
    :build(wanted) =>
      not @is_inspecting and @plot != wanted and game.village.refusal(cell, wanted) is not none
    :shape(ground) => not game.village.can_shape(cell, ground)
    :roses => @plot is not :cottage(_)
  }

  <rect
    class="cursor"
    class.refused={@is_refused}
    class.movable={@plot is :cottage(singer) and not game.village.site.is_resident(singer)}
    x={center(cell).x - 38.0}
    y={center(cell).y - 38.0}
    width="76"
    height="76"
    rx="14"
  />
  <g class="ghost" class.refused={@is_refused}>
    match hand.held {
      :build(:cottage(singer)) => <Cottage cell={cell} singer={singer}/>
      :build(:arch) if not @is_inspecting => <Arch cell={cell}/>
      else => {}
    }
  </g>
}

view Buildings(village: Village) {
  live route = if performance.sung is some(at) {
    performance.route_to(performance.current_song, at)
  } else {
    []
  }

  // Cottages come last, so that an arch never hides their notes.
  for cell in all_cells.filter(cell => village.plots[cell] == :arch) {
    <Arch cell={cell} is_ringing={@route.has(cell)}/>
  }
  for singer in village.site.singers() {
    home = home_of(village.plots, singer) else continue
    <Cottage
      key={home}
      cell={home}
      singer={singer}
      has_roses={game.has_roses(singer)}
      is_singing={performance.singer == singer}
    />
  }
}

// The gradients and patterns that the other drawings name.
view Paints() {
  <defs>
    <radialGradient id="lamplight">
      <stop offset="0.2" stop-color="#ffd977" stop-opacity="0.85"/>
      <stop offset="1" stop-color="#ffb347" stop-opacity="0"/>
    </radialGradient>
    <pattern
      id="cobbles"
      width="23"
      height="19"
      patternUnits="userSpaceOnUse"
      patternTransform="rotate(17)"
    >
      <rect x="2" y="2" width="8" height="5" rx="2.5" fill="#fff" opacity="0.16"/>
      <rect x="13" y="11" width="7" height="5" rx="2.5" fill="#000" opacity="0.1"/>
    </pattern>
    <pattern id="planks" width="10" height="10" patternUnits="userSpaceOnUse">
      <rect width="10" height="10" fill="#5a4030"/>
      <rect width="8.5" height="10" fill="#9a7150"/>
    </pattern>
  </defs>
}
