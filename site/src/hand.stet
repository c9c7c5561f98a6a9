// The tool that the player has in hand, and what a press, a drag or a key does with it.
import widgets/toasts

import ./game
import ./grid { Cell, Plot, cell_at, column_of, row_of, walk }
import ./singers { Singer }
import ./speaker { Speaker }
import ./wording { refusal_text }

type Gesture =
  | idle
  // The pointer is down on one square, and hasn't left it.
  | pressing(Cell)
  // `last` is none while the pointer is off the map.
  | painting(last: Cell?)
  | carrying(Singer)

// A tool is the plot that it builds, so the one that clears a square is `:empty`.
pub var tool = Plot.lane

// The square that the pointer or the keyboard is on.
pub var cursor: Cell? = none

var gesture = Gesture.idle

// A drag is one step to undo, and complains only once, however many squares it crosses.
var has_built = false
var has_complained = false

// What would be built on the cursor's square.
pub live held: Plot = if @gesture is :carrying(singer) { :cottage(singer) } else { @tool }

pub fn choose(plot: Plot) {
  @tool = plot
  end_gesture()
}

pub fn end_gesture() { @gesture = :idle }

pub fn pick_up(singer: Singer) {
  if game.village.site.is_resident(singer) {
    toasts.show(refusal_text(:rooted(singer)), duration: 4s)
  } else {
    choose(:cottage(singer))
  }
}

// Drops whatever the hand was doing, and goes back to laying lanes.
pub fn put_down() { choose(:lane) }

pub fn press(cell: Cell?) {
  @cursor = cell
  begin_step()
  @gesture = :pressing(cell else return)
  if @tool is :cottage(singer) { @gesture = :carrying(singer) }
}

pub fn move_to(cell: Cell?) {
  @cursor = cell
  if @gesture is :pressing(start) and cell != start { begin_drag(start) }
  :painting(last) = @gesture else return
  match (last, cell) {
    (some(from), some(here)) => for step in walk(from, here) { paint(step) }
    (none, some(here)) => paint(here)
    (_, none) => {}
  }

  @gesture = :painting(cell)
}

pub fn release() {
  match replace(edit @gesture, :idle) {
    :pressing(cell) => use_on(cell)
    :carrying(singer) => if @cursor is some(cell) { move_in(singer, cell) }
    else => {}
  }
}

// The browser took the pointer away, so nothing more is built.
pub fn interrupt() {
  end_gesture()
  @cursor = none
}

// What a click or the Enter key does. A lane or an arch that's there already is taken up.
pub fn use_on(cell: Cell) {
  begin_step()
  match (@tool, game.village.plots[cell]) {
    (:cottage(singer), _) => move_in(singer, cell)
    (:lane | :arch, :cottage(_)) => {}
    (:lane, :lane) | (:arch, :arch) => try_building(cell, :empty)
    else => try_building(cell, @tool)
  }
}

pub fn clear_cursor() {
  begin_step()
  try_building(@cursor else return, :empty)
}

pub fn step_cursor(across: Int, down: Int) {
  from = @cursor else {
    @cursor = cell_at(5, 3)
    return
  }

  @cursor = cell_at(column_of(from) + across, row_of(from) + down) else from
}

// Dragging a newcomer's cottage moves it. Any other drag paints with the tool.
fn begin_drag(start: Cell) {
  if game.village.plots[start] is :cottage(singer)
      and not game.village.site.is_resident(singer)
      and @tool != :empty {
    @gesture = :carrying(singer)
  } else {
    paint(start)
    @gesture = :painting(start)
  }
}

// A drag passes over whatever is in its way, and never builds on top of anything.
fn paint(cell: Cell) {
  is_free = game.village.plots[cell] == :empty and game.village.site.ground[cell] != :tree
  if is_free or @tool == :empty { try_building(cell, @tool) }
}

fn move_in(singer: Singer, cell: Cell) {
  try_building(cell, :cottage(singer))
  if @tool is :cottage(_) and game.village.plots[cell] == :cottage(singer) { put_down() }
}

fn begin_step() {
  @has_built = false
  @has_complained = false
}

fn try_building(cell: Cell, plot: Plot) {
  if game.village.plots[cell] == plot { return }
  game.build(cell, plot, @has_built) catch refusal {
    if not @has_complained {
      toasts.show(refusal_text(refusal), kind: :warning, duration: 4s)
    }

    @has_complained = true
    return
  }

  @has_built = true
  Speaker.play(:knock, 0s)
}
