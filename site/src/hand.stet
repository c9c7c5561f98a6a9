// The tool that the player has in hand, and what a press, a drag or a key does with it.
import widgets/toasts

import ./game
import ./grid { Cell, Plot, cell_at, column_of, row_of, walk }
import ./singers { Singer }
import ./speaker { Speaker }
import ./village { Ground }
import ./wording { land_refusal_text, refusal_text }

type Gesture =
  | idle
  // The pointer is down on one square, and hasn't left it.
  | pressing(Cell)
  // `last` is none while the pointer is off the map.
  | painting(last: Cell?)
  | carrying(Singer)

// The tool that clears a square builds `:empty`.
pub type Tool = build(Plot) | shape(Ground) | roses

pub var tool = Tool.build(:lane)

// The square that the pointer or the keyboard is on.
pub var cursor: Cell? = none

var gesture = Gesture.idle

// A drag is one step to undo, and complains only once, however many squares it crosses.
var has_built = false
var has_complained = false

// What would be used on the cursor's square.
pub live held: Tool = if @gesture is :carrying(singer) { :build(:cottage(singer)) } else { @tool }

pub fn choose(wanted: Tool) {
  @tool = wanted
  end_gesture()
}

pub fn end_gesture() { @gesture = :idle }

pub fn pick_up(singer: Singer) {
  if game.village.site.is_resident(singer) {
    toasts.show(refusal_text(:rooted(singer)), duration: 4s)
  } else {
    choose(:build(:cottage(singer)))
  }
}

// Drops whatever the hand was doing, and goes back to laying lanes.
pub fn put_down() { choose(:build(:lane)) }

pub fn press(cell: Cell?) {
  @cursor = cell
  begin_step()
  @gesture = :pressing(cell else return)
  if @tool is :build(:cottage(singer)) { @gesture = :carrying(singer) }
}

pub fn move_to(cell: Cell?) {
  @cursor = cell
  if @gesture is :pressing(start) and cell != start { begin_drag(start) }
  :painting(last) = @gesture else return
  match (last, cell) {
    (some(from), some(here)) => for step in walk(from, here) { paint(step) }
    (none, some(here)) => paint(here)
    (_, none) => {}
  }

  @gesture = :painting(cell)
}

pub fn release() {
  match replace(edit @gesture, :idle) {
    :pressing(cell) => use_on(cell)
    :carrying(singer) => if @cursor is some(cell) { move_in(singer, cell) }
    else => {}
  }
}

// The browser took the pointer away, so nothing more is built.
pub fn interrupt() {
  end_gesture()
  @cursor = none
}

// What a click or the Enter key does. A lane, an arch, a tree or water that's there already goes.
pub fn use_on(cell: Cell) {
  begin_step()
  match (@tool, game.village.plots[cell]) {
    (:build(:cottage(singer)), _) => move_in(singer, cell)
    (:build(:lane | :arch), :cottage(_)) => {}
    (:build(plot), there) => try_building(cell, if plot == there { :empty } else { plot })
    (:shape(ground), _) if ground == game.village.site.ground[cell] => try_shaping(cell, :grass)
    (:shape(ground), _) => try_shaping(cell, ground)
    (:roses, :cottage(singer)) => {
      game.toggle_roses(singer)
      note_change()
    }
    (:roses, _) => complain("Roses need a cottage to grow on.")
  }
}

pub fn clear_cursor() {
  begin_step()
  try_building(@cursor else return, :empty)
}

pub fn step_cursor(across: Int, down: Int) {
  from = @cursor else {
    @cursor = cell_at(5, 3)
    return
  }

  @cursor = cell_at(column_of(from) + across, row_of(from) + down) else from
}

// A drag paints with the tool, or else moves the newcomer's cottage that it starts on.
fn begin_drag(start: Cell) {
  if game.village.plots[start] is :cottage(singer)
      and not game.village.site.is_resident(singer)
      and @tool is not (:build(:empty) | :shape(_)) {
    @gesture = :carrying(singer)
  } else {
    paint(start)
    @gesture = :painting(start)
  }
}

// A drag passes over whatever is in its way, and never builds on top of anything.
fn paint(cell: Cell) {
  is_free = game.village.plots[cell] == :empty and game.village.site.ground[cell] != :tree
  match @tool {
    :build(plot) => if is_free or plot == :empty { try_building(cell, plot) }
    :shape(ground) => try_shaping(cell, ground)
    :roses => {}
  }
}

fn move_in(singer: Singer, cell: Cell) {
  try_building(cell, :cottage(singer))
  if @tool is :build(:cottage(_)) and game.village.plots[cell] == :cottage(singer) { put_down() }
}

fn begin_step() {
  @has_built = false
  @has_complained = false
}

fn try_building(cell: Cell, plot: Plot) {
  if game.village.plots[cell] == plot { return }
  game.build(cell, plot, @has_built) catch refusal { return complain(refusal_text(refusal)) }
  note_change()
}

fn try_shaping(cell: Cell, ground: Ground) {
  if game.village.site.ground[cell] == ground { return }
  game.shape(cell, ground, @has_built) catch refusal { return complain(land_refusal_text(refusal)) }
  note_change()
}

fn complain(reason: Str) {
  if not @has_complained { toasts.show(reason, kind: :warning, duration: 4s) }
  @has_complained = true
}

fn note_change() {
  @has_built = true
  Speaker.play(:knock, 0s)
}
