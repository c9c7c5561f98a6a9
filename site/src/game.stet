// The verse that's open, and what has been built for it.
import storage
import extra/undo

import ./composition { Revision }
import ./grid { Cell, Plot }
import ./postcard { Postcard }
import ./progress { Progress, green_index }
import ./song { arrange }
import ./verses { verses }
import ./village { Village }

// The steps that can be undone and redone, and the village that they start from.
data Trail { history: undo.History<Village>, village: Village }

live saved = storage.slot("progress", Progress {})

// Each verse has its own, under its index.
var trails = Map<Int, Trail>()

pub live progress = @saved.value
pub var verse_index = @saved.value.last_index()
pub var is_applauding = false

pub live is_on_green = @verse_index == green_index
pub live verse = if @is_on_green { @progress.composition.verse() } else { verses[@verse_index] }
pub live village = @progress.village(@verse)
pub live song = arrange(@village.plots, @verse.tune)

// If another tab or a link has changed the village, a step back would erase that change.
pub live history = if @trails.get(@verse_index) is some(trail) and trail.village == @village {
  trail.history
} else {
  undo.History<Village>.new()
}

pub fn open(index: Int) {
  @verse_index = index
  @is_applauding = false
  title = @verse.title
  @saved.change(it => it.last_opened = copy title)
}

// Fails with a Refusal if the rules of building don't allow it. A change that goes on from the last
// one, as in a drag, is undone along with it.
pub fn build(cell: Cell, plot: Plot, goes_on: Bool) {
  change(trail => {
    trail.village.build(cell, plot)
    if not goes_on { trail.history.record(@village) }
  })
}

pub fn start_over() {
  change(trail => {
    trail.village = @verse.start
    trail.history.record(@village)
  })
}

pub fn step_back() {
  if @history.can_undo() { change(trail => trail.history.undo(edit trail.village)) }
}

pub fn step_forward() {
  if @history.can_redo() { change(trail => trail.history.redo(edit trail.village)) }
}

fn change<E>(make_change: fn(edit Trail) fails E) fails E {
  var trail = Trail { history: @history, village: @village }
  make_change(edit trail)
  title = @verse.title
  @saved.change(it => it.keep(title, trail.village))
  @trails[@verse_index] = trail
}

pub fn revise(revision: Revision) { @saved.change(it => it.composition.revise(revision)) }

pub fn adopt(card: Postcard) { @saved.change(it => it.adopt(card)) }

// The village has sung its song to the end.
pub fn finish_song() {
  if @is_on_green or not @song.is_whole() { return }
  (title, lanes) = (@verse.title, @village.lanes_laid())
  @is_applauding = @saved.change(it => it.record(title, lanes))
}

pub fn end_applause() { @is_applauding = false }
