// The verse that's open, and what has been built for it.
import storage
import extra/undo

import ./composition { Revision }
import ./grid { Cell, Plot }
import ./postcard { Postcard }
import ./progress { Progress, green_index }
import ./song { arrange }
import ./verses { verses }
import ./village { Village }

live saved = storage.slot("progress", Progress {}, on.outside_change: @history.clear())

pub live progress = @saved.value
pub var verse_index = @saved.value.last_index()
pub var history = undo.History<Village>.new()
pub var is_applauding = false

pub live is_on_green = @verse_index == green_index
pub live verse = if @is_on_green { @progress.composition.verse() } else { verses[@verse_index] }
pub live village = @progress.village(@verse)
pub live song = arrange(@village.plots, @verse.tune)

pub fn open(index: Int) {
  @verse_index = index
  @is_applauding = false
  @history.clear()
  title = @verse.title
  @saved.change(it => it.last_opened = copy title)
}

// Fails with a Refusal if the rules of building don't allow it. A change that goes on from the last
// one, as in a drag, is undone along with it.
pub fn build(cell: Cell, plot: Plot, goes_on: Bool) {
  var changed = copy @village
  changed.build(cell, plot)
  if not goes_on { @history.record(@village) }
  keep(changed)
}

pub fn start_over() {
  @history.record(@village)
  keep(@verse.start)
}

pub fn step_back() {
  var changed = copy @village
  if @history.undo(edit changed) { keep(changed) }
}

pub fn step_forward() {
  var changed = copy @village
  if @history.redo(edit changed) { keep(changed) }
}

fn keep(changed: Village) {
  title = @verse.title
  @saved.change(it => it.keep(title, changed))
}

pub fn revise(revision: Revision) { @saved.change(it => it.composition.revise(revision)) }

pub fn adopt(card: Postcard) { @saved.change(it => it.adopt(card)) }

// The village has sung its song to the end.
pub fn finish_song() {
  if @is_on_green or not @song.is_whole() { return }
  (title, lanes) = (@verse.title, @village.lanes_laid())
  @is_applauding = @saved.change(it => it.record(title, lanes))
}

pub fn end_applause() { @is_applauding = false }
