// The verse that's open, and what has been built for it.
import storage

import ./grid { Cell, Plot }
import ./progress { Progress }
import ./song { arrange }
import ./verses { verses }
import ./village { Village }

live saved = storage.slot("progress", Progress {})

pub live progress = @saved.value
pub var verse_index = @saved.value.last_index()
pub var is_applauding = false

pub live verse = verses[@verse_index]
pub live village = @progress.village(@verse)
pub live song = arrange(@village.plots, @verse.tune)

pub fn open(index: Int) {
  @verse_index = index
  @is_applauding = false
  title = @verse.title
  @saved.change(it => it.last_opened = copy title)
}

// Fails with a Refusal if the rules of building don't allow it.
pub fn build(cell: Cell, plot: Plot) {
  var changed = copy @village
  changed.build(cell, plot)
  keep(changed)
}

fn keep(changed: Village) {
  title = @verse.title
  @saved.change(it => it.keep(title, changed))
}

// The village has sung its song to the end.
pub fn finish_song() {
  if not @song.is_whole() { return }
  (title, lanes) = (@verse.title, @village.lanes_laid())
  @is_applauding = @saved.change(it => it.record(title, lanes))
}

pub fn end_applause() { @is_applauding = false }
