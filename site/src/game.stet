// The verse that's open, what has been made of it, and the steps that led there.
import storage

import ./composition { Revision }
import ./grid { Cell, Plot }
import ./progress { Progress }
import ./puzzle { Puzzle }
import ./rescue
import ./singers { Singer }
import ./snapshot { Snapshot }
import ./song { arrange }
import ./trail { Trail }
import ./verses { Verse, bare_green, green, verses }
import ./village { Ground }

live saved = storage.slot("progress", Progress {}, on.outside_change: hear_other_tab())

// The save says which verse was opened last in any tab, and a reload wants this tab's.
live opened_here = storage.slot("opened", "", area: :tab, shows_notice: false)

// Each verse has its own, under its id.
var trails = Map<Text, Trail>()

pub live progress = @saved.value
pub var opened = @saved.value.resume(@opened_here.found else @saved.value.last_opened)
pub var is_applauding = false

// Reading the shelf sings every plan on it, so this keeps that from happening at each step.
live shelf = @progress.shelf
pub live friends_verses = @shelf.verses()

// The verse that was open has been removed. The first is shown, but can't be changed until it's
// opened, so that the rest of a drag doesn't land there.
pub live is_adrift = @verse.id != @opened

pub live is_on_green = @opened == green.id
pub live verse = find(@opened) else verses[0]
pub live village = @progress.village(@verse)

// The first time through, by which the village is judged. performance.stet has any later one.
pub live song = arrange(@village.plots, @verse.tune)

pub live can_undo = @trails.get(@verse.id) is some(trail) and trail.can_undo()
pub live can_redo = @trails.get(@verse.id) is some(trail) and trail.can_redo()

// Roses grow on the cottages that were there first, and on the green, on those that will be.
pub fn has_roses(singer: Singer) -> Bool {
  if @is_on_green { @progress.roses.has(singer) } else { @village.site.is_resident(singer) }
}

task remember_opened {
  restart on @opened

  @opened_here.set(@opened)
}

fn find(id: Str) -> Verse? {
  if id == green.id { return @progress.own_green() }
  if verses.first_where(it => it.id == id) is some(found) { return found }
  @friends_verses.first_where(it => it.id == id)
}

pub fn open(id: Str) {
  @opened = id
  @is_applauding = false
  @saved.change(it => it.last_opened = id)
}

// Changes which verse this tab has open, though the player didn't ask, and so saves nothing.
pub fn redirect(id: Str) { @opened = id }

pub fn has_save() -> Bool { @saved.found is not none }

// Fails with a Refusal if the rules of building don't allow it. A change that goes on from the last
// one, as in a drag, is undone along with it.
pub fn build(cell: Cell, plot: Plot, goes_on: Bool) {
  change_map(@verse, goes_on, after => after.build(cell, plot))
}

// The same, for the green's land.
pub fn shape(cell: Cell, ground: Ground, goes_on: Bool) {
  change_map(green, goes_on, after => after.village.shape(cell, ground))
}

pub fn toggle_roses(singer: Singer) {
  change_map(green, false, after => after.toggle_roses(singer))
}

fn change_map<E>(subject: Verse, goes_on: Bool, make_change: pure fn(edit Snapshot) fails E)
    fails E {
  change(subject, trail => {
    var after = copy trail.now
    make_change(edit after)
    if not goes_on { trail.end_step() }
    trail.go_to(after, spell: :dragging)
  })
}

pub fn start_over() {
  (start, is_green) = (@verse.start, @is_on_green)
  change(@verse, trail => {
    // The land is the trail's, which may be newer than what this tab shows.
    unbuilt = if is_green { bare_green(trail.now.village.site.ground) } else { start }
    trail.go_to(Snapshot { ..trail.now, village: unbuilt, roses: [] })
  })
}

pub fn revise(revision: Revision) {
  change(green, trail => {
    var after = copy trail.now
    after.composition.revise(revision)
    trail.go_to(after, spell: if revision is :reword(_) | :retitle(_) { :typing } else { none })
  })
}

pub fn end_typing() {
  if edit @trails.get(green.id) is some(trail) { trail.end_step() }
}

pub fn adopt(shared: Snapshot) { change(green, trail => trail.go_to(shared)) }

// Returns the verse's id, or fails with ShelfFull. A link's verse comes by way of rescue.stet.
pub fn shelve(sent: Puzzle) -> Text { @saved.change(it => it.shelve(sent)) }

pub fn remove(id: Str) {
  @saved.change(it => it.remove(id))
  rescue.stop_watching(id)
  _ = @trails.swap_remove(id)
}

pub fn step_back() { change(@verse, trail => trail.undo()) }
pub fn step_forward() { change(@verse, trail => trail.redo()) }

// This starts from the newest save, since another tab's may not have been heard of yet.
fn change<E>(subject: Verse, make_change: pure fn(edit Trail) fails E) fails E {
  if @is_adrift and subject.id == @verse.id { return }
  known = @trails.get(subject.id) else Trail(@progress.snapshot(subject))
  changed = @saved.change(it => {
    if it.is_removed(subject.id) { return none }
    var trail = copy known
    trail.catch_up(it.snapshot(subject))
    make_change(edit trail)
    it.restore(subject, trail.now)
    some(trail)
  })

  match take changed {
    some(trail) => @trails[subject.id] = trail
    none => _ = @trails.swap_remove(subject.id)
  }
}

fn hear_other_tab() {
  rescue.shelve_lost_verses()
  for id in @trails.keys() {
    subject = find(id) else {
      _ = @trails.swap_remove(id)
      continue
    }

    found = @progress.snapshot(subject)
    if edit @trails.get(id) is some(trail) { trail.catch_up(found) }
  }
}

fn can_finish() -> Bool { not @is_on_green and not @is_adrift and @song.is_whole() }

pub fn would_applaud() -> Bool {
  can_finish() and @progress.is_new_record(@verse.id, @village.lanes_laid())
}

// The village has sung its song to the end. Returns true if that brings applause.
pub fn finish_song() -> Bool {
  if not can_finish() { return false }
  (id, lanes) = (@verse.id, @village.lanes_laid())
  @is_applauding = @saved.change(it => not it.is_removed(id) and it.record(id, lanes))
  @is_applauding
}

pub fn end_applause() { @is_applauding = false }
