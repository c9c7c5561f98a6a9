// The steps that Undo and Redo go through.
import extra/undo

import ./snapshot { Snapshot }

// A run of changes that make one step together.
pub type Spell = dragging | typing

// The latest step goes from `before` to `now`. It stays out of `history` until it's over, since a
// spell may yet come to nothing, and then it mustn't have ended Redo.
pub type Trail {
  history: undo.History<Snapshot>,
  before: Snapshot,
  pub readonly now: Snapshot,
  spell: Spell?,
}
  claim @history.max_steps == 1000

pub fn Trail.new(now: Snapshot) -> Trail {
  Trail { history: undo.History<Snapshot>.new(), before: now, now, spell: none }
}

fn Trail.has_moved(self) -> Bool { not @now.is_like(@before) }

pub fn Trail.can_undo(self) -> Bool { @has_moved() or @history.can_undo() }
pub fn Trail.can_redo(self) -> Bool { not @has_moved() and @history.can_redo() }

// Drops every step if the verse was changed elsewhere, since a step back would erase that change.
pub fn Trail.catch_up(edit self, found: Snapshot) {
  claim if found.is_like(old @now) {
    identical(self, old self)
  } else {
    not @can_undo() and not @can_redo()
  }

  // Neither Undo nor Redo takes back what was done elsewhere.
  claim if not found.is_like(old @now) { @undone().now == found and @redone().now == found }

  if not found.is_like(@now) { self = Trail(found) }
}

// Makes a change. It's a step of its own, unless it's part of the spell that's going on.
pub fn Trail.go_to(edit self, after: Snapshot, spell: Spell? = none) {
  spec goes_on = spell is not none and spell == old @spell
  claim if after.is_like(old @now) { identical(self, old self) } else { @now == after }

  // A new step can be undone, to just what was there before it, and it ends Redo.
  claim if not after.is_like(old @now) and not goes_on {
    @can_undo() and @undone().now == old @now and not @can_redo()
  }

  // Undo takes back the whole of a spell.
  claim if goes_on and not after.is_like(old @before) and old @has_moved() {
    @undone().now == (old self).undone().now
  }

  if after.is_like(@now) { return }
  if spell is none or spell != @spell { @end_step() }
  @now = after
  @spell = spell
}

pub fn Trail.end_step(edit self) {
  claim @spell is none and @now == old @now and @undone().now == (old self).undone().now

  if @has_moved() { @history.record(copy @before) }
  @before = @now
  @spell = none
}

pub fn Trail.undo(edit self) {
  claim if old @can_undo() { @can_redo() and @redone().now == old @now } else { @now == old @now }

  @end_step()
  @history.undo(edit @now)
  @before = @now
}

pub fn Trail.redo(edit self) {
  claim if old @can_redo() { @can_undo() and @undone().now == old @now } else { @now == old @now }

  @end_step()
  @history.redo(edit @now)
  @before = @now
}

// These two are for the claims to look ahead with.
fn Trail.undone(self) -> Trail {
  var trail = copy self
  trail.undo()
  trail
}

fn Trail.redone(self) -> Trail {
  var trail = copy self
  trail.redo()
  trail
}
