// Shelves the verses that links bring to this tab, and sees that they stay there.
//
// Every save holds the whole shelf, and a tab hears of another's a moment late. So a verse that has
// just been shelved may be saved over, and its id given to another. Then it's shelved again.
import widgets/toasts

import ./game
import ./puzzle { Puzzle }
import ./shelf { ShelfFull }

// `id` and `code` are its entry on the shelf, and `came_from` is the verse that was open until
// then.
data Watched { sent: Puzzle, id: Text, code: Text, came_from: Text }

// Each id is here once, in the order that their links were last opened.
var watched: List<Watched> = []

// What another tab's save has done with a watched verse.
type Fate = kept | discarded | saved_over

// Returns the verse's id, or tells the player that there's no room.
pub fn shelve_and_watch(sent: Puzzle, came_from: Str) -> Text? {
  id = game.shelve(sent) catch ShelfFull(_) {
    toasts.show(
      "The shelf is full. Remove one of your friends’ verses, and open the link again.",
      kind: :error,
    )
    return none
  }

  stop_watching(id)
  @watched.push(Watched { sent, id, code: game.progress.shelf.codes[id], came_from })
  id
}

pub fn stop_watching(id: Str) { @watched.retain(it => it.id != id) }

// A player discards a verse by removing it, or by clearing the site's data.
fn fate_of(verse: Watched) -> Fate {
  if not game.has_save() or game.progress.shelf.has_retired(verse.id) { return :discarded }
  if game.progress.shelf.codes.get(verse.id) == verse.code { :kept } else { :saved_over }
}

// If the open verse is one of them, the tab follows it to its new id. If there's no longer room for
// it, the tab goes back to where it was before the link.
pub fn shelve_lost_verses() {
  lost = @watched.filter(it => fate_of(it) == :saved_over)
  @watched = @watched.filter(it => fate_of(it) == :kept)
  was_open = copy game.opened
  for verse in lost {
    id = shelve_and_watch(verse.sent, verse.came_from)
    if verse.id == was_open { game.redirect(id else verse.came_from) }
  }
}
