// The verses that friends have sent.
import json { Json }

import ./postcard { pack }
import ./puzzle { Puzzle, is_solvable, receive }
import ./verses { Verse }

pub const shelf_size = 20

pub data Shelf {
  // Each verse's link by its id, oldest first. It's checked again whenever it's read, and one that
  // would be refused counts as none.
  codes: Map<Text, Text> = Map(),
  // No id is used twice, so a tab can't take a new verse for one that was removed.
  last_number: Int = 0,
}

pub Shelf is Json

pub data ShelfFull {}

// A friend's id is this and a number. No title goes into it, so it's never that of the green or of
// one of the seven.
const id_prefix = "friend "

pub fn is_friends(id: Str) -> Bool { id.starts_with(id_prefix) }
fn id_for(number: Int) -> Text { "{id_prefix}{number}" }
fn number_of(id: Str) -> Int? { id.strip_prefix(id_prefix)?.to_int() }

pub fn Shelf.puzzle(self, id: Str) -> Puzzle? {
  if is_friends(id) { receive(try @codes.get(id)) } else { none }
}

pub fn Shelf.verses(self) -> List<Verse> {
  claim every verse in result { is_solvable(verse) and is_friends(verse.id) }

  @codes.keys().filter_map(id => @puzzle(id)?.verse(id))
}

pub fn Shelf.size(self) -> Int { @codes.keys().count(id => @puzzle(id) is not none) }

pub fn Shelf.id_of(self, wanted: Puzzle) -> Text? {
  @codes.keys().first_where(id => @puzzle(id) is some(kept) and kept.is_same(wanted))
}

// A verse that's removed leaves its id counted and unused. If it's gone in any other way, then it
// was saved over by a tab that hadn't heard of it yet.
pub fn Shelf.has_retired(self, id: Str) -> Bool {
  number = number_of(id) else return false
  number <= @last_number and not @codes.has(id)
}

// Puts a verse last, and returns its id.
pub fn Shelf.add(edit self, sent: Puzzle) -> Text {
  claim fails == (old @size() >= 20)
  claim if fails {
    identical(self, old self)
  } else {
    is_friends(result) and not (old @codes).has(result)
  }

  claim every id, code in old @codes { @codes.get(id) == code }

  if @size() >= shelf_size { fail ShelfFull {} }
  loop {
    @last_number += 1
    id = id_for(@last_number)
    if not @codes.has(id) {
      @codes[id] = pack(sent.original)
      return id
    }
  }
}
