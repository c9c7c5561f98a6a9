// The rules that a chain of singers has to keep. A chain has a singer for each note, or none for a
// gap. hocket.stet is proved against what's written here.
import ./singers { Singer }
import ./tune { Note }

// Where the tune is between two notes. Through a gap it waits with whoever sang last.
pub type Holder = nobody | winded(Singer) | rested(Singer)

pub fn Holder.singer(self) -> Singer? {
  match self {
    :nobody => none
    :winded(singer) | :rested(singer) => singer
  }
}

pub fn Holder.after(self, voice: Singer?) -> Holder {
  if voice is some(singer) { return :winded(singer) }
  if self is :winded(singer) { :rested(singer) } else { self }
}

// Those who have a cottage, and each pair of them in which the first is heard by the second. If the
// song has gone round, one of them has the tune before the chain begins.
pub data Choir {
  members: List<Singer>,
  in_earshot: List<(Singer, Singer)>,
  holder: Holder = :nobody,
}

pub spec fn is_same_village(a: Choir, b: Choir) -> Bool {
  a.in_earshot == b.in_earshot
    and every singer: Singer { a.members.has(singer) == b.members.has(singer) }
}

pub spec fn keeps_rules(choir: Choir, notes: [Note], chain: [Singer?]) -> Bool {
  chain.size == notes.size and every at in 0..chain.size { keeps_rules_at(choir, notes, chain, at) }
}

// The note is a gap, or else its singer lives here, knows it, didn't sing the note before, and is
// within earshot of whoever had the tune. A gap gives that person time to breathe and go on, but it
// never lets the tune jump to someone who couldn't hear it.
pub spec fn keeps_rules_at(choir: Choir, notes: [Note], chain: [Singer?], at: Int) -> Bool {
  require 0 <= at < chain.size and at < notes.size

  singer = chain[at] else return true
  choir.members.has(singer)
    and singer.knows(notes[at])
    and not has_just_sung(choir, chain, at, singer)
    and match last_singer(choir, chain, at) {
      some(giver) => giver == singer or choir.in_earshot.has((giver, singer))
      none => true
    }
}

pub spec fn has_just_sung(choir: Choir, chain: [Singer?], at: Int, singer: Singer) -> Bool {
  require 0 <= at <= chain.size

  if at == 0 { choir.holder == :winded(singer) } else { chain[at - 1] == singer }
}

// Who sang last before the note at `at`.
pub spec fn last_singer(choir: Choir, chain: [Singer?], at: Int) -> Singer? {
  require 0 <= at <= chain.size

  if at == 0 { return choir.holder.singer() }
  if chain[at - 1] is none { last_singer(choir, chain, at - 1) } else { chain[at - 1] }
}

// Who sings next after the note at `at`.
pub spec fn next_singer(chain: [Singer?], at: Int) -> Singer? {
  require 0 <= at < chain.size
  decreases chain.size - at

  if at + 1 == chain.size { return none }
  if chain[at + 1] is none { next_singer(chain, at + 1) } else { chain[at + 1] }
}

pub spec fn holder_at(choir: Choir, chain: [Singer?], at: Int) -> Holder {
  require 0 <= at <= chain.size

  if at == 0 { return choir.holder }
  singer = last_singer(choir, chain, at) else return :nobody
  if chain[at - 1] is none { :rested(singer) } else { :winded(singer) }
}

pub spec fn gaps(chain: [Singer?]) -> Int { chain.count(voice => voice is none) }

pub spec fn has_fewest_gaps(choir: Choir, notes: [Note], chain: [Singer?]) -> Bool {
  every other: List<Singer?> {
    if keeps_rules(choir, notes, other) { gaps(chain) <= gaps(other) }
  }
}

// The choir as it is when the next time through begins.
pub spec fn left_by(choir: Choir, chain: [Singer?]) -> Choir {
  Choir { ..choir, holder: holder_at(choir, chain, chain.size) }
}

// After this chain, the next time through can be sung with at most `most` gaps.
pub spec fn lets_next_have(choir: Choir, notes: [Note], chain: [Singer?], most: Int) -> Bool {
  any next: List<Singer?> {
    keeps_rules(left_by(choir, chain), notes, next) and gaps(next) <= most
  }
}

pub spec fn spares_as_much(
  choir: Choir,
  notes: [Note],
  chain: [Singer?],
  other: [Singer?],
) -> Bool {
  every most: Int {
    if lets_next_have(choir, notes, other, most) { lets_next_have(choir, notes, chain, most) }
  }
}

// No chain that's as good lets the next time through have fewer gaps.
pub spec fn looks_ahead(choir: Choir, notes: [Note], chain: [Singer?]) -> Bool {
  every other: List<Singer?> {
    if keeps_rules(choir, notes, other) and gaps(other) <= gaps(chain) {
      spares_as_much(choir, notes, chain, other)
    }
  }
}

// How a tie is broken, among the chains that have at most `fewest` gaps.
pub spec fn takes_turns(choir: Choir, notes: [Note], chain: [Singer?], fewest: Int) -> Bool {
  every at in 0..chain.size { is_fair_turn(choir, notes, chain[..at], chain[at], fewest) }
}

// If any such chain begins with `so_far` and has a singer for the next note, then `voice` isn't a
// gap, and that singer hasn't rested longer than `voice` has.
pub spec fn is_fair_turn(
  choir: Choir,
  notes: [Note],
  so_far: [Singer?],
  voice: Singer?,
  fewest: Int,
) -> Bool {
  every other: List<Singer?> {
    is_as_good = keeps_rules(choir, notes, other) and gaps(other) <= fewest
    if is_as_good and so_far.is_prefix_of(other) and other.get(so_far.size) is some(some(rival)) {
      voice is some(singer) and not has_rested_longer(so_far, rival, singer)
    }
  }
}

// The same for a later time through, where a chain is only as good if it spares the next as much.
pub spec fn takes_turns_looking_ahead(choir: Choir, notes: [Note], chain: [Singer?]) -> Bool {
  every other: List<Singer?> {
    is_as_good = keeps_rules(choir, notes, other)
      and gaps(other) <= gaps(chain)
      and spares_as_much(choir, notes, other, chain)
    every at in 0..chain.size {
      if is_as_good and chain[..at].is_prefix_of(other) and other.get(at) is some(some(rival)) {
        chain[at] is some(singer) and not has_rested_longer(chain[..at], rival, singer)
      }
    }
  }
}

// `b` has sung a note since which `a` has been silent.
pub spec fn has_rested_longer(so_far: [Singer?], a: Singer, b: Singer) -> Bool {
  any at in 0..so_far.size {
    so_far[at] == b and every later in at..so_far.size { so_far[later] != a }
  }
}

// No gap has someone whom nothing keeps from filling it.
pub spec fn leaves_nobody_free(choir: Choir, notes: [Note], chain: [Singer?]) -> Bool {
  chain.size == notes.size and every at in 0..chain.size {
    every singer: Singer {
      chain[at] is not none or not is_free(choir, notes, chain, at, singer)
    }
  }
}

pub spec fn is_free(
  choir: Choir,
  notes: [Note],
  chain: [Singer?],
  at: Int,
  singer: Singer,
) -> Bool {
  require 0 <= at < chain.size and at < notes.size

  choir.members.has(singer)
    and singer.knows(notes[at])
    and not has_just_sung(choir, chain, at, singer)
    and (if last_singer(choir, chain, at) is some(giver) {
      giver == singer or choir.in_earshot.has((giver, singer))
    })
    and if next_singer(chain, at) is some(taker) {
      taker == singer or choir.in_earshot.has((singer, taker))
    }
}
