// Facts about chains that song.stet's proofs use. Nothing here is built into the page.
import ./chain {
  Choir, gaps, has_fewest_gaps, holder_at, is_free, is_same_village, keeps_rules, last_singer,
  leaves_nobody_free, left_by, lets_next_have, looks_ahead, next_singer, spares_as_much,
  takes_turns_looking_ahead,
}
import ./singers { Singer }
import ./tune { Note }

pub proof fn turns_leave_nobody_free(choir: Choir, notes: [Note], chain: [Singer?]) {
  require keeps_rules(choir, notes, chain) and has_fewest_gaps(choir, notes, chain)
  require takes_turns_looking_ahead(choir, notes, chain)
  claim leaves_nobody_free(choir, notes, chain)

  prove every at in 0..chain.size {
    every singer: Singer {
      chain[at] is not none or not is_free(choir, notes, chain, at, singer)
    }
  } by {
    if chain[at] is none { nobody_is_free(choir, notes, chain, at, singer) }
  }
}

// If nothing kept `singer` from a gap, then a chain that gave them its note would be as good, and
// this one wouldn't have taken turns.
proof fn nobody_is_free(choir: Choir, notes: [Note], chain: [Singer?], at: Int, singer: Singer) {
  require keeps_rules(choir, notes, chain) and has_fewest_gaps(choir, notes, chain)
  require takes_turns_looking_ahead(choir, notes, chain)
  require 0 <= at < chain.size and chain[at] is none
  claim not is_free(choir, notes, chain, at, singer)

  if is_free(choir, notes, chain, at, singer) {
    filling_keeps_rules(choir, notes, chain, at, singer)
    filling_spares_as_much(choir, notes, chain, at, singer)

    // This is the rival to whom the gap would be unfair.
    other = filled(chain, at, singer)
    prove gaps(other) <= gaps(chain) and chain[..at].is_prefix_of(other) and other[at] == singer
  }
}

// The chain with `singer` in the gap at `at`. If they had the next note, that becomes the gap.
spec fn filled(chain: [Singer?], at: Int, singer: Singer) -> [Singer?] {
  require 0 <= at < chain.size

  if chain.get(at + 1) is some(next) and next == singer {
    chain[..at] + [some(singer), none] + chain[at + 2..]
  } else {
    chain[..at] + [some(singer)] + chain[at + 1..]
  }
}

proof fn filling_keeps_rules(
  choir: Choir,
  notes: [Note],
  chain: [Singer?],
  at: Int,
  singer: Singer,
) {
  require keeps_rules(choir, notes, chain) and 0 <= at < chain.size and chain[at] is none
  require is_free(choir, notes, chain, at, singer)
  claim keeps_rules(choir, notes, filled(chain, at, singer))

  other = filled(chain, at, singer)

  // Up to the gap, the tune is in the same hands as before.
  prove every i in 0..=at { last_singer(choir, other, i) == last_singer(choir, chain, i) }

  // After it, the tune is with `singer` until the one who was to sing next takes it.
  prove every i in at + 1..chain.size {
    last_singer(choir, other, i) == last_singer(choir, chain, i)
      or (last_singer(choir, other, i) == singer
        and next_singer(chain, i - 1) == next_singer(chain, at))
  }
}

// If filling a gap only moves it, the tune ends with the same person, who is at worst more rested.
proof fn filling_spares_as_much(
  choir: Choir,
  notes: [Note],
  chain: [Singer?],
  at: Int,
  singer: Singer,
) {
  spec other = filled(chain, at, singer)

  require 0 <= at < chain.size and chain[at] is none

  claim gaps(other) < gaps(chain) or spares_as_much(choir, notes, other, chain)

  if chain.get(at + 1) is some(next) and next == singer {
    prove every i in at + 2..=chain.size {
      last_singer(choir, other, i) == last_singer(choir, chain, i)
    }

    rest_only_allows(left_by(choir, chain), left_by(choir, other), notes)
  }
}

proof fn rest_only_allows(choir: Choir, rested: Choir, notes: [Note]) {
  require is_same_village(choir, rested)
  require rested.holder == choir.holder or rested.holder == choir.holder.after(none)
  claim every chain: List<Singer?> {
    if keeps_rules(choir, notes, chain) { keeps_rules(rested, notes, chain) }
  }
}

// A chain keeps the rules from where `chain` leaves the choir just when the two keep them as one.
pub proof fn join_keeps_rules(choir: Choir, later: Choir, notes: [Note], chain: [Singer?]) {
  require keeps_rules(choir, notes, chain) and is_same_village(choir, later)
  require later.holder == holder_at(choir, chain, chain.size)
  claim every next: List<Singer?> {
    keeps_rules(choir, notes + notes, chain + next) == keeps_rules(later, notes, next)
  }

  prove every next: List<Singer?> {
    keeps_rules(choir, notes + notes, chain + next) == keeps_rules(later, notes, next)
  } by {
    if next.size == chain.size { pair_keeps_rules(choir, later, notes, chain, next) }
  }
}

proof fn pair_keeps_rules(
  choir: Choir,
  later: Choir,
  notes: [Note],
  chain: [Singer?],
  next: [Singer?],
) {
  require keeps_rules(choir, notes, chain) and is_same_village(choir, later)
  require later.holder == holder_at(choir, chain, chain.size) and next.size == chain.size
  claim keeps_rules(choir, notes + notes, chain + next) == keeps_rules(later, notes, next)

  both = chain + next
  prove every i in 0..=chain.size { last_singer(choir, both, i) == last_singer(choir, chain, i) }
  prove every i in 0..=next.size {
    last_singer(choir, both, chain.size + i) == last_singer(later, next, i)
  }
}

// Someone's having the tune at the start allows no chain that wasn't allowed already.
pub proof fn holding_only_forbids(choir: Choir, later: Choir, notes: [Note], chain: [Singer?]) {
  require is_same_village(choir, later) and choir.holder == :nobody
  require has_fewest_gaps(choir, notes, chain) and leaves_nobody_free(choir, notes, chain)
  claim has_fewest_gaps(later, notes, chain) and leaves_nobody_free(later, notes, chain)

  prove every other: List<Singer?> {
    if keeps_rules(later, notes, other) { keeps_rules(choir, notes, other) }
  } by {
    same_giver(choir, later, other)
  }

  same_giver(choir, later, chain)
}

proof fn same_giver(choir: Choir, later: Choir, chain: [Singer?]) {
  require choir.holder == :nobody
  claim every i in 0..=chain.size {
    last_singer(choir, chain, i) is none
      or last_singer(choir, chain, i) == last_singer(later, chain, i)
  }
}

// No time through can have fewer gaps than the first, so if that follows itself, none does better.
pub proof fn repeating_looks_ahead(choir: Choir, later: Choir, notes: [Note], chain: [Singer?]) {
  require is_same_village(choir, later) and choir.holder == :nobody
  require later.holder == holder_at(choir, chain, chain.size)
  require keeps_rules(later, notes, chain) and has_fewest_gaps(choir, notes, chain)
  require leaves_nobody_free(choir, notes, chain)
  claim looks_ahead(later, notes, chain) and left_by(later, chain) == later

  same_giver(choir, later, chain)
  prove every other: List<Singer?> { spares_as_much(later, notes, chain, other) } by {
    holding_only_forbids(choir, left_by(later, other), notes, chain)
  }
}

// This is `looks_ahead`, with each two times through heard as one song.
pub proof fn nothing_is_spared_by_another(choir: Choir, notes: [Note], chain: [Singer?]) {
  require keeps_rules(choir, notes, chain) and looks_ahead(choir, notes, chain)
  claim every other: List<Singer?> {
    every next: List<Singer?> {
      is_as_good = keeps_rules(choir, notes, other) and gaps(other) <= gaps(chain)
      if is_as_good and keeps_rules(choir, notes + notes, other + next) {
        any ours: List<Singer?> {
          keeps_rules(choir, notes + notes, chain + ours) and gaps(ours) <= gaps(next)
        }
      }
    }
  }

  join_keeps_rules(choir, left_by(choir, chain), notes, chain)
  prove every other: List<Singer?> {
    every next: List<Singer?> {
      is_as_good = keeps_rules(choir, notes, other) and gaps(other) <= gaps(chain)
      if is_as_good and keeps_rules(choir, notes + notes, other + next) {
        lets_next_have(choir, notes, chain, gaps(next))
      }
    }
  } by {
    if keeps_rules(choir, notes, other) {
      join_keeps_rules(choir, left_by(choir, other), notes, other)
      prove if keeps_rules(choir, notes + notes, other + next) {
        lets_next_have(choir, notes, other, gaps(next))
      }
    }
  }
}
