// Chooses who sings each note of a tune, so as to leave the fewest gaps.
//
// It works backward through the tune, noting how many gaps are still to come from each place that
// the tune might be. Then it walks forward, and only takes steps that add nothing to that number.
import ./chain {
  Choir, Holder, gaps, has_rested_longer, holder_at, is_fair_turn, keeps_rules, keeps_rules_at,
  last_singer, takes_turns,
}
import ./singers { Singer }
import ./tune { Note }

// For each holder, the fewest gaps that the rest of the tune can have.
type Outlook { nobody: Int = 0, winded: [Int; 12] = [0; 12], rested: [Int; 12] = [0; 12] }

pub fn best_chain(choir: Choir, notes: [Note]) -> List<Singer?> {
  claim never panics
  claim keeps_rules(choir, notes, result)
  claim every other: List<Singer?> {
    if keeps_rules(choir, notes, other) { gaps(result) <= gaps(other) }
  }

  claim takes_turns(choir, notes, result, gaps(result))

  outlooks = look_ahead(choir, notes)
  spec fewest = outlooks[0].gaps_from(choir.holder)
  var chain = List<Singer?>(), holder = choir.holder
  for at, note in notes {
    invariant keeps_rules(choir, notes[..at], chain) and holder == holder_at(choir, chain, at)
    invariant gaps(chain) + outlooks[at].gaps_from(holder) == fewest
    invariant takes_turns(choir, notes, chain, fewest)

    voice = choose_voice(choir, note, holder, outlooks[at + 1], chain)
    proof extend_chain(choir, notes[..at + 1], chain, voice)
    proof turn_is_fair(choir, notes, outlooks, chain, voice)
    chain.push(voice)
    holder = holder.after(voice)
  }

  // The chain has just the gaps that the first outlook promised, and no other can have fewer.
  prove every other: List<Singer?> {
    if keeps_rules(choir, notes, other) { fewest <= gaps(other) }
  } by {
    no_chain_does_better(choir, notes, outlooks, other, 0, notes.size)
  }

  chain
}

pub fn can_be_sung(choir: Choir, notes: [Note], chain: [Singer?]) -> Bool {
  require chain.size == notes.size
  claim result == keeps_rules(choir, notes, chain)

  var holder = choir.holder
  for at, voice in chain {
    invariant holder == holder_at(choir, chain, at)
    invariant every i in 0..at { keeps_rules_at(choir, notes, chain, i) }

    if voice is some(singer) {
      if not choir.members.has(singer) or not may_sing(choir, notes[at], holder, singer) {
        return false
      }
    }

    holder = holder.after(voice)
  }

  true
}

// Gives the outlook before each note, and then the one at the tune's end.
fn look_ahead(choir: Choir, notes: [Note]) -> List<Outlook> {
  claim are_outlooks(choir, notes, result, 0)
  claim every outlook in result { is_at_most(outlook, notes.size) }

  var outlooks = List.filled(notes.size + 1, Outlook {})
  for at in reverse 0..notes.size {
    invariant every outlook in outlooks { is_at_most(outlook, notes.size - at) }

    outlooks[at] = outlook_before(choir, notes[at], outlooks[at + 1])
  }

  outlooks
}

fn outlook_before(choir: Choir, note: Note, later: Outlook) -> Outlook {
  claim every holder: Holder {
    is_fewest(choir, note, holder, later, result.gaps_from(holder))
  }

  var outlook = Outlook { nobody: fewest_gaps(choir, note, :nobody, later) }
  for singer in Singer.all {
    outlook.winded[Int(singer)] = fewest_gaps(choir, note, :winded(singer), later)
    outlook.rested[Int(singer)] = fewest_gaps(choir, note, :rested(singer), later)
  }

  outlook
}

fn fewest_gaps(choir: Choir, note: Note, holder: Holder, later: Outlook) -> Int {
  claim is_fewest(choir, note, holder, later, result)

  var fewest = 1 + later.gaps_from(holder.after(none))
  for singer in choir.members {
    if may_sing(choir, note, holder, singer) {
      fewest = min(fewest, later.gaps_from(:winded(singer)))
    }
  }

  fewest
}

// Of those who can sing this note without costing a gap, it goes to whoever has rested longest.
fn choose_voice(
  choir: Choir,
  note: Note,
  holder: Holder,
  later: Outlook,
  so_far: [Singer?],
) -> Singer? {
  claim is_allowed(choir, note, holder, result)
  claim is_fewest(choir, note, holder, later, gaps_after(holder, result, later))
  claim is_most_rested(choir, note, holder, later, so_far, result)

  fewest = fewest_gaps(choir, note, holder, later)
  choir.members
    .filter(singer => may_sing(choir, note, holder, singer))
    .filter(singer => later.gaps_from(:winded(singer)) == fewest)
    .min_by(singer => so_far.find_last_where(voice => voice == singer) else -1)
}

fn may_sing(choir: Choir, note: Note, holder: Holder, singer: Singer) -> Bool {
  singer.knows(note) and match holder {
    :nobody => true
    :winded(giver) => giver != singer and choir.in_earshot.has((giver, singer))
    :rested(giver) => giver == singer or choir.in_earshot.has((giver, singer))
  }
}

fn Outlook.gaps_from(self, holder: Holder) -> Int {
  match holder {
    :nobody => @nobody
    :winded(singer) => @winded[Int(singer)]
    :rested(singer) => @rested[Int(singer)]
  }
}

// The rest of this file is the proof.

spec fn is_allowed(choir: Choir, note: Note, holder: Holder, voice: Singer?) -> Bool {
  singer = voice else return true
  choir.members.has(singer) and may_sing(choir, note, holder, singer)
}

// No count is larger than this, so none overflows.
spec fn is_at_most(outlook: Outlook, most: Int) -> Bool {
  every holder: Holder { outlook.gaps_from(holder) <= most }
}

// The fewest gaps from this note on, if it's given to `voice`.
spec fn gaps_after(holder: Holder, voice: Singer?, later: Outlook) -> Int {
  (if voice is none { 1 } else { 0 }) + later.gaps_from(holder.after(voice))
}

// Some choice for this note leads to `count` gaps, and none leads to fewer.
spec fn is_fewest(choir: Choir, note: Note, holder: Holder, later: Outlook, count: Int) -> Bool {
  is_reached = count == gaps_after(holder, none, later) or any singer in choir.members {
    may_sing(choir, note, holder, singer) and count == gaps_after(holder, singer, later)
  }

  is_reached and every voice: Singer? {
    if is_allowed(choir, note, holder, voice) { count <= gaps_after(holder, voice, later) }
  }
}

// Nobody who could take this note at no cost is passed over for a gap, or for someone less rested.
spec fn is_most_rested(
  choir: Choir,
  note: Note,
  holder: Holder,
  later: Outlook,
  so_far: [Singer?],
  voice: Singer?,
) -> Bool {
  every rival: Singer {
    if is_allowed(choir, note, holder, rival)
        and gaps_after(holder, rival, later) <= gaps_after(holder, voice, later) {
      voice is some(singer) and not has_rested_longer(so_far, rival, singer)
    }
  }
}

// The outlooks are right from `start` to the end of the tune.
spec fn are_outlooks(choir: Choir, notes: [Note], outlooks: [Outlook], start: Int) -> Bool {
  require start >= 0

  outlooks.size == notes.size + 1
    and outlooks[notes.size] == Outlook {}
    and every at in start..notes.size {
      every holder: Holder {
        is_fewest(choir, notes[at], holder, outlooks[at + 1], outlooks[at].gaps_from(holder))
      }
    }
}

proof fn extend_chain(choir: Choir, notes: [Note], chain: [Singer?], voice: Singer?) {
  require notes.size == chain.size + 1 and keeps_rules(choir, notes[..chain.size], chain)
  require is_allowed(choir, notes[chain.size], holder_at(choir, chain, chain.size), voice)
  claim keeps_rules(choir, notes, chain + [voice])
  claim holder_at(choir, chain + [voice], notes.size)
    == holder_at(choir, chain, chain.size).after(voice)

  prove every at in 0..=chain.size {
    last_singer(choir, chain + [voice], at) == last_singer(choir, chain, at)
  }
}

// As a chain goes on from `from` to `at`, its gaps so far and its outlook never add up to less.
proof fn no_chain_does_better(
  choir: Choir,
  notes: [Note],
  outlooks: [Outlook],
  chain: [Singer?],
  from: Int,
  at: Int,
) {
  require are_outlooks(choir, notes, outlooks, 0) and keeps_rules(choir, notes, chain)
  require 0 <= from <= at <= notes.size
  claim prospect(choir, outlooks, chain, from) <= prospect(choir, outlooks, chain, at)

  if at > from {
    no_chain_does_better(choir, notes, outlooks, chain, from, at - 1)
  }
}

// The fewest gaps that a chain can end with, if it begins as this one does before `at`.
spec fn prospect(choir: Choir, outlooks: [Outlook], chain: [Singer?], at: Int) -> Int {
  require 0 <= at <= chain.size and at < outlooks.size

  gaps(chain[..at]) + outlooks[at].gaps_from(holder_at(choir, chain, at))
}

// A rival in a chain that's as good was one of those whom `choose_voice` had to choose from.
proof fn turn_is_fair(
  choir: Choir,
  notes: [Note],
  outlooks: [Outlook],
  so_far: [Singer?],
  voice: Singer?,
) {
  spec at = so_far.size
  spec holder = holder_at(choir, so_far, at)
  spec fewest = outlooks[0].gaps_from(choir.holder)

  require are_outlooks(choir, notes, outlooks, 0) and at < notes.size
  require is_most_rested(choir, notes[at], holder, outlooks[at + 1], so_far, voice)
  require gaps(so_far) + gaps_after(holder, voice, outlooks[at + 1]) == fewest

  claim is_fair_turn(choir, notes, so_far, voice, fewest)

  prove every other: List<Singer?> {
    if keeps_rules(choir, notes, other)
        and so_far.is_prefix_of(other)
        and other[at] is some(rival) {
      is_allowed(choir, notes[at], holder, rival)
        and gaps(so_far) + gaps_after(holder, rival, outlooks[at + 1]) <= gaps(other)
    }
  } by {
    no_chain_does_better(choir, notes, outlooks, other, at + 1, notes.size)
  }
}
