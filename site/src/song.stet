// A tune as a village sings it: who has each note, how it reaches them, and why any gap is there.
import ./chain {
  Choir, Holder, holder_at, gaps, has_fewest_gaps, has_just_sung, keeps_rules, last_singer, left_by,
  lets_next_have, looks_ahead, spares_as_much, takes_turns, takes_turns_looking_ahead,
}
import ./earshot { joins, route_between }
import ./grid { Cell, Plots, home_of }
import ./hocket
import ./singers { Singer }
import ./tune { Note, Syllable }

pub type Song {
  pub readonly tune: List<Syllable>,
  pub readonly choir: Choir,
  pub readonly chain: List<Singer?>,
}
  claim keeps_rules(@choir, notes_of(@tune), @chain)
  claim has_fewest_gaps(@choir, notes_of(@tune), @chain)
  claim leaves_nobody_free(@choir, notes_of(@tune), @chain)
  // Someone has the tune as any later time begins, unless nobody can sing a note of it.
  claim @choir.holder == :nobody or looks_ahead(@choir, notes_of(@tune), @chain)

spec fn notes_of(tune: [Syllable]) -> [Note] { tune.map(syllable => syllable.note) }

// What keeps someone from filling a gap, though they know its note.
pub type Obstacle =
  | no_cottage
  | just_sang
  | cannot_hear(giver: Singer)
  | cannot_reach(taker: Singer)

pub data Absence { singer: Singer, obstacle: Obstacle }

pub fn arrange(plots: Plots, tune: [Syllable]) -> Song {
  spec notes = notes_of(tune)
  claim never panics
  claim terminates
  claim result.tune == tune and is_choir_of(plots, result.choir) and result.choir.holder == :nobody
  claim keeps_rules(result.choir, notes, result.chain)
  claim every other: List<Singer?> {
    if keeps_rules(result.choir, notes, other) { gaps(result.chain) <= gaps(other) }
  }

  claim takes_turns(result.choir, notes, result.chain, gaps(result.chain))

  // Whatever the rules say, a note never comes from an empty house, or from someone out of breath,
  // or from a neighbor whom no lane joins to the singer before.
  claim every at, voice in result.chain {
    if voice is some(singer) {
      plots.has(:cottage(singer))
        and if at > 0 and result.chain[at - 1] is some(giver) {
          giver != singer and is_in_earshot(plots, giver, singer)
        }
    }
  }

  choir = choir_of(plots)
  chain = hocket.best_chain(choir, tune.map(syllable => syllable.note))
  proof turns_leave_nobody_free(choir, notes, chain)
  Song { tune, choir, chain }
}

// The next time through, which goes straight on from the end of this one.
pub fn Song.again(self) -> Song {
  spec twice = notes_of(@tune) + notes_of(@tune)
  claim never panics
  claim terminates
  claim result.tune == @tune and is_same_village(@choir, result.choir)
  claim result.choir.holder == holder_at(@choir, @chain, @chain.size)

  // Heard as one song, the two keep the rules, and the second could have had no fewer gaps.
  claim keeps_rules(@choir, twice, @chain + result.chain)
  claim every other: List<Singer?> {
    if keeps_rules(@choir, twice, @chain + other) { gaps(result.chain) <= gaps(other) }
  }

  // If this was a later time through, no chain as good would have left the next fewer gaps.
  claim every other: List<Singer?> {
    every next: List<Singer?> {
      is_as_good = keeps_rules(@choir, notes_of(@tune), other) and gaps(other) <= gaps(@chain)
      if @choir.holder != :nobody and is_as_good and keeps_rules(@choir, twice, other + next) {
        gaps(result.chain) <= gaps(next)
      }
    }
  }

  // If the first time through can follow itself then it does, and so it goes on.
  claim if @choir.holder == :nobody and keeps_rules(@choir, twice, @chain + @chain) {
    result.chain == @chain and result.choir.holder == holder_at(result.choir, @chain, @chain.size)
  }

  claim if result.choir.holder == @choir.holder { result.chain == @chain }

  // Whatever the rules say, whoever has just ended the song never begins it again.
  claim if @chain.last() is some(some(singer)) { result.chain[0] != singer }

  notes = @tune.map(syllable => syllable.note)
  choir = choir_after(@choir, @chain)
  proof join_keeps_rules(@choir, choir, notes, @chain)
  proof if @choir.holder != :nobody { nothing_is_spared_by_another(@choir, notes, @chain) }
  if choir.holder == @choir.holder { return self }

  if @choir.holder == :nobody and hocket.can_be_sung(choir, notes, @chain) {
    proof holding_only_forbids(@choir, choir, notes, @chain)
    proof repeating_looks_ahead(@choir, choir, notes, @chain)
    return Song { ..self, choir }
  }

  chain = hocket.best_chain_looking_ahead(choir, notes)
  proof turns_leave_nobody_free(choir, notes, chain)
  Song { tune: @tune, choir, chain }
}

// The choir as a chain leaves it. Its members go from the most rested to the least, since of those
// who haven't yet sung in the next chain, the earliest is chosen.
fn choir_after(choir: Choir, chain: [Singer?]) -> Choir {
  claim is_same_village(choir, result) and result.holder == holder_at(choir, chain, chain.size)

  var holder = choir.holder
  for voice in chain { holder = holder.after(voice) }

  members = choir.members.sorted_by(singer => chain.find_last_where(it => it == singer) else -1)
  Choir { ..choir, members, holder }
}

spec fn is_same_village(a: Choir, b: Choir) -> Bool {
  a.in_earshot == b.in_earshot
    and every singer: Singer { a.members.has(singer) == b.members.has(singer) }
}

spec fn is_choir_of(plots: Plots, choir: Choir) -> Bool {
  every a: Singer {
    choir.members.has(a) == plots.has(:cottage(a))
      and every b: Singer { choir.in_earshot.has((a, b)) == is_in_earshot(plots, a, b) }
  }
}

spec fn is_in_earshot(plots: Plots, giver: Singer, taker: Singer) -> Bool {
  from = home_of(plots, giver) else return false
  to = home_of(plots, taker) else return false
  giver != taker and any route: List<Cell> { joins(plots, from, to, route) }
}

fn choir_of(plots: Plots) -> Choir {
  claim is_choir_of(plots, result) and result.holder == :nobody

  var in_earshot = List<(Singer, Singer)>()
  for at, giver in Singer.all {
    invariant every a: Singer {
      every b: Singer {
        in_earshot.has((a, b)) == (Int(a) < at and is_in_earshot(plots, a, b))
      }
    }

    in_earshot.append(pairs_from(plots, giver))
  }

  Choir { members: Singer.all.filter(singer => plots.has(:cottage(singer))), in_earshot }
}

fn pairs_from(plots: Plots, giver: Singer) -> List<(Singer, Singer)> {
  claim every a: Singer {
    every b: Singer {
      result.has((a, b)) == (a == giver and is_in_earshot(plots, a, b))
    }
  }

  Singer.all.filter(taker => handoff(plots, giver, taker) is not none).map(taker => (giver, taker))
}

// The squares that the tune crosses between two singers, with a cottage at each end.
pub fn handoff(plots: Plots, giver: Singer, taker: Singer) -> List<Cell>? {
  claim (result is not none) == is_in_earshot(plots, giver, taker)

  if giver == taker { return none }
  from = try home_of(plots, giver)
  to = try home_of(plots, taker)
  route = try route_between(plots, from, to)
  route + [to]
}

pub fn Song.gap_count(self) -> Int {
  claim result == gaps(@chain)

  @chain.count(voice => voice is none)
}

pub fn Song.is_whole(self) -> Bool {
  claim result == (@tune.size > 0 and every voice in @chain { voice is not none })

  not @chain.is_empty() and @gap_count() == 0
}

pub fn Song.is_gap(self, at: Int) -> Bool { 0 <= at < @chain.size and @chain[at] is none }

pub fn Song.first_gap(self) -> Int? { try @chain.find_where(voice => voice is none) }

// Who has the tune as the note at `at` comes up.
pub fn Song.giver(self, at: Int) -> Singer? {
  require 0 <= at <= @chain.size
  claim result == last_singer(@choir, @chain, at)

  @chain[..at].filter_map(voice => voice).last() else @choir.holder.singer()
}

// Who sings next after the note at `at`.
pub fn Song.taker(self, at: Int) -> Singer? {
  require 0 <= at < @chain.size
  claim result == next_singer(@chain, at)

  @chain[at + 1..].filter_map(voice => voice).first()
}

spec fn next_singer(chain: [Singer?], at: Int) -> Singer? {
  require 0 <= at < chain.size
  decreases chain.size - at

  if at + 1 == chain.size { return none }
  if chain[at + 1] is none { next_singer(chain, at + 1) } else { chain[at + 1] }
}

// Everyone among `singers` who knows the note of the gap at `at`, and why they don't sing it.
pub fn Song.absences(self, at: Int, singers: [Singer]) -> List<Absence> {
  require @is_gap(at)
  claim never panics
  claim result.map(absence => absence.singer)
    == singers.filter(singer => singer.knows(@tune[at].note))
  claim every absence in result { @is_kept_by(at, absence.singer, absence.obstacle) }

  singers
    .filter(singer => singer.knows(@tune[at].note))
    .map(singer => Absence { singer, obstacle: @obstacle(at, singer) })
}

// The obstacle is really there.
spec fn Song.is_kept_by(self, at: Int, singer: Singer, obstacle: Obstacle) -> Bool {
  require 0 <= at < @chain.size

  match obstacle {
    :no_cottage => not @choir.members.has(singer)
    :just_sang => has_just_sung(@choir, @chain, at, singer)
    :cannot_hear(giver) => last_singer(@choir, @chain, at) == giver
      and giver != singer
      and not @choir.in_earshot.has((giver, singer))
    :cannot_reach(taker) => next_singer(@chain, at) == taker
      and taker != singer
      and not @choir.in_earshot.has((singer, taker))
  }
}

fn Song.obstacle(self, at: Int, singer: Singer) -> Obstacle {
  proved require @is_gap(at) and singer.knows(@tune[at].note)
  claim never panics
  claim @is_kept_by(at, singer, result)

  if not @choir.members.has(singer) { return :no_cottage }
  is_winded = if at == 0 { @choir.holder == :winded(singer) } else { @chain[at - 1] == singer }
  if is_winded { return :just_sang }
  if @giver(at) is some(giver) and not @can_pass(giver, singer) { return :cannot_hear(giver) }
  if @taker(at) is some(taker) and not @can_pass(singer, taker) { return :cannot_reach(taker) }

  // They can't be saving their breath for the next note, since hocket.stet would rather they sang
  // this one.
  panic("a chain with the fewest gaps has none that someone is free to fill")
}

fn Song.can_pass(self, giver: Singer, taker: Singer) -> Bool {
  giver == taker or @choir.in_earshot.has((giver, taker))
}

// The rest of this file is the proof.

proof fn turns_leave_nobody_free(choir: Choir, notes: [Note], chain: [Singer?]) {
  require keeps_rules(choir, notes, chain) and has_fewest_gaps(choir, notes, chain)
  require takes_turns_looking_ahead(choir, notes, chain)
  claim leaves_nobody_free(choir, notes, chain)

  prove every at in 0..chain.size {
    every singer: Singer {
      chain[at] is not none or not is_free(choir, notes, chain, at, singer)
    }
  } by {
    if chain[at] is none { nobody_is_free(choir, notes, chain, at, singer) }
  }
}

// If nothing kept `singer` from a gap, then a chain that gave them its note would be as good, and
// this one wouldn't have taken turns.
proof fn nobody_is_free(choir: Choir, notes: [Note], chain: [Singer?], at: Int, singer: Singer) {
  require keeps_rules(choir, notes, chain) and has_fewest_gaps(choir, notes, chain)
  require takes_turns_looking_ahead(choir, notes, chain)
  require 0 <= at < chain.size and chain[at] is none
  claim not is_free(choir, notes, chain, at, singer)

  if is_free(choir, notes, chain, at, singer) {
    filling_keeps_rules(choir, notes, chain, at, singer)
    filling_spares_as_much(choir, notes, chain, at, singer)

    // This is the rival to whom the gap would be unfair.
    other = filled(chain, at, singer)
    prove gaps(other) <= gaps(chain) and chain[..at].is_prefix_of(other) and other[at] == singer
  }
}

spec fn leaves_nobody_free(choir: Choir, notes: [Note], chain: [Singer?]) -> Bool {
  chain.size == notes.size and every at in 0..chain.size {
    every singer: Singer {
      chain[at] is not none or not is_free(choir, notes, chain, at, singer)
    }
  }
}

spec fn is_free(choir: Choir, notes: [Note], chain: [Singer?], at: Int, singer: Singer) -> Bool {
  require 0 <= at < chain.size and at < notes.size

  choir.members.has(singer)
    and singer.knows(notes[at])
    and not has_just_sung(choir, chain, at, singer)
    and (if last_singer(choir, chain, at) is some(giver) {
      giver == singer or choir.in_earshot.has((giver, singer))
    })
    and if next_singer(chain, at) is some(taker) {
      taker == singer or choir.in_earshot.has((singer, taker))
    }
}

// The chain with `singer` in the gap at `at`. If they had the next note, that becomes the gap.
spec fn filled(chain: [Singer?], at: Int, singer: Singer) -> [Singer?] {
  require 0 <= at < chain.size

  if chain.get(at + 1) is some(next) and next == singer {
    chain[..at] + [some(singer), none] + chain[at + 2..]
  } else {
    chain[..at] + [some(singer)] + chain[at + 1..]
  }
}

proof fn filling_keeps_rules(
  choir: Choir,
  notes: [Note],
  chain: [Singer?],
  at: Int,
  singer: Singer,
) {
  require keeps_rules(choir, notes, chain) and 0 <= at < chain.size and chain[at] is none
  require is_free(choir, notes, chain, at, singer)
  claim keeps_rules(choir, notes, filled(chain, at, singer))

  other = filled(chain, at, singer)

  // Up to the gap, the tune is in the same hands as before.
  prove every i in 0..=at { last_singer(choir, other, i) == last_singer(choir, chain, i) }

  // After it, the tune is with `singer` until the one who was to sing next takes it.
  prove every i in at + 1..chain.size {
    last_singer(choir, other, i) == last_singer(choir, chain, i)
      or (last_singer(choir, other, i) == singer
        and next_singer(chain, i - 1) == next_singer(chain, at))
  }
}

// If filling a gap only moves it, the tune ends with the same person, who is at worst more rested.
proof fn filling_spares_as_much(
  choir: Choir,
  notes: [Note],
  chain: [Singer?],
  at: Int,
  singer: Singer,
) {
  spec other = filled(chain, at, singer)

  require 0 <= at < chain.size and chain[at] is none

  claim gaps(other) < gaps(chain) or spares_as_much(choir, notes, other, chain)

  if chain.get(at + 1) is some(next) and next == singer {
    prove every i in at + 2..=chain.size {
      last_singer(choir, other, i) == last_singer(choir, chain, i)
    }

    rest_only_allows(left_by(choir, chain), left_by(choir, other), notes)
  }
}

proof fn rest_only_allows(choir: Choir, rested: Choir, notes: [Note]) {
  require is_same_village(choir, rested)
  require rested.holder == choir.holder or rested.holder == choir.holder.after(none)
  claim every chain: List<Singer?> {
    if keeps_rules(choir, notes, chain) { keeps_rules(rested, notes, chain) }
  }
}

// A chain keeps the rules from where `chain` leaves the choir just when the two keep them as one.
proof fn join_keeps_rules(choir: Choir, later: Choir, notes: [Note], chain: [Singer?]) {
  require keeps_rules(choir, notes, chain) and is_same_village(choir, later)
  require later.holder == holder_at(choir, chain, chain.size)
  claim every next: List<Singer?> {
    keeps_rules(choir, notes + notes, chain + next) == keeps_rules(later, notes, next)
  }

  prove every next: List<Singer?> {
    keeps_rules(choir, notes + notes, chain + next) == keeps_rules(later, notes, next)
  } by {
    if next.size == chain.size { pair_keeps_rules(choir, later, notes, chain, next) }
  }
}

proof fn pair_keeps_rules(
  choir: Choir,
  later: Choir,
  notes: [Note],
  chain: [Singer?],
  next: [Singer?],
) {
  require keeps_rules(choir, notes, chain) and is_same_village(choir, later)
  require later.holder == holder_at(choir, chain, chain.size) and next.size == chain.size
  claim keeps_rules(choir, notes + notes, chain + next) == keeps_rules(later, notes, next)

  both = chain + next
  prove every i in 0..=chain.size { last_singer(choir, both, i) == last_singer(choir, chain, i) }
  prove every i in 0..=next.size {
    last_singer(choir, both, chain.size + i) == last_singer(later, next, i)
  }
}

// Someone's having the tune at the start allows no chain that wasn't allowed already.
proof fn holding_only_forbids(choir: Choir, later: Choir, notes: [Note], chain: [Singer?]) {
  require is_same_village(choir, later) and choir.holder == :nobody
  require has_fewest_gaps(choir, notes, chain) and leaves_nobody_free(choir, notes, chain)
  claim has_fewest_gaps(later, notes, chain) and leaves_nobody_free(later, notes, chain)

  prove every other: List<Singer?> {
    if keeps_rules(later, notes, other) { keeps_rules(choir, notes, other) }
  } by {
    same_giver(choir, later, other)
  }

  same_giver(choir, later, chain)
}

proof fn same_giver(choir: Choir, later: Choir, chain: [Singer?]) {
  require choir.holder == :nobody
  claim every i in 0..=chain.size {
    last_singer(choir, chain, i) is none
      or last_singer(choir, chain, i) == last_singer(later, chain, i)
  }
}

// No time through can have fewer gaps than the first, so if that follows itself, none does better.
proof fn repeating_looks_ahead(choir: Choir, later: Choir, notes: [Note], chain: [Singer?]) {
  require is_same_village(choir, later) and choir.holder == :nobody
  require later.holder == holder_at(choir, chain, chain.size)
  require keeps_rules(later, notes, chain) and has_fewest_gaps(choir, notes, chain)
  require leaves_nobody_free(choir, notes, chain)
  claim looks_ahead(later, notes, chain) and left_by(later, chain) == later

  same_giver(choir, later, chain)
  prove every other: List<Singer?> { spares_as_much(later, notes, chain, other) } by {
    holding_only_forbids(choir, left_by(later, other), notes, chain)
  }
}

// This is `looks_ahead`, with each two times through heard as one song.
proof fn nothing_is_spared_by_another(choir: Choir, notes: [Note], chain: [Singer?]) {
  require keeps_rules(choir, notes, chain) and looks_ahead(choir, notes, chain)
  claim every other: List<Singer?> {
    every next: List<Singer?> {
      is_as_good = keeps_rules(choir, notes, other) and gaps(other) <= gaps(chain)
      if is_as_good and keeps_rules(choir, notes + notes, other + next) {
        any ours: List<Singer?> {
          keeps_rules(choir, notes + notes, chain + ours) and gaps(ours) <= gaps(next)
        }
      }
    }
  }

  join_keeps_rules(choir, left_by(choir, chain), notes, chain)
  prove every other: List<Singer?> {
    every next: List<Singer?> {
      is_as_good = keeps_rules(choir, notes, other) and gaps(other) <= gaps(chain)
      if is_as_good and keeps_rules(choir, notes + notes, other + next) {
        lets_next_have(choir, notes, chain, gaps(next))
      }
    }
  } by {
    if keeps_rules(choir, notes, other) {
      join_keeps_rules(choir, left_by(choir, other), notes, other)
      prove if keeps_rules(choir, notes + notes, other + next) {
        lets_next_have(choir, notes, other, gaps(next))
      }
    }
  }
}
