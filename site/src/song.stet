// A tune as a village sings it: who has each note, the first time through and each time after.
import ./chain {
  Choir, gaps, has_fewest_gaps, holder_at, is_same_village, keeps_rules, last_singer,
  leaves_nobody_free, looks_ahead, next_singer, takes_turns,
}
import ./chain_lemmas {
  holding_only_forbids, join_keeps_rules, nothing_is_spared_by_another, repeating_looks_ahead,
  turns_leave_nobody_free,
}
import ./choir { choir_after, choir_of, is_choir_of, is_in_earshot }
import ./grid { Plots }
import ./hocket
import ./singers { Singer }
import ./tune { Note, Syllable }

pub type Song {
  pub readonly tune: List<Syllable>,
  pub readonly choir: Choir,
  pub readonly chain: List<Singer?>,
}
  claim keeps_rules(@choir, notes_of(@tune), @chain)
  claim has_fewest_gaps(@choir, notes_of(@tune), @chain)
  claim leaves_nobody_free(@choir, notes_of(@tune), @chain)
  // Someone has the tune as any later time begins, unless nobody can sing a note of it.
  claim @choir.holder == :nobody or looks_ahead(@choir, notes_of(@tune), @chain)

spec fn notes_of(tune: [Syllable]) -> [Note] { tune.map(syllable => syllable.note) }

pub fn arrange(plots: Plots, tune: [Syllable]) -> Song {
  spec notes = notes_of(tune)
  claim never panics
  claim terminates
  claim result.tune == tune and is_choir_of(plots, result.choir) and result.choir.holder == :nobody
  claim keeps_rules(result.choir, notes, result.chain)
  claim every other: List<Singer?> {
    if keeps_rules(result.choir, notes, other) { gaps(result.chain) <= gaps(other) }
  }

  claim takes_turns(result.choir, notes, result.chain, gaps(result.chain))

  // Whatever the rules say, a note never comes from an empty house, or from someone out of breath,
  // or from a neighbor whom no lane joins to the singer before.
  claim every at, voice in result.chain {
    if voice is some(singer) {
      plots.has(:cottage(singer))
        and if at > 0 and result.chain[at - 1] is some(giver) {
          giver != singer and is_in_earshot(plots, giver, singer)
        }
    }
  }

  choir = choir_of(plots)
  chain = hocket.best_chain(choir, tune.map(syllable => syllable.note))
  proof turns_leave_nobody_free(choir, notes, chain)
  Song { tune, choir, chain }
}

// The next time through, which goes straight on from the end of this one.
pub fn Song.again(self) -> Song {
  spec twice = notes_of(@tune) + notes_of(@tune)
  claim never panics
  claim terminates
  claim result.tune == @tune and is_same_village(@choir, result.choir)
  claim result.choir.holder == holder_at(@choir, @chain, @chain.size)

  // Heard as one song, the two keep the rules, and the second could have had no fewer gaps.
  claim keeps_rules(@choir, twice, @chain + result.chain)
  claim every other: List<Singer?> {
    if keeps_rules(@choir, twice, @chain + other) { gaps(result.chain) <= gaps(other) }
  }

  // If this was a later time through, no chain as good would have left the next fewer gaps.
  claim every other: List<Singer?> {
    every next: List<Singer?> {
      is_as_good = keeps_rules(@choir, notes_of(@tune), other) and gaps(other) <= gaps(@chain)
      if @choir.holder != :nobody and is_as_good and keeps_rules(@choir, twice, other + next) {
        gaps(result.chain) <= gaps(next)
      }
    }
  }

  // If the first time through can follow itself then it does, and so it goes on.
  claim if @choir.holder == :nobody and keeps_rules(@choir, twice, @chain + @chain) {
    result.chain == @chain and result.choir.holder == holder_at(result.choir, @chain, @chain.size)
  }

  claim if result.choir.holder == @choir.holder { result.chain == @chain }

  // Whatever the rules say, whoever has just ended the song never begins it again.
  claim if @chain.last() is some(some(singer)) { result.chain[0] != singer }

  notes = @tune.map(syllable => syllable.note)
  choir = choir_after(@choir, @chain)
  proof join_keeps_rules(@choir, choir, notes, @chain)
  proof if @choir.holder != :nobody { nothing_is_spared_by_another(@choir, notes, @chain) }
  if choir.holder == @choir.holder { return self }

  if @choir.holder == :nobody and hocket.can_be_sung(choir, notes, @chain) {
    proof holding_only_forbids(@choir, choir, notes, @chain)
    proof repeating_looks_ahead(@choir, choir, notes, @chain)
    return Song { ..self, choir }
  }

  chain = hocket.best_chain_looking_ahead(choir, notes)
  proof turns_leave_nobody_free(choir, notes, chain)
  Song { tune: @tune, choir, chain }
}

pub fn Song.gap_count(self) -> Int {
  claim result == gaps(@chain)

  @chain.count(voice => voice is none)
}

pub fn Song.is_whole(self) -> Bool {
  claim result == (@tune.size > 0 and every voice in @chain { voice is not none })

  not @chain.is_empty() and @gap_count() == 0
}

pub fn Song.is_gap(self, at: Int) -> Bool { 0 <= at < @chain.size and @chain[at] is none }

pub fn Song.first_gap(self) -> Int? { try @chain.find_where(voice => voice is none) }

// Who has the tune as the note at `at` comes up.
pub fn Song.giver(self, at: Int) -> Singer? {
  require 0 <= at <= @chain.size
  claim result == last_singer(@choir, @chain, at)

  @chain[..at].filter_map(voice => voice).last() else @choir.holder.singer()
}

// Who sings next after the note at `at`.
pub fn Song.taker(self, at: Int) -> Singer? {
  require 0 <= at < @chain.size
  claim result == next_singer(@chain, at)

  @chain[at + 1..].filter_map(voice => voice).first()
}
