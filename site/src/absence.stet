// Explains a gap in a song: who knows its note, and what keeps each of them from singing it.
import ./chain { has_just_sung, last_singer, next_singer }
import ./singers { Singer }
import ./song { Song }

// What keeps someone from filling a gap, though they know its note.
pub type Obstacle =
  | no_cottage
  | just_sang
  | cannot_hear(giver: Singer)
  | cannot_reach(taker: Singer)

pub data Absence { singer: Singer, obstacle: Obstacle }

// Everyone among `singers` who knows the note of the gap at `at`, and why they don't sing it.
pub fn absences(song: Song, at: Int, singers: [Singer]) -> List<Absence> {
  require song.is_gap(at)
  claim never panics
  claim result.map(absence => absence.singer)
    == singers.filter(singer => singer.knows(song.tune[at].note))
  claim every absence in result { is_kept_by(song, at, absence.singer, absence.obstacle) }

  singers
    .filter(singer => singer.knows(song.tune[at].note))
    .map(singer => Absence { singer, obstacle: obstacle_to(song, at, singer) })
}

// The obstacle is really there.
spec fn is_kept_by(song: Song, at: Int, singer: Singer, obstacle: Obstacle) -> Bool {
  require 0 <= at < song.chain.size

  match obstacle {
    :no_cottage => not song.choir.members.has(singer)
    :just_sang => has_just_sung(song.choir, song.chain, at, singer)
    :cannot_hear(giver) => last_singer(song.choir, song.chain, at) == giver
      and giver != singer
      and not song.choir.in_earshot.has((giver, singer))
    :cannot_reach(taker) => next_singer(song.chain, at) == taker
      and taker != singer
      and not song.choir.in_earshot.has((singer, taker))
  }
}

fn obstacle_to(song: Song, at: Int, singer: Singer) -> Obstacle {
  proved require song.is_gap(at) and singer.knows(song.tune[at].note)
  claim never panics
  claim is_kept_by(song, at, singer, result)

  if not song.choir.members.has(singer) { return :no_cottage }
  is_winded = if at == 0 {
    song.choir.holder == :winded(singer)
  } else {
    song.chain[at - 1] == singer
  }

  if is_winded { return :just_sang }
  if song.giver(at) is some(giver) and not can_pass(song, giver, singer) {
    return :cannot_hear(giver)
  }

  if song.taker(at) is some(taker) and not can_pass(song, singer, taker) {
    return :cannot_reach(taker)
  }

  // They can't be saving their breath for the next note, since hocket.stet would rather they sang
  // this one.
  panic("a chain with the fewest gaps has none that someone is free to fill")
}

fn can_pass(song: Song, giver: Singer, taker: Singer) -> Bool {
  giver == taker or song.choir.in_earshot.has((giver, taker))
}
