// Chooses who sings each note of a tune, so as to leave the fewest gaps.
//
// It works backward through the tune, noting how many gaps are still to come from each place that
// the tune might be. Then it goes forward, and only takes steps that add nothing to that cost.
//
// To look ahead, it works backward twice. The first pass finds how many gaps the next time through
// must have, for each person who might be left with the tune. The second starts from those counts,
// and uses them to break ties.
import ./chain {
  Choir, Holder, gaps, has_fewest_gaps, has_rested_longer, holder_at, keeps_rules, keeps_rules_at,
  last_singer, left_by, lets_next_have, looks_ahead, spares_as_much, takes_turns,
  takes_turns_looking_ahead,
}
import ./singers { Singer }
import ./tune { Note }

// A count of gaps. Costs compare by this time through, so the next only breaks a tie.
data Cost { this_time: Int = 0, next_time: Int = 0 }

Cost is Ordered

// For each holder, the least that the rest of the tune can cost.
type Outlook {
  nobody: Cost = Cost {},
  winded: [Cost; 12] = [Cost {}; 12],
  rested: [Cost; 12] = [Cost {}; 12],
}

pub fn best_chain(choir: Choir, notes: [Note]) -> List<Singer?> {
  claim never panics
  claim keeps_rules(choir, notes, result)
  claim every other: List<Singer?> {
    if keeps_rules(choir, notes, other) { gaps(result) <= gaps(other) }
  }

  claim takes_turns(choir, notes, result, gaps(result))

  cheapest_chain(choir, notes, outlooks_of(choir, notes, Outlook {}))
}

// The same for a tune that will go round again, where it matters who is left holding it.
pub fn best_chain_looking_ahead(choir: Choir, notes: [Note]) -> List<Singer?> {
  claim never panics
  claim keeps_rules(choir, notes, result) and has_fewest_gaps(choir, notes, result)
  claim looks_ahead(choir, notes, result)
  claim takes_turns_looking_ahead(choir, notes, result)

  next_time = outlooks_of(choir, notes, Outlook {})
  proof outlook_foresees_next(choir, notes, next_time)
  outlooks = outlooks_of(choir, notes, next_time[0].as_next_time())
  chain = cheapest_chain(choir, notes, outlooks)

  // A chain that's as good, and spares the next time as much, costs no more.
  prove every other: List<Singer?> {
    if keeps_rules(choir, notes, other)
        and gaps(other) <= gaps(chain)
        and spares_as_much(choir, notes, other, chain) {
      prospect(choir, outlooks, other, notes.size) <= least_total(choir, outlooks)
    }
  } by {
    prove lets_next_have(choir, notes, chain, least_total(choir, outlooks).next_time)
  }

  chain
}

// Goes forward through the tune, and gives each note to someone who keeps the cost at its least.
fn cheapest_chain(choir: Choir, notes: [Note], outlooks: [Outlook]) -> List<Singer?> {
  spec least = least_total(choir, outlooks)

  proved require are_outlooks(choir, notes, outlooks, 0)
  proved require every outlook in outlooks { is_at_most(outlook, notes.size) }

  claim never panics
  claim keeps_rules(choir, notes, result) and prospect(choir, outlooks, result, notes.size) == least
  claim every other: List<Singer?> {
    if keeps_rules(choir, notes, other) { least <= prospect(choir, outlooks, other, notes.size) }
  }

  claim every at in 0..result.size {
    is_fair_step(choir, notes, outlooks, result[..at], result[at])
  }

  var chain = List<Singer?>(), holder = choir.holder
  for at, note in notes {
    invariant keeps_rules(choir, notes[..at], chain) and holder == holder_at(choir, chain, at)
    invariant outlooks[at].cost_from(holder).total().plus_gaps(gaps(chain)) == least

    // No step so far has passed over anyone more rested.
    invariant every i in 0..at { is_fair_step(choir, notes, outlooks, chain[..i], chain[i]) }

    voice = choose_voice(choir, note, holder, outlooks[at + 1], chain)
    proof extend_chain(choir, notes[..at + 1], chain, voice)
    proof turn_is_fair(choir, notes, outlooks, chain, voice)
    chain.push(voice)
    holder = holder.after(voice)
  }

  // The chain costs just what the first outlook promised, and no other can cost less.
  prove every other: List<Singer?> {
    if keeps_rules(choir, notes, other) { least <= prospect(choir, outlooks, other, notes.size) }
  } by {
    no_chain_does_better(choir, notes, outlooks, other, 0, notes.size)
  }

  chain
}

pub fn can_be_sung(choir: Choir, notes: [Note], chain: [Singer?]) -> Bool {
  require chain.size == notes.size
  claim result == keeps_rules(choir, notes, chain)

  var holder = choir.holder
  for at, voice in chain {
    invariant holder == holder_at(choir, chain, at)
    invariant every i in 0..at { keeps_rules_at(choir, notes, chain, i) }

    if voice is some(singer) {
      if not choir.members.has(singer) or not may_sing(choir, notes[at], holder, singer) {
        return false
      }
    }

    holder = holder.after(voice)
  }

  true
}

// Gives the outlook before each note, and then the one at the tune's end.
fn outlooks_of(choir: Choir, notes: [Note], ending: Outlook) -> List<Outlook> {
  proved require is_at_most(ending, 0)
  claim never panics
  claim are_outlooks(choir, notes, result, 0) and result[notes.size] == ending
  claim every outlook in result { is_at_most(outlook, notes.size) }

  var outlooks = List.filled(notes.size + 1, ending)
  for at in reverse 0..notes.size {
    invariant every outlook in outlooks { is_at_most(outlook, notes.size - at) }

    outlooks[at] = outlook_before(choir, notes[at], outlooks[at + 1])
  }

  outlooks
}

fn outlook_before(choir: Choir, note: Note, later: Outlook) -> Outlook {
  claim every holder: Holder {
    is_least(choir, note, holder, later, result.cost_from(holder).total())
  }

  var outlook = Outlook { nobody: least_cost(choir, note, :nobody, later) }
  for singer in Singer.all {
    outlook.winded[Int(singer)] = least_cost(choir, note, :winded(singer), later)
    outlook.rested[Int(singer)] = least_cost(choir, note, :rested(singer), later)
  }

  outlook
}

fn least_cost(choir: Choir, note: Note, holder: Holder, later: Outlook) -> Cost {
  claim is_least(choir, note, holder, later, result.total())

  after_gap = later.cost_from(holder.after(none))
  var least = Cost { ..after_gap, this_time: after_gap.this_time + 1 }
  for singer in choir.members {
    if may_sing(choir, note, holder, singer) {
      least = min(least, later.cost_from(:winded(singer)))
    }
  }

  least
}

// Of those who can sing this note at no cost, it goes to whoever has rested longest.
fn choose_voice(
  choir: Choir,
  note: Note,
  holder: Holder,
  later: Outlook,
  so_far: [Singer?],
) -> Singer? {
  claim is_allowed(choir, note, holder, result)
  claim is_least(choir, note, holder, later, cost_after(holder, result, later))
  claim is_most_rested(choir, note, holder, later, so_far, result)

  least = least_cost(choir, note, holder, later)
  choir.members
    .filter(singer => may_sing(choir, note, holder, singer))
    .filter(singer => later.cost_from(:winded(singer)) == least)
    .min_by(singer => so_far.find_last_where(voice => voice == singer) else -1)
}

fn may_sing(choir: Choir, note: Note, holder: Holder, singer: Singer) -> Bool {
  singer.knows(note) and match holder {
    :nobody => true
    :winded(giver) => giver != singer and choir.in_earshot.has((giver, singer))
    :rested(giver) => giver == singer or choir.in_earshot.has((giver, singer))
  }
}

fn Outlook.cost_from(self, holder: Holder) -> Cost {
  match holder {
    :nobody => @nobody
    :winded(singer) => @winded[Int(singer)]
    :rested(singer) => @rested[Int(singer)]
  }
}

// The outlook at the end of one time through, if this is the one at the start of the next.
fn Outlook.as_next_time(self) -> Outlook {
  claim every holder: Holder {
    result.cost_from(holder) == Cost { next_time: @cost_from(holder).this_time }
  }

  var ending = Outlook { nobody: Cost { next_time: @nobody.this_time } }
  for singer in Singer.all {
    ending.winded[Int(singer)] = Cost { next_time: @winded[Int(singer)].this_time }
    ending.rested[Int(singer)] = Cost { next_time: @rested[Int(singer)].this_time }
  }

  ending
}

// The rest of this file is the proof.

// A Cost whose counts have no limit, so that the proof can add to it freely.
spec data Total { this_time: Int, next_time: Int }

Total is Ordered

spec fn Cost.total(self) -> Total { Total { this_time: @this_time, next_time: @next_time } }

spec fn Total.plus_gaps(self, count: Int) -> Total {
  Total { ..self, this_time: @this_time + count }
}

// What the first outlook promises for the whole tune.
spec fn least_total(choir: Choir, outlooks: [Outlook]) -> Total {
  require outlooks.size > 0

  outlooks[0].cost_from(choir.holder).total()
}

spec fn is_allowed(choir: Choir, note: Note, holder: Holder, voice: Singer?) -> Bool {
  singer = voice else return true
  choir.members.has(singer) and may_sing(choir, note, holder, singer)
}

// No count is larger than this, so none overflows.
spec fn is_at_most(outlook: Outlook, most: Int) -> Bool {
  every holder: Holder { outlook.cost_from(holder).this_time <= most }
}

// The least cost from this note on, if it's given to `voice`.
spec fn cost_after(holder: Holder, voice: Singer?, later: Outlook) -> Total {
  later.cost_from(holder.after(voice)).total().plus_gaps(if voice is none { 1 } else { 0 })
}

// Some choice for this note leads to `cost`, and none leads to less.
spec fn is_least(choir: Choir, note: Note, holder: Holder, later: Outlook, cost: Total) -> Bool {
  is_reached = cost == cost_after(holder, none, later) or any singer in choir.members {
    may_sing(choir, note, holder, singer) and cost == cost_after(holder, singer, later)
  }

  is_reached and every voice: Singer? {
    if is_allowed(choir, note, holder, voice) { cost <= cost_after(holder, voice, later) }
  }
}

// Nobody who could take this note at no cost is passed over for a gap, or for someone less rested.
spec fn is_most_rested(
  choir: Choir,
  note: Note,
  holder: Holder,
  later: Outlook,
  so_far: [Singer?],
  voice: Singer?,
) -> Bool {
  every rival: Singer {
    if is_allowed(choir, note, holder, rival)
        and cost_after(holder, rival, later) <= cost_after(holder, voice, later) {
      voice is some(singer) and not has_rested_longer(so_far, rival, singer)
    }
  }
}

// The outlooks are right from `start` to the end of the tune.
spec fn are_outlooks(choir: Choir, notes: [Note], outlooks: [Outlook], start: Int) -> Bool {
  require start >= 0

  outlooks.size == notes.size + 1 and every at in start..notes.size {
    every holder: Holder {
      is_least(choir, notes[at], holder, outlooks[at + 1], outlooks[at].cost_from(holder).total())
    }
  }
}

proof fn extend_chain(choir: Choir, notes: [Note], chain: [Singer?], voice: Singer?) {
  require notes.size == chain.size + 1 and keeps_rules(choir, notes[..chain.size], chain)
  require is_allowed(choir, notes[chain.size], holder_at(choir, chain, chain.size), voice)
  claim keeps_rules(choir, notes, chain + [voice])
  claim holder_at(choir, chain + [voice], notes.size)
    == holder_at(choir, chain, chain.size).after(voice)

  prove every at in 0..=chain.size {
    last_singer(choir, chain + [voice], at) == last_singer(choir, chain, at)
  }
}

// As a chain goes on from `from` to `at`, its gaps so far and its outlook never add up to less.
proof fn no_chain_does_better(
  choir: Choir,
  notes: [Note],
  outlooks: [Outlook],
  chain: [Singer?],
  from: Int,
  at: Int,
) {
  require are_outlooks(choir, notes, outlooks, 0) and keeps_rules(choir, notes, chain)
  require 0 <= from <= at <= notes.size
  claim prospect(choir, outlooks, chain, from) <= prospect(choir, outlooks, chain, at)

  if at > from {
    no_chain_does_better(choir, notes, outlooks, chain, from, at - 1)
  }
}

// The least that a chain can cost, if it begins as this one does before `at`.
spec fn prospect(choir: Choir, outlooks: [Outlook], chain: [Singer?], at: Int) -> Total {
  require 0 <= at <= chain.size and at < outlooks.size

  outlooks[at].cost_from(holder_at(choir, chain, at)).total().plus_gaps(gaps(chain[..at]))
}

// This is `is_fair_turn`, among the chains that cost the least.
spec fn is_fair_step(
  choir: Choir,
  notes: [Note],
  outlooks: [Outlook],
  so_far: [Singer?],
  voice: Singer?,
) -> Bool {
  require outlooks.size == notes.size + 1

  every other: List<Singer?> {
    is_as_good = keeps_rules(choir, notes, other)
      and prospect(choir, outlooks, other, notes.size) <= least_total(choir, outlooks)
    if is_as_good and so_far.is_prefix_of(other) and other.get(so_far.size) is some(some(rival)) {
      voice is some(singer) and not has_rested_longer(so_far, rival, singer)
    }
  }
}

// A rival in a chain that's as good was one of those whom `choose_voice` had to choose from.
proof fn turn_is_fair(
  choir: Choir,
  notes: [Note],
  outlooks: [Outlook],
  so_far: [Singer?],
  voice: Singer?,
) {
  spec at = so_far.size
  spec holder = holder_at(choir, so_far, at)
  spec least = least_total(choir, outlooks)

  require are_outlooks(choir, notes, outlooks, 0) and at < notes.size
  require is_most_rested(choir, notes[at], holder, outlooks[at + 1], so_far, voice)
  require cost_after(holder, voice, outlooks[at + 1]).plus_gaps(gaps(so_far)) == least

  claim is_fair_step(choir, notes, outlooks, so_far, voice)

  prove every other: List<Singer?> {
    if keeps_rules(choir, notes, other)
        and so_far.is_prefix_of(other)
        and other[at] is some(rival) {
      is_allowed(choir, notes[at], holder, rival)
        and cost_after(holder, rival, outlooks[at + 1]).plus_gaps(gaps(so_far))
          <= prospect(choir, outlooks, other, notes.size)
    }
  } by {
    no_chain_does_better(choir, notes, outlooks, other, at + 1, notes.size)
  }
}

// The outlooks don't depend on who has the tune, so the first gives the fewest gaps after any
// chain.
proof fn outlook_foresees_next(choir: Choir, notes: [Note], outlooks: [Outlook]) {
  require are_outlooks(choir, notes, outlooks, 0) and outlooks[notes.size] == Outlook {}
  require every outlook in outlooks { is_at_most(outlook, notes.size) }

  claim every chain: List<Singer?> {
    every most: Int {
      lets_next_have(choir, notes, chain, most)
        == (outlooks[0].cost_from(holder_at(choir, chain, chain.size)).this_time <= most)
    }
  }

  prove every chain: List<Singer?> {
    every most: Int {
      lets_next_have(choir, notes, chain, most)
        == (outlooks[0].cost_from(holder_at(choir, chain, chain.size)).this_time <= most)
    }
  } by {
    next = cheapest_chain(left_by(choir, chain), notes, outlooks)
    prove gaps(next) == outlooks[0].cost_from(holder_at(choir, chain, chain.size)).this_time
  }
}
