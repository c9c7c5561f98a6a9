// Finds the choir of a village: who has a cottage, who hears whom, and who has the tune.
import ./chain { Choir, holder_at, is_same_village }
import ./earshot { joins, route_between }
import ./grid { Cell, Plots, home_of }
import ./singers { Singer }

pub spec fn is_choir_of(plots: Plots, choir: Choir) -> Bool {
  every a: Singer {
    choir.members.has(a) == plots.has(:cottage(a))
      and every b: Singer { choir.in_earshot.has((a, b)) == is_in_earshot(plots, a, b) }
  }
}

pub spec fn is_in_earshot(plots: Plots, giver: Singer, taker: Singer) -> Bool {
  from = home_of(plots, giver) else return false
  to = home_of(plots, taker) else return false
  giver != taker and any route: List<Cell> { joins(plots, from, to, route) }
}

pub fn choir_of(plots: Plots) -> Choir {
  claim is_choir_of(plots, result) and result.holder == :nobody

  var in_earshot = List<(Singer, Singer)>()
  for at, giver in Singer.all {
    invariant every a: Singer {
      every b: Singer {
        in_earshot.has((a, b)) == (Int(a) < at and is_in_earshot(plots, a, b))
      }
    }

    in_earshot.append(pairs_from(plots, giver))
  }

  Choir { members: Singer.all.filter(singer => plots.has(:cottage(singer))), in_earshot }
}

fn pairs_from(plots: Plots, giver: Singer) -> List<(Singer, Singer)> {
  claim every a: Singer {
    every b: Singer {
      result.has((a, b)) == (a == giver and is_in_earshot(plots, a, b))
    }
  }

  Singer.all.filter(taker => handoff(plots, giver, taker) is not none).map(taker => (giver, taker))
}

// The squares that the tune crosses between two singers, with a cottage at each end.
pub fn handoff(plots: Plots, giver: Singer, taker: Singer) -> List<Cell>? {
  claim (result is not none) == is_in_earshot(plots, giver, taker)

  if giver == taker { return none }
  from = try home_of(plots, giver)
  to = try home_of(plots, taker)
  route = try route_between(plots, from, to)
  route + [to]
}

// The choir as a chain leaves it. Its members go from the most rested to the least, since of those
// who haven't yet sung in the next chain, the earliest is chosen.
pub fn choir_after(choir: Choir, chain: [Singer?]) -> Choir {
  claim is_same_village(choir, result) and result.holder == holder_at(choir, chain, chain.size)

  var holder = choir.holder
  for voice in chain { holder = holder.after(voice) }

  members = choir.members.sorted_by(singer => chain.find_last_where(it => it == singer) else -1)
  Choir { ..choir, members, holder }
}
