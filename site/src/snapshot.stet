// All that the player has made of a verse, which is what a step of its history holds. A link
// holds one of the green.
import ./composition { Composition }
import ./grid { Cell, Plot, Plots }
import ./singers { Singer }
import ./village { Village }

// Only on the green does the player compose or plant roses, so elsewhere those stay empty. Roses go
// by singer, so they move with a cottage.
pub data Snapshot {
  village: Village,
  composition: Composition = Composition { melody: "", words: "" },
  roses: List<Singer> = [],
}

// A melody can be written in more than one way, so `==` would see changes that a player doesn't.
pub fn Snapshot.is_like(self, other: Snapshot) -> Bool {
  @village == other.village
    and @roses == other.roses
    and @composition.tune() == other.composition.tune()
    and @composition.words == other.composition.words
    and @composition.title == other.composition.title
}

// Those of `singers` who have a cottage, once each and always in the same order.
pub fn housed(plots: Plots, singers: [Singer]) -> List<Singer> {
  claim every singer: Singer {
    result.has(singer) == (singers.has(singer) and plots.has(:cottage(singer)))
  }

  Singer.all.filter(singer => singers.has(singer) and plots.has(:cottage(singer)))
}

// Builds as a Village does. Whoever loses their cottage loses its roses.
pub fn Snapshot.build(edit self, cell: Cell, plot: Plot) {
  claim if fails { identical(self, old self) }
  claim every singer: Singer {
    if succeeds {
      @roses.has(singer) == ((old @roses).has(singer) and @village.plots.has(:cottage(singer)))
    }
  }

  @village.build(cell, plot)
  @roses = housed(@village.plots, @roses)
}

pub fn Snapshot.toggle_roses(edit self, singer: Singer) {
  if @roses.has(singer) {
    @roses.retain(other => other != singer)
  } else {
    @roses = housed(@village.plots, @roses + [singer])
  }
}
