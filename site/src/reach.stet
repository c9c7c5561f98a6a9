// Shows how far one singer's voice carries, and where a cottage could go.
import ./buildings { lane_path }
import ./choir { handoff }
import ./earshot { spread }
import ./game
import ./grid { Cell, Plots, cell_count, cell_name, home_of }
import ./hand
import ./shapes { center }
import ./singers { Singer }
import ./wording { listed }

// A cottage to ask about, in the village as it is or as it's about to be.
data Subject { plots: Plots, home: Cell, singer: Singer }

live subject = find_subject()

fn find_subject() -> Subject? {
  home = try hand.cursor
  var village = copy game.village
  if hand.held is :build(:cottage(held)) {
    village.build(home, :cottage(held)) catch _ { return none }
  }

  :cottage(singer) = village.plots[home] else return none
  Subject { plots: village.plots, home, singer }
}

fn Subject.listeners(self) -> List<Singer> {
  Singer.all.filter(other => handoff(@plots, @singer, other) is not none)
}

// Says who hears the singer that the cursor is on, or has in hand.
pub fn reach_text() -> Text? {
  found = try @subject
  names = found.listeners().map(listener => "{listener.title}")
  who = if names.is_empty() { "nobody" } else { listed(names) }
  verb = if found.plots == game.village.plots { "is" } else { "would be" }
  "{found.singer.title} {verb} heard by {who}."
}

pub view Reach() {
  found = @subject else return

  for at, voice in spread(found.plots, found.home) key at {
    if voice.cell == found.home { continue }
    <path
      class="carry faded-{voice.faded}"
      data-square={cell_name(voice.cell)}
      d={lane_path(found.plots, voice.cell)}
    />
  }
  for listener in found.listeners() {
    home = home_of(found.plots, listener) else continue
    <circle
      class="listener"
      data-square={cell_name(home)}
      cx={center(home).x}
      cy={center(home).y}
      r="54"
    />
  }
}

// Shades the squares that are too close to another cottage for the one in hand.
pub view Gardens() {
  :build(:cottage(singer)) = hand.held else return

  for cell in 0..cell_count {
    if game.village.refusal(cell, :cottage(singer)) != :no_garden { continue }
    <rect
      class="garden"
      data-square={cell_name(cell)}
      x={center(cell).x - 38.0}
      y={center(cell).y - 38.0}
      width="76"
      height="76"
      rx="14"
    />
  }
}
