// The keyboard's shortcuts, and the buttons for taking things back.
import icons { Icon }
import widgets/shortcuts { Command }

import ./game
import ./hand
import ./performance
import ./side { choose_from_set }

pub type Action =
  | sing
  | repeat
  | bells
  | lane
  | arch
  | clear
  | tree
  | water
  | roses
  | put_down
  | undo
  | redo

pub const commands: List<Command<Action>> = [
  Command { id: Action.sing, label: "Sing, or stop", keys: "s" },
  Command { id: Action.repeat, label: "Repeat, on or off", keys: "p" },
  Command { id: Action.bells, label: "Hear the tune", keys: "t" },
  Command { id: Action.lane, label: "Lane", keys: "l" },
  Command { id: Action.arch, label: "Arch", keys: "a" },
  Command { id: Action.clear, label: "Clear", keys: "c" },
  Command { id: Action.tree, label: "Tree, on the green", keys: "e" },
  Command { id: Action.water, label: "Water, on the green", keys: "w" },
  Command { id: Action.roses, label: "Roses, on the green", keys: "r" },
  Command { id: Action.put_down, label: "Put down what’s in hand", keys: "escape" },
  Command { id: Action.undo, label: "Undo", keys: "mod+z" },
  Command { id: Action.redo, label: "Redo", keys: "mod+shift+z" },
  Command { id: Action.redo, label: "Redo", keys: "mod+y" },
]

pub fn run(wanted: Action) {
  // A drag doesn't carry on with another tool, or in a village that has changed under it.
  hand.end_gesture()
  match wanted {
    :sing => performance.toggle(:village)
    :repeat => performance.set_repeat(not performance.is_repeating)
    :bells => performance.toggle(:bells)
    :lane | :put_down => hand.put_down()
    :arch => if game.village.site.arches > 0 { hand.choose(:build(:arch)) }
    :clear => hand.choose(:build(:empty))
    :tree => choose_from_set(:shape(:tree))
    :water => choose_from_set(:shape(:water))
    :roses => choose_from_set(:roses)
    // These end a song even if all that they bring back is words that have no note.
    :undo => if game.can_undo {
      performance.stop()
      game.step_back()
    }
    :redo => if game.can_redo {
      performance.stop()
      game.step_forward()
    }
  }
}

pub view HistoryButtons() {
  <button
    class="ghost icon"
    aria-label="Undo"
    data-tip="Undo"
    disabled={not game.can_undo}
    on.click={run(:undo)}
  >
    <Icon name={icons.undo_2}/>
  </button>
  <button
    class="ghost icon"
    aria-label="Redo"
    data-tip="Redo"
    disabled={not game.can_redo}
    on.click={run(:redo)}
  >
    <Icon name={icons.redo_2}/>
  </button>
  <button
    class="ghost icon"
    aria-label="Start over"
    data-tip="Start over"
    disabled={game.village == game.verse.start}
    on.click={game.start_over()}
  >
    <Icon name={icons.trash_2}/>
  </button>
}
