// Chalks a verse's plan on the map, a piece at a time, for a player who is stuck.
import icons { Icon }

import ./game
import ./grid { Cell, all_cells, cell_name }
import ./shapes { center }
import ./verses { Verse }

var given = 0

live hints = hints_for(game.verse)

task forget_hints {
  restart on game.verse.id

  @given = 0
}

// Each cottage is a hint, then each arch, and last of all the lanes together.
fn hints_for(verse: Verse) -> List<List<Cell>> {
  to_build = all_cells.filter(cell => verse.plan[cell] != verse.start.plots[cell])
  cottages = to_build.filter(cell => verse.plan[cell] is :cottage(_))
  arches = to_build.filter(cell => verse.plan[cell] == :arch)
  var found: List<List<Cell>> = (cottages + arches).map(cell => [cell])
  found.push(to_build.filter(cell => verse.plan[cell] == :lane))
  found
}

fn is_built(cell: Cell) -> Bool { game.village.plots[cell] == game.verse.plan[cell] }

// How many hints it takes to chalk something new, or none if no later one would.
fn next_count() -> Int? {
  for at in @given..@hints.size {
    if not @hints[at].all(is_built) { return at + 1 }
  }

  none
}

pub view HintButton() {
  live next = next_count()

  <button class="ghost" disabled={@next is none and @given == 0} on.click={@given = @next else 0}>
    <Icon name={icons.lightbulb}/>
    if @next is none and @given > 0 { "Hide hints" } else { "Hint" }
  </button>
}

pub view Chalk() {
  for cell in @hints[..min(@given, @hints.size)].flat_map(hint => hint) {
    if is_built(cell) { continue }
    <g class="chalk" data-square={cell_name(cell)} transform="translate({center(cell).text()})">
      match game.verse.plan[cell] {
        :cottage(singer) => {
          <path d="M -32 28 v -36 l 32 -24 l 32 24 v 36 z"/>
          <text y="14">{singer.title}</text>
        }
        :arch => <path d="M -26 20 v -24 a 26 26 0 0 1 52 0 v 24 h -13 v -24 a 13 13 0 0 0 -26 0 v 24 z"/>
        else => <circle r="14"/>
      }
    </g>
  }
}
