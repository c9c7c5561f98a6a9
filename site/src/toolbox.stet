// The tools to build with, and the singers to house.
import icons { Icon }

import ./game
import ./grid { Plot, home_of }
import ./hand
import ./portraits { Portrait }
import ./singers { Singer }
import ./wording { notes_text }

pub view Tools() {
  <div class="tools" role="group" aria-label="Tools">
    <Tool plot={:lane} label="Lane" left={game.village.lanes_left()}>
      <Icon name={icons.route}/>
    </Tool>
    if game.village.site.arches > 0 {
      <Tool plot={:arch} label="Arch" left={game.village.arches_left()}>
        <Icon name={icons.rainbow}/>
      </Tool>
    }
    <Tool plot={:empty} label="Clear" left={none}><Icon name={icons.shovel}/></Tool>
  </div>
}

view Tool(plot: Plot, label: Str, left: Int?, children: view()) {
  <button
    class="plain tool"
    aria-label={label}
    aria-pressed={hand.tool == plot}
    on.click={hand.choose(plot)}
  >
    children()
    {label}
    if left is some(count) { <small class.spent={count == 0}>"{count} left"</small> }
  </button>
}

pub view Roster() {
  <ul class="roster" aria-label="Singers">
    for singer in game.village.site.singers() { <li><SingerCard singer={singer}/></li> }
  </ul>
}

view SingerCard(singer: Singer) {
  live is_resident = game.village.site.is_resident(singer)
  live is_waiting = home_of(game.village.plots, singer) is none
  live is_held = hand.tool == :cottage(singer)
  live standing = if @is_resident {
    "lives here"
  } else if @is_waiting {
    "waiting"
  } else {
    "moved in"
  }

  <button
    class="plain singer"
    class.waiting={@is_waiting}
    aria-label={singer.title}
    aria-description="Knows {notes_text(singer)}, and {@standing}"
    aria-pressed={@is_held}
    on.click={if @is_held { hand.put_down() } else { hand.pick_up(singer) }}
  >
    <Portrait singer={singer}/>
    <span class="about">
      <span><b>{singer.title}</b>" "<small>{@standing}</small></span>
      <span class="notes">
        for note in singer.notes() { <span class="pip note-{note.name}">{note.label}</span> }
      </span>
    </span>
  </button>
}
