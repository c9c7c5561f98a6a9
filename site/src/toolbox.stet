// The tools to build with, and the singers to house.
import icons { Icon }

import ./game
import ./grid { home_of }
import ./hand
import ./map { cell_at_pointer }
import ./portraits { Portrait }
import ./singers { Singer }
import ./wording { notes_text }

pub view Tools() {
  <div class="tools" role="group" aria-label="Tools">
    <Tool tool={:build(:lane)} label="Lane" left={game.village.lanes_left()}>
      <Icon name={icons.route}/>
    </Tool>
    if game.village.site.arches > 0 {
      <Tool tool={:build(:arch)} label="Arch" left={game.village.arches_left()}>
        <Icon name={icons.rainbow}/>
      </Tool>
    }
    <Tool tool={:build(:empty)} label="Clear"><Icon name={icons.shovel}/></Tool>
  </div>
}

pub view SettingTools() {
  <div class="tools" role="group" aria-label="Tools">
    <Tool tool={:shape(:tree)} label="Tree"><Icon name={icons.tree_pine}/></Tool>
    <Tool tool={:shape(:water)} label="Water"><Icon name={icons.droplets}/></Tool>
    <Tool tool={:roses} label="Roses"><Icon name={icons.flower}/></Tool>
  </div>
}

view Tool(tool: hand.Tool, label: Str, left: Int? = none, children: view()) {
  <button
    class="plain tool"
    aria-label={label}
    aria-pressed={hand.tool == tool}
    on.click={hand.choose(tool)}
  >
    children()
    {label}
    if left is some(count) { <small class.spent={count == 0}>"{count} left"</small> }
  </button>
}

pub view Roster() {
  <ul class="roster" class.crowded={game.village.site.singers().size > 6} aria-label="Singers">
    for singer in game.village.site.singers() { <li><SingerCard singer={singer}/></li> }
  </ul>
}

// How far a press on a singer's card has got.
type Press = released | down | dragged_to_map

// A card is clicked to take its singer in hand, or dragged straight to the map.
view SingerCard(singer: Singer) {
  var press = Press.released
  var was_dragged = false
  live is_resident = game.village.site.is_resident(singer)
  live is_waiting = home_of(game.village.plots, singer) is none
  live is_held = hand.tool == :build(:cottage(singer))
  live standing = if @is_resident {
    "lives here"
  } else if @is_waiting {
    "waiting"
  } else {
    "moved in"
  }

  fn follow(event: PointerEvent) {
    if @press == :released or @is_resident { return }
    cell = cell_at_pointer(event)
    if @press == :down and cell is not none {
      @press = :dragged_to_map
      hand.pick_up(singer)
    }

    if @press == :dragged_to_map { hand.move_to(cell) }
  }

  fn let_go() {
    if replace(edit @press, :released) != :dragged_to_map { return }
    @was_dragged = true
    if @is_held and hand.cursor is some(cell) { hand.use_on(cell) }
  }

  // A drag ends with a click, which mustn't pick the singer up again.
  fn click(event: PointerEvent) {
    if @was_dragged and event.click_count > 0 { return }
    if @is_held { hand.put_down() } else { hand.pick_up(singer) }

    // Someone who chose the singer with a key will choose the square with keys too.
    if @is_held and event.click_count == 0 { Window.focus("map") }
  }

  <button
    class="plain singer"
    class.waiting={@is_waiting}
    aria-label={singer.title}
    aria-description="Knows {notes_text(singer)}, and {@standing}"
    aria-pressed={@is_held}
    on.pointerdown={
      @was_dragged = false
      if event.button == 0 { @press = :down }
    }
    on.pointermove={follow(event)}
    on.pointerup={let_go()}
    on.pointercancel={@press = :released}
    on.click={click(event)}
  >
    <Portrait singer={singer}/>
    <span class="about">
      <span><b>{singer.title}</b>" "<small>{@standing}</small></span>
      <span class="notes">
        for note in singer.notes() { <span class="pip note-{note.name}">{note.label}</span> }
      </span>
    </span>
  </button>
}
