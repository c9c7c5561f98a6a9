// The panel beside the map.
import widgets/tabs

import ./composer { Composer }
import ./game
import ./hand
import ./journey { Onward }
import ./score { Missing }
import ./setter { Setter }
import ./toolbox { Roster, Tools }

table Desk | label: Str {
  build    | "Build"
  compose  | "Compose"
  set      | "Set"
}

var desk = Desk.build

// Set's tools are put down as it closes, so that a click under Build never changes the land.
fn open_desk(wanted: Desk) {
  @desk = wanted
  if wanted != :set and hand.tool is not :build(_) { hand.put_down() }
}

// For the keys that choose one of Set's tools, which only the green has.
pub fn choose_from_set(tool: hand.Tool) {
  if not game.is_on_green { return }
  open_desk(:set)
  hand.choose(tool)
}

pub view SidePanel() {
  <aside>
    <hgroup>
      <h2>{game.verse.title}</h2>
      <small>"to {game.verse.air}"</small>
      <p>{game.verse.advice}</p>
    </hgroup>
    if game.is_on_green {
      <tabs.Tabs
        id="desk"
        aria-label="On the green"
        items={Desk.all}
        selected={@desk}
        on.select={open_desk(value)}
      >
        view label(item) { {item.label} }
      </tabs.Tabs>
      <tabs.Panel id="desk" class="desk">
        match @desk {
          :build => { <Tools/><Roster/> }
          :compose => <Composer/>
          :set => <Setter/>
        }
        <Missing/>
      </tabs.Panel>
    } else {
      <div class="desk">
        <Tools/>
        <Roster/>
        if game.song.is_whole() { <Onward/> }
        <Missing/>
      </div>
    }
  </aside>
}
