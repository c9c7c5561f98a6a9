// The panel beside the map.
import widgets/tabs

import ./composer { Composer }
import ./game
import ./journey { Onward }
import ./score { Missing }
import ./toolbox { Roster, Tools }

table Desk | label: Str {
  build    | "Build"
  compose  | "Compose"
}

pub view SidePanel() {
  var desk = Desk.build

  <aside>
    <hgroup>
      <h2>{game.verse.title}</h2>
      <small>"to {game.verse.air}"</small>
      <p>{game.verse.advice}</p>
    </hgroup>
    if game.is_on_green {
      <tabs.Tabs
        id="desk"
        aria-label="On the green"
        items={Desk.all}
        selected={@desk}
        on.select={@desk = value}
      >
        view label(desk) { {desk.label} }
      </tabs.Tabs>
      <tabs.Panel id="desk" class="desk">
        if @desk == :build { <Tools/><Roster/> } else { <Composer/> }
        <Missing/>
      </tabs.Panel>
    } else {
      <div class="desk">
        <Tools/>
        <Roster/>
        if game.song.is_whole() { <Onward/> } else { <Missing/> }
      </div>
    }
  </aside>
}
