import widgets/toasts

import ./game
import ./map { VillageMap }
import ./score { Missing, Score }
import ./speaker { Speaker, WebSpeaker }
import ./toolbox { Roster, Tools }

with Speaker = WebSpeaker {}

view Page() {
  <div class="page dark">
    <header class="masthead"><h1>"One Syllable Per Doorstep"</h1></header>
    <main>
      <div class="stage"><VillageMap/></div>
      <aside>
        <hgroup>
          <h2>{game.verse.title}</h2>
          <p>{game.verse.advice}</p>
        </hgroup>
        <Tools/>
        <Roster/>
        <Missing/>
      </aside>
      <Score/>
    </main>
    <toasts.ToastList/>
  </div>
}
