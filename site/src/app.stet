import widgets/toasts
import widgets/tooltips

import ./game
import ./journey { Applause, Onward, VerseList }
import ./map { VillageMap }
import ./score { Missing, Score }
import ./speaker { Speaker, WebSpeaker }
import ./toolbox { Roster, Tools }

with Speaker = WebSpeaker {}

view Page() {
  <div class="page dark">
    <header class="masthead">
      <h1>"One Syllable Per Doorstep"</h1>
      <VerseList/>
    </header>
    <main>
      <div class="stage"><VillageMap/></div>
      <aside>
        <hgroup>
          <h2>{game.verse.title}</h2>
          <small>"to the air of {game.verse.air}"</small>
          <p>{game.verse.advice}</p>
        </hgroup>
        <Tools/>
        <Roster/>
        if game.song.is_whole() { <Onward/> } else { <Missing/> }
      </aside>
      <Score/>
    </main>
    if game.is_applauding { <Applause/> }
    <toasts.ToastList/>
    <tooltips.Tooltips/>
  </div>
}
