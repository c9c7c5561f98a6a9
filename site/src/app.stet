import widgets/shortcuts
import widgets/toasts
import widgets/tooltips

import ./commands { HistoryButtons, commands, run }
import ./game
import ./hints { HintButton }
import ./journey { Applause, Onward, VerseList }
import ./map { VillageMap }
import ./score { Missing, Score }
import ./speaker { Speaker, WebSpeaker }
import ./toolbox { Roster, Tools }

with Speaker = WebSpeaker {}

view Page() {
  var keys = shortcuts.Listener()

  <div class="page dark" on.keydown={if @keys.press(event, commands) is some(wanted) { run(wanted) }}>
    <header class="masthead">
      <h1>"One Syllable Per Doorstep"</h1>
      <VerseList/>
      <div class="actions"><HintButton/><HistoryButtons/></div>
    </header>
    <main>
      <div class="stage"><VillageMap/></div>
      <aside>
        <hgroup>
          <h2>{game.verse.title}</h2>
          <small>"to the air of {game.verse.air}"</small>
          <p>{game.verse.advice}</p>
        </hgroup>
        <Tools/>
        <Roster/>
        if game.song.is_whole() { <Onward/> } else { <Missing/> }
      </aside>
      <Score/>
    </main>
    if game.is_applauding { <Applause/> }
    <toasts.ToastList/>
    <tooltips.Tooltips/>
  </div>
}
