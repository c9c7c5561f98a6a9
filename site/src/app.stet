import widgets/dialog
import widgets/shortcuts
import widgets/toasts
import widgets/tooltips

import ./commands { HistoryButtons, commands, run }
import ./friends { ShelfButton, ShelfDialog }
import ./game
import ./help { HelpButton }
import ./hints { HintButton }
import ./journey { Applause, VerseList }
import ./map { VillageMap }
import ./score { Score }
import ./sharing { LinkOpener, LinkToCopy, ShareButton }
import ./side { SidePanel }
import ./speaker { Speaker, WebSpeaker }

with Speaker = WebSpeaker {}

view Page() {
  var keys = shortcuts.Listener()

  <div
    class="page dark"
    style.min-height={if map.pinned is some(pin) { "{pin.page_height}px" } else { none }}
    on.keydown={if @keys.press(event, commands) is some(wanted) { run(wanted) }}
  >
    <header class="masthead">
      <h1>"One Syllable Per Doorstep"</h1>
      <VerseList/>
      <div class="actions">
        <ShelfButton/>
        if game.is_on_green { <ShareButton/> } else { <HintButton/> }
        <HistoryButtons/>
        <HelpButton/>
      </div>
    </header>
    <main>
      <div class="stage"><VillageMap/></div>
      <Score/>
      <SidePanel/>
    </main>
    if journey.is_at_shelf { <ShelfDialog/> }
    if game.is_applauding { <Applause/> }
    <LinkOpener/>
    <LinkToCopy/>
    <dialog.ConfirmDialog/>
    <toasts.ToastList/>
    <tooltips.Tooltips/>
  </div>
}
