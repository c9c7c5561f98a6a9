// How to play.
import icons { Icon }
import widgets/dialog
import widgets/shortcuts

import ./commands { commands }

pub view HelpButton() {
  var is_open = false

  <button
    class="ghost icon"
    aria-label="How to play"
    data-tip="How to play"
    on.click={@is_open = true}
  >
    <Icon name={icons.circle_question_mark}/>
  </button>
  if @is_open { <Help on.close={@is_open = false}/> }
}

view Help(on.close) {
  <dialog.Dialog class="help" aria-label="How to play" on.close={on.close()}>
    <h2 tabindex="-1" autofocus>"How the village sings"</h2>
    <p>
      "This village sings by " <i>"hocket"</i>
      ": one tune, shared out a note at a time. You decide who lives where, and the village finds the chain of singers that leaves the fewest gaps."
    </p>
    <ul>
      <li>
        <b>"Each singer knows two or three notes. "</b>"A note that nobody can take is a gap."
      </li>
      <li><b>"Nobody sings twice running. "</b>"They need one note’s time to breathe."</li>
      <li>
        <b>"A voice follows the lanes for three squares. "</b>
        "An arch gives it three more. Through a gap, the tune waits with whoever sang last."
      </li>
      <li><b>"Cottages can’t touch, "</b>"and those with roses on them won’t move."</li>
    </ul>
    <p>
      "Point at a cottage to see who hears it, and click a gap in the song to learn who is missing. On the map, the arrow keys move, Enter builds and Delete clears."
    </p>
    <h3>"Going round again"</h3>
    <p>
      "While " <b>"Repeat"</b>
      " is on, the village goes from its last note straight to its first, until you stop it or it earns applause. Switch it off, and the song finishes the time through that it’s on. The key P switches it too."
    </p>
    <p>
      "The rules hold all the way round. If the first singer has only just sung, or can’t hear the last, the village shares the tune out afresh, and that may leave a gap. Only the first time through counts toward finishing a verse."
    </p>
    <h3>"Setting a verse for a friend"</h3>
    <p>
      "On the green, build and compose until two notes or more are sung with no gaps. Under "
      <b>"Set"</b>
      ", shape the land with Tree and Water, put Roses on the cottages that your friend will find standing, and give it a title. "
      <b>"Send as a verse"</b>
      " copies a link. Your friend gets your singers, your arches and four more squares of lane than you laid, and your village sets the star and gives the hints."
    </p>
    <p>
      "The verses that you’re sent are kept under " <b>"Friends' verses"</b> ", which holds 20."
    </p>
    <details><summary>"More keys"</summary><shortcuts.Sheet commands={commands}/></details>
    <footer><button class="primary" on.click={on.close()}>"Back to the village"</button></footer>
  </dialog.Dialog>
}
