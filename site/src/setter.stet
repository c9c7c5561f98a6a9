// Where the player makes the green into a verse for a friend.
import icons { Icon }

import ./composition { longest_title }
import ./game
import ./puzzle { lack_of, untitled }
import ./sharing { send_verse }
import ./toolbox { SettingTools }
import ./wording { lack_text }

pub view Setter() {
  live lack = lack_of(game.song)

  <SettingTools/>
  <div class="setter">
    <label>
      "Title"
      <input
        maxlength={longest_title}
        placeholder={untitled}
        autocomplete="off"
        value={game.progress.composition.title}
        on.input={game.revise(:retitle(value))}
        on.blur={game.end_typing()}
        on.focus={game.end_typing()}
      />
    </label>
    <button disabled={@lack is not none} aria-describedby="sending" on.click={send_verse()}>
      <Icon name={icons.send}/>"Send as a verse"
    </button>
    <p id="sending" class.lacking={@lack is not none} role="status">
      if @lack is some(lack) {
        {lack_text(lack)}
      } else {
        "Your friend will find only the land, and the cottages with roses."
      }
    </p>
  </div>
}
