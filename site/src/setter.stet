// Where the player makes the green into a verse for a friend.
import ./composition { longest_title }
import ./game
import ./toolbox { SettingTools }

pub view Setter() {
  <SettingTools/>
  <div class="setter">
    <label>
      "Title"
      <input
        maxlength={longest_title}
        autocomplete="off"
        value={game.progress.composition.title}
        on.input={game.revise(:retitle(value))}
        on.blur={game.end_typing()}
        on.focus={game.end_typing()}
      />
    </label>
  </div>
}
