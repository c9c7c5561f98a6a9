// The keys and the field with which the player writes a tune.
import icons { Icon }
import widgets/dialog

import ./composition { longest_words, most_notes }
import ./game
import ./speaker { Speaker }
import ./tune { Note }
import ./wording { unsung_text }

action erase() {
  skip if running

  is_sure =
    await dialog.confirm("Erase this tune and its words?", accept: "Erase", is_destructive: true)
  if is_sure { game.revise(:erase) }
}

pub view Composer() {
  live last = game.verse.tune.last()
  live length = @last?.length else 0
  live is_full = game.verse.tune.size >= most_notes
  live unsung = game.progress.composition.unsung_count()

  <div class="composer">
    <div class="keys" role="group" aria-label="Add a note">
      for note in Note.all {
        <button
          class="plain note-{note.name}"
          aria-label="Add {note.label}"
          disabled={@is_full}
          on.click={
            game.revise(:add(note))
            Speaker.play(:chime(note), 0s)
          }
        >
          {note.label}
        </button>
      }
    </div>
    <div class="last" role="group" aria-label="The last note">
      <small>"Last note"</small>
      <button class="small" disabled={@length <= 1} on.click={game.revise(:shorten)}>
        "Shorter"
      </button>
      <button class="small" disabled={@length is 0 | 8} on.click={game.revise(:lengthen)}>
        "Longer"
      </button>
      <button class="small" disabled={@last is none} on.click={game.revise(:remove)}>
        "Remove"
      </button>
    </div>
    <p class="remark" role="status">
      if @is_full { "The tune is full, at {most_notes} notes." }
    </p>
    <label>
      "Words"
      <textarea
        maxlength={longest_words}
        placeholder="Split a word in-to syl-la-bles with hy-phens."
        value={game.progress.composition.words}
        on.input={game.revise(:reword(value))}
        on.blur={game.end_typing()}
        // A field that's removed while it has the focus gets no blur.
        on.focus={game.end_typing()}
      ></textarea>
    </label>
    <p class="remark" role="status">
      if @unsung > 0 { {unsung_text(@unsung)} }
    </p>
    <button class="small" on.click={erase()}><Icon name={icons.eraser}/>"New tune"</button>
  </div>
}
