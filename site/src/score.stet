// The tune written out, with who sings each note, and who is missing from its gaps.
import browser
import icons { Icon }

import ./absence { absences }
import ./game
import ./performance
import ./portraits { Portrait }
import ./singers { Singer }
import ./speaker { Speaker }
import ./tune { Syllable }
import ./wording { absence_text, gap_count_text }

// The gap that the player asked about. It may have been filled since.
var asked_gap: Int? = none

live shown_gap = if @asked_gap is some(at) and performance.current_song.is_gap(at) {
  at
} else {
  performance.current_song.first_gap()
}

// A long tune is wider than the page, so the score slides along to keep this note in sight.
fn slide_to(at: Int, behavior: ScrollBehavior = :auto) {
  score = document.element("ol.score")
  note = score.children.get(at)?.as<HTMLElement>() else return
  score.scroll_to(left: F64(note.offset_left) - F64(score.client_width) / 3.0, behavior: behavior)
}

pub view Score() {
  task follow_song {
    restart on performance.sounding

    at = performance.sounding else return

    // Gliding all the way back would take longer than the first note does.
    slide_to(at, behavior: if at == 0 and performance.has_gone_round { :instant } else { :auto })
  }

  // A new verse is shown from its start, and a tune that's being written from its end.
  task follow_tune {
    restart on game.verse.id, game.verse.tune.size

    @asked_gap = none
    await next_draw()
    slide_to(if game.is_on_green { max(game.verse.tune.size - 1, 0) } else { 0 })
  }

  <section class="song" aria-label="The song">
    <div class="controls">
      <button
        class="primary sing"
        disabled={game.verse.tune.is_empty()}
        on.click={performance.toggle(:village)}
      >
        if performance.performers == :village {
          <Icon name={icons.square}/>"Stop"
        } else {
          <Icon name={icons.play}/>"Sing"
        }
      </button>
      <label class="repeat">
        <input
          type="checkbox"
          role="switch"
          checked={performance.is_repeating}
          on.change={performance.set_repeat(checked)}
        />
        "Repeat"
      </label>
      <button
        class="small"
        disabled={game.verse.tune.is_empty()}
        aria-pressed={performance.performers == :bells}
        on.click={performance.toggle(:bells)}
      >
        <Icon name={icons.bell}/>"Hear the tune"
      </button>
      <p class="tally" class.whole={performance.current_song.is_whole()} role="status">
        {gap_count_text(performance.current_song)}
      </p>
    </div>
    if game.verse.tune.is_empty() {
      <p class="no-tune">"There’s no tune yet. Add some notes under Compose."</p>
    }
    <ol class="score">
      for at, syllable in performance.current_song.tune key at {
        <ScoreNote at={at} syllable={syllable} voice={performance.current_song.chain[at]}/>
      }
    </ol>
  </section>
}

view ScoreNote(at: Int, syllable: Syllable, voice: Singer?) {
  <li
    class="note-{syllable.note.name}"
    class.now={performance.sounding == at}
    style.flex-grow={syllable.length}
  >
    <button
      class="plain"
      class.gap={voice is none}
      aria-label="{at + 1}. {syllable.text} on {syllable.note.label}, {voice?.title else "a gap"}"
      aria-pressed={@shown_gap == at}
      on.click={
        @asked_gap = at
        if voice is none { Window.scroll_into_view("missing") }
        if performance.performers is none { Speaker.play(:chime(syllable.note), 0s) }
      }
    >
      <span class="stave">
        <span class="head" style.bottom="{Int(syllable.note) * 6}px">
          if voice is some(singer) {
            <Portrait singer={singer} is_singing={performance.sung == at}/>
          }
          <span class="pip">{syllable.note.label}</span>
        </span>
      </span>
      <span class="word">{syllable.text}</span>
      <small class="voice">{voice?.title else "gap"}</small>
    </button>
  </li>
}

pub view Missing() {
  at = @shown_gap else return
  syllable = performance.current_song.tune[at]
  missing = absences(performance.current_song, at, game.village.site.singers())

  <section id="missing" class="missing" aria-label="Who is missing">
    <h3>
      "Who could sing “{syllable.bare_text()}” on "
      <span class="pip note-{syllable.note.name}">{syllable.note.label}</span>
      "?"
    </h3>
    <ul>
      for absence in missing key absence.singer {
        <li><Portrait singer={absence.singer}/>{absence_text(absence)}</li>
      }
    </ul>
  </section>
}
