// What shows on the map while the village sings.
import ./game
import ./grid { Cell, home_of, row_of }
import ./performance { Arrival }
import ./shapes { Point, center, route_path, scatter }
import ./tune { Note }

// A spark that runs along the lanes, from one singer to the next.
pub view Handoff() {
  if performance.performers != :village { return }

  Arrival { note, route, due } = performance.arriving else return

  if route.is_empty() { return }
  <g class="handoff note-{note.name}" key={due}>
    <path class="trail" pathLength="1" d={route_path(route)}/>
    <path class="spark" pathLength="1" d={route_path(route)}/>
  </g>
}

// The syllable over its singer's roof. In a gap, there's a question over each who knows the note.
pub view Bubbles() {
  at = performance.sung else return
  syllable = game.verse.tune.get(at) else return

  <g key={at}>
    for singer in game.village.site.singers() {
      home = home_of(game.village.plots, singer) else continue
      if performance.singer == singer {
        <Bubble home={home} text={syllable.text} note={syllable.note} is_gap={false}/>
      } else if performance.singer is none and singer.knows(syllable.note) {
        <Bubble home={home} text="?" note={syllable.note} is_gap={true}/>
      }
    }
  </g>
}

// More fireflies come out as the gaps close, and a gap that comes of going round costs none.
pub view Fireflies() {
  live sung_notes = game.song.tune.size - game.song.gap_count()
  live count = 30 * @sung_notes / max(game.song.tune.size, 1)

  <div
    class="fireflies"
    class.dancing={game.song.is_whole() and performance.performers == :village}
  >
    for number in 0..@count {
      <span
        style.left="{(scatter(number, 11) * 100.0).round()}%"
        style.top="{(scatter(number, 12) * 90.0).round()}%"
        style.animation-duration="{4 + number % 5}s"
        style.animation-delay="{-number}s"
      ></span>
    }
  </div>
}

view Bubble(home: Cell, text: Str, note: Note, is_gap: Bool) {
  width = 28 + 12 * text.char_count()

  // There's no room above the top row.
  is_below = row_of(home) == 0
  spot = Point { ..center(home), y: center(home).y + (if is_below { 76.0 } else { -68.0 }) }

  <g transform="translate({spot.text()})">
    <g class="bubble note-{note.name}" class.wondering={is_gap}>
      <path d={if is_below { "M -8 -16 l 8 -11 l 8 11" } else { "M -8 16 l 8 11 l 8 -11" }}/>
      <rect x={-width / 2} y="-19" width={width} height="38" rx="19"/>
      <text y="8">{text}</text>
    </g>
  </g>
}
