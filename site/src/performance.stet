// Plays the tune through, a note at a time.
import ./game
import ./grid { Cell, column_of, columns, home_of }
import ./singers { Singer }
import ./song { handoff }
import ./speaker { Sound, Speaker, Utterance }
import ./tune { Syllable }

const half_beat = 220ms

// Each note is sent to the speaker this long before it's due, which keeps the rhythm steady. It's
// also how long the tune is seen to take between two doors.
const lead = 190ms

// The village sings with its gaps, and the bells play the tune as it should go.
pub type Performers = village | bells

pub var performers: Performers? = none

// The note that's on its way to its singer, and the one that can be heard.
pub var arriving: Int? = none
pub var sounding: Int? = none

// The same as `sounding`, unless it's the bells that are playing.
pub live sung: Int? = if @performers == :village { @sounding } else { none }

pub live singer: Singer? = if @sung is some(at) and game.song.chain.get(at) is some(voice) {
  voice
} else {
  none
}

pub fn toggle(wanted: Performers) {
  was_playing = @performers == wanted
  stop()
  if not was_playing and not game.song.tune.is_empty() { perform(wanted) }
}

pub fn stop() {
  if @performers is none { return }
  perform.stop()
  Speaker.hush()
  fall_silent()
}

fn fall_silent() {
  @performers = none
  @arriving = none
  @sounding = none
}

// Half of one chain and half of another could break the rules, so any change ends the song. So does
// leaving for a verse that looks the same, which would otherwise get the record.
task stop_at_change {
  restart on game.verse.id, game.village, game.song.tune

  stop()
}

action perform(who: Performers) {
  restart if running

  @performers = who
  var due = Clock.monotonic() + lead

  // If the speaker doesn't wake in time, the doorways are lit without it.
  _ = await Speaker.wake()
  for at, syllable in copy game.song.tune {
    await sleep(due - lead - Clock.monotonic())

    // If the page was held up, the rest of the song comes late and not all at once.
    due = max(due, Clock.monotonic())
    if sound_of(who, at, syllable) is some(sound) { Speaker.play(sound, due - Clock.monotonic()) }
    @arriving = at
    await sleep(due - Clock.monotonic())
    @sounding = at
    due += half_beat * syllable.length
  }

  await sleep(due - Clock.monotonic())
  fall_silent()
  if who == :village { game.finish_song() }
}

fn sound_of(who: Performers, at: Int, syllable: Syllable) -> Sound? {
  if who == :bells { return :chime(syllable.note) }
  voice = try game.song.chain[at]
  home = try home_of(game.village.plots, voice)
  :voice(Utterance {
    singer: voice,
    syllable,
    time: half_beat * syllable.length,
    pan: 1.4 * F64(column_of(home)) / F64(columns - 1) - 0.7,
    echoes: route_to(at).any(cell => game.village.plots[cell] == :arch),
  })
}

// The squares that the tune crosses to reach the note at `at`, if it has to move.
pub fn route_to(at: Int) -> List<Cell> {
  some(some(taker)) = game.song.chain.get(at) else return []
  giver = game.song.giver(at) else return []
  handoff(game.village.plots, giver, taker) else []
}
