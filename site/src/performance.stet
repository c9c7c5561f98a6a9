// Plays the tune through, a note at a time, and round again while Repeat is on.
import ./game
import ./grid { Cell, column_of, columns, home_of }
import ./singers { Singer }
import ./song { Song, handoff }
import ./speaker { Sound, Speaker, Utterance }
import ./tune { Note }

const half_beat = 220ms

// Each note is sent to the speaker this long before it's due, which keeps the rhythm steady. It's
// also how long the tune is seen to take between two doors.
const lead = 190ms

// The village sings with its gaps, and the bells play the tune as it should go.
pub type Performers = village | bells

pub var performers: Performers? = none

pub var is_repeating = false

// The time through that's being sung. Once the song has gone round, its singers may be others.
var later_song: Song? = none
pub live has_gone_round = @later_song is not none
pub live song = @later_song else game.song

// The end of a time through. A final one ends the song even if Repeat is on.
data Join { due: MonotonicTime, is_final: Bool }

// The join that's no more than `lead` away, and what follows it, once its first note has been sent.
var join: Join? = none
var next_song: Song? = none

pub data Arrival { note: Note, route: List<Cell>, due: MonotonicTime }

// The note that's on its way to its singer, and the one that can be heard.
pub var arriving: Arrival? = none
pub var sounding: Int? = none

// The same as `sounding`, unless it's the bells that are playing.
pub live sung: Int? = if @performers == :village { @sounding } else { none }

pub live singer: Singer? = if @sung is some(at) and @song.chain.get(at) is some(voice) {
  voice
} else {
  none
}

pub fn toggle(wanted: Performers) {
  was_playing = @performers == wanted
  stop()
  if not was_playing and not game.song.tune.is_empty() { perform(wanted) }
}

pub fn set_repeat(is_on: Bool) {
  @is_repeating = is_on
  prepare_join()
}

pub fn stop() {
  if @performers is none { return }
  perform.stop()
  Speaker.hush()
  fall_silent()
}

fn fall_silent() {
  @performers = none
  @later_song = none
  @join = none
  @next_song = none
  @arriving = none
  @sounding = none
}

// Half of one chain and half of another could break the rules, so any change ends the song. So does
// leaving for a verse that looks the same, which would otherwise get the record.
task stop_at_change {
  restart on game.verse.id, game.village, game.song.tune

  stop()
}

action perform(who: Performers) {
  restart if running

  @performers = who
  var due = Clock.monotonic() + lead

  // If the speaker doesn't wake in time, the doorways are lit without it.
  _ = await Speaker.wake()
  loop {
    for at, syllable in copy @song.tune {
      // A later time's first note is sent from the join before it.
      if at > 0 or not @has_gone_round {
        due = await wait_to_send(due)
        send(who, @song, at, due)
        await sleep(due - Clock.monotonic())
      }

      @sounding = at
      due += half_beat * syllable.length
    }

    can_finish = who == :village and not @has_gone_round
    due = await wait_to_send(due)
    @join = Join { due, is_final: who == :bells or (can_finish and game.would_applaud()) }
    prepare_join()
    await sleep(due - Clock.monotonic())

    // Another tab may have changed the record since the applause was foreseen.
    if can_finish { @join = Join { due, is_final: game.finish_song() } }
    prepare_join()
    @join = none
    @later_song = @next_song.take()
    if not @has_gone_round { break }
  }

  fall_silent()
}

// Returns when the note is due after all. If the page was held up, the rest of the song comes late
// and not all at once.
fn wait_to_send(due: MonotonicTime) -> MonotonicTime {
  await sleep(due - lead - Clock.monotonic())
  max(due, Clock.monotonic())
}

// Sends the next time's first note, or takes it back, since Repeat may be switched at any moment
// until that note is due.
fn prepare_join() {
  Join { due, is_final } = @join else return
  if @is_repeating and not is_final {
    if @next_song is not none { return }
    next = @song.again()
    send(:village, next, 0, due)
    @next_song = next
  } else if @next_song.take() is some(next) {
    if not next.is_gap(0) { Speaker.take_back_voice() }
    @arriving = none
  }
}

fn send(who: Performers, song: Song, at: Int, due: MonotonicTime) {
  if sound_of(who, song, at) is some(sound) { Speaker.play(sound, due - Clock.monotonic()) }
  @arriving = Arrival { note: song.tune[at].note, route: route_to(song, at), due }
}

fn sound_of(who: Performers, song: Song, at: Int) -> Sound? {
  syllable = song.tune[at]
  if who == :bells { return :chime(syllable.note) }
  voice = try song.chain[at]
  home = try home_of(game.village.plots, voice)
  :voice(Utterance {
    singer: voice,
    syllable,
    time: half_beat * syllable.length,
    pan: 1.4 * F64(column_of(home)) / F64(columns - 1) - 0.7,
    echoes: route_to(song, at).any(cell => game.village.plots[cell] == :arch),
  })
}

// The squares that the tune crosses to reach the note at `at`, if it has to move.
pub fn route_to(song: Song, at: Int) -> List<Cell> {
  some(some(taker)) = song.chain.get(at) else return []
  giver = song.giver(at) else return []
  handoff(game.village.plots, giver, taker) else []
}
