// Plays the tune through, a note at a time, and round again while Repeat is on.
import ./choir { handoff }
import ./game
import ./grid { Cell, column_of, columns, home_of }
import ./singers { Singer }
import ./song { Song }
import ./speaker { Sound, Speaker, Utterance }
import ./tune { Note }

const half_beat = 220ms

// Each note is sent to the speaker this long before it's due, which keeps the rhythm steady. It's
// also how long the tune is seen to take between two doors.
const lead = 190ms

// The village sings with its gaps, and the bells play the tune as it should go.
pub type Performers = village | bells

pub var performers: Performers? = none

pub var is_repeating = false

// Where the song has got to. The bells play only a first time through, whose sequel stays far off.
data Place { time: Time = :first, sequel: Sequel = :far_off }

// The first time through is `game.song`. In a later one, the singers may be others.
type Time = first | later(Song)

// What follows this time through. That's chosen `lead` before it ends, since the next note has to
// be sent then, but Repeat may still be switched until the end is due.
type Sequel =
  | far_off
  | applause
  | silence(due: MonotonicTime)
  // Its first note has been sent.
  | another_time(due: MonotonicTime, next: Song)

var place = Place {}

pub live has_gone_round = @place.time is :later(_)

// The time through that's being sung, or the first if none is. Read this to show who sings a note,
// or where the gaps are. To judge the village, as for finishing a verse, read `game.song`.
pub live current_song = if @place.time is :later(song) { song } else { game.song }

pub data Arrival { note: Note, route: List<Cell>, due: MonotonicTime }

// The note that's on its way to its singer, and the one that can be heard.
pub var arriving: Arrival? = none
pub var sounding: Int? = none

// The same as `sounding`, unless it's the bells that are playing.
pub live sung: Int? = if @performers == :village { @sounding } else { none }

pub live singer: Singer? = if @sung is some(at) and @current_song.chain.get(at) is some(voice) {
  voice
} else {
  none
}

pub fn toggle(wanted: Performers) {
  was_playing = @performers == wanted
  stop()
  if not was_playing and not game.verse.tune.is_empty() { perform(wanted) }
}

pub fn set_repeat(is_on: Bool) {
  @is_repeating = is_on
  if not is_on {
    take_back_first_note()
  } else if @place.sequel is :silence(due) {
    follow_repeat(due)
  }
}

pub fn stop() {
  if @performers is none { return }
  perform.stop()
  Speaker.hush()
  fall_silent()
}

fn fall_silent() {
  @performers = none
  @place = Place {}
  @arriving = none
  @sounding = none
}

// Half of one chain and half of another could break the rules, so any change ends the song. So does
// leaving for a verse that looks the same, which would otherwise get the record.
task stop_at_change {
  restart on game.verse.id, game.village, game.verse.tune

  stop()
}

action perform(who: Performers) {
  restart if running

  @performers = who
  var due = Clock.monotonic() + lead

  // If the speaker doesn't wake in time, the doorways are lit without it.
  _ = await Speaker.wake()
  due = await lead_up_to(who, 0, due)
  loop {
    due = await play_through(who, due)
    next = await wait_for_sequel(who, due) else break
    @place = Place { time: :later(next) }
  }

  fall_silent()
}

// Begins as the first note sounds, and stops `lead` before the end. Returns the time of that end.
fn play_through(who: Performers, start: MonotonicTime) -> MonotonicTime {
  tune = copy @current_song.tune
  var due = start
  for at, syllable in tune {
    @sounding = at
    due += half_beat * syllable.length
    if at + 1 < tune.size { due = await lead_up_to(who, at + 1, due) }
  }

  await wait_to_send(due)
}

// Sends a note, and waits until it sounds. Returns the time at which it did.
fn lead_up_to(who: Performers, at: Int, planned: MonotonicTime) -> MonotonicTime {
  due = await wait_to_send(planned)
  send(who, @current_song, at, due)
  await sleep(due - Clock.monotonic())
  due
}

// Returns when the note is due after all. If the page was held up, the rest of the song comes late
// and not all at once.
fn wait_to_send(due: MonotonicTime) -> MonotonicTime {
  await sleep(due - lead - Clock.monotonic())
  max(due, Clock.monotonic())
}

// Waits for the end of a time through, and returns the next if the song goes round.
fn wait_for_sequel(who: Performers, due: MonotonicTime) -> Song? {
  can_finish = who == :village and not @has_gone_round
  if can_finish and game.would_applaud() {
    @place.sequel = :applause
  } else if who == :village {
    follow_repeat(due)
  }

  await sleep(due - Clock.monotonic())

  // Another tab may have changed the record meanwhile, and so brought applause or taken it away.
  if can_finish and game.finish_song() {
    take_back_first_note()
    return none
  }

  if @place.sequel is :applause { follow_repeat(due) }
  if @place.sequel is :another_time(_, next) { next } else { none }
}

// Chooses the sequel by the switch as it stands. Another time through has its first note sent.
fn follow_repeat(due: MonotonicTime) {
  if @is_repeating {
    next = @current_song.again()
    send(:village, next, 0, due)
    @place.sequel = :another_time(due, next)
  } else {
    @place.sequel = :silence(due)
  }
}

fn take_back_first_note() {
  :another_time(due, next) = copy @place.sequel else return
  if not next.is_gap(0) { Speaker.take_back_voice() }
  @arriving = none
  @place.sequel = :silence(due)
}

fn send(who: Performers, song: Song, at: Int, due: MonotonicTime) {
  if sound_of(who, song, at) is some(sound) { Speaker.play(sound, due - Clock.monotonic()) }
  @arriving = Arrival { note: song.tune[at].note, route: route_to(song, at), due }
}

fn sound_of(who: Performers, song: Song, at: Int) -> Sound? {
  syllable = song.tune[at]
  if who == :bells { return :chime(syllable.note) }
  voice = try song.chain[at]
  home = try home_of(game.village.plots, voice)
  :voice(Utterance {
    singer: voice,
    syllable,
    time: half_beat * syllable.length,
    pan: 1.4 * F64(column_of(home)) / F64(columns - 1) - 0.7,
    echoes: route_to(song, at).any(cell => game.village.plots[cell] == :arch),
  })
}

// The squares that the tune crosses to reach the note at `at`, if it has to move.
pub fn route_to(song: Song, at: Int) -> List<Cell> {
  some(some(taker)) = song.chain.get(at) else return []
  giver = song.giver(at) else return []
  handoff(game.village.plots, giver, taker) else []
}
