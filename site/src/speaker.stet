// Plays sounds through the browser. It's behind a port, so that a test can listen in.
import browser

import ./singers { Singer }
import ./synth
import ./tune { Note, Syllable }

// A voice comes from -1 on the left to 1 on the right, and echoes if an arch brought it the tune.
pub data Utterance { singer: Singer, syllable: Syllable, time: Duration, pan: F64, echoes: Bool }

pub type Sound = voice(Utterance) | chime(Note) | knock

pub port Speaker {
  // Gets ready for a song. It cuts off any bell that's still ringing, and waits until a sound can
  // be heard on time. Wireless headphones may take a second.
  wake() within 2s

  play(sound: Sound, delay: Duration)

  // Cancels the last voice that was played, before it's due, and lets the one before it finish.
  take_back_voice()

  // Cuts off whatever is sounding, or is about to.
  hush()
}

pub data WebSpeaker {}

pub WebSpeaker is Speaker {
  fn wake(self) -> Speaker.wake {
    fade_out()
    switch_on()
    while is_asleep() { await sleep(10ms) }
    :ok
  }

  fn play(self, sound: Sound, delay: Duration) { start(sound, delay) }
  fn take_back_voice(self) { cancel_voice() }
  fn hush(self) { fade_out() }
}

// Sounds go through `channel`, which is replaced to hush them, and then through `room`.
data Rig { context: AudioContext, room: GainNode, channel: GainNode, latest: Cue? = none }

// A sound in the channel, and when it begins on the context's clock.
data Cue { sound: Sound, when: F64 }

// Copies of a sound add up to a bang if they're closer than this many seconds, as the knocks of a
// quick drag would be. It's less than the shortest note.
const least_spacing = 0.15

// A browser allows sound only after a click or a key press, so this is made for the first sound.
var rig: Rig? = none

var last_voice: AudioBufferSourceNode? = none

fn switch_on() {
  if @rig is none and window.supports("AudioContext") { @rig = new_rig() }
  if @rig is some(rig) and rig.context.state != :running { resume(rig.context) }
}

// Chromium says that it's running before the device has started, so this asks the clock too.
fn is_asleep() -> Bool {
  @rig is some(rig) and (rig.context.state != :running or rig.context.current_time == 0.0)
}

fn start(sound: Sound, delay: Duration) {
  switch_on()
  if sound is :voice(_) { @last_voice = none }

  // Whatever a sleeping device is given comes late, and all at once. So it's given no voices, and
  // holds only the newest of the other sounds.
  if is_asleep() {
    if sound is :voice(_) { return }
    swap_channel()?.disconnect()
  }

  Rig { context, room, channel, latest } = @rig else return

  // Making the samples takes a moment, so the time is fixed first. A sound that's overdue plays at
  // once, since the browser throws at a time before 0, where a sleeping context's clock stands.
  when = context.current_time + F64(max(delay, 0s).ms()) / 1000.0
  if latest is some(cue) and cue.sound == sound and when < cue.when + least_spacing { return }
  @rig = Rig { context, room, channel, latest: Cue { sound, when } }

  source = AudioBufferSourceNode(context, buffer: buffer_of(samples_of(sound)))
  if sound is :voice(utterance) {
    @last_voice = source
    panner = StereoPannerNode(context, pan: utterance.pan)
    source.connect(panner)
    panner.connect(channel)
    if utterance.echoes {
      keep_echo(add_echo(context, source, channel, -utterance.pan), delay + utterance.time + 1s)
    }
  } else {
    source.connect(channel)
  }

  source.start(when)
}

fn cancel_voice() {
  @last_voice.take()?.stop()

  // If it's played again, that's no copy of a sound in the channel.
  if edit @rig is some(rig) { rig.latest = none }
}

action resume(context: AudioContext) {
  overlap if running

  // If the browser refuses, the next sound asks again.
  await context.resume() catch _ {}
}

fn samples_of(sound: Sound) -> List<F32> {
  match sound {
    :voice(it) => synth.voice(it.singer, it.syllable, F64(it.time.ms()) / 1000.0)
    :chime(note) => synth.chime(note)
    :knock => synth.knock()
  }
}

fn buffer_of(samples: [F32]) -> AudioBuffer {
  buffer = AudioBuffer(length: samples.size, sample_rate: synth.sample_rate)
  buffer.copy_to_channel(Float32Array(samples), 0)
  buffer
}

// The echo is quiet and quick, so that it can't be taken for the next note.
fn add_echo(context: AudioContext, source: AudioNode, channel: GainNode, pan: F64) -> DelayNode {
  delay = DelayNode(context, delay_time: 0.14)
  softer = GainNode(context, gain: 0.25)
  panner = StereoPannerNode(context, pan: pan)
  source.connect(delay)
  delay.connect(softer)
  softer.connect(panner)
  panner.connect(channel)
  delay
}

// Once a voice has ended, Chromium may collect an echo that nothing refers to, and so cut it short.
action keep_echo(echo: DelayNode, time: Duration) {
  overlap if running

  await sleep(time)
  echo.disconnect()
}

fn new_rig() -> Rig {
  context = AudioContext(sample_rate: synth.sample_rate)
  room = GainNode(context, gain: 1.5)
  walls = ConvolverNode(context, buffer: buffer_of(synth.reverberation()))

  // The walls and an echo add up, and together have to leave the shortest gap a gap.
  softer = GainNode(context, gain: 0.1)
  room.connect(context.destination)
  room.connect(walls)
  walls.connect(softer)
  softer.connect(context.destination)
  Rig { context, room, channel: new_channel(context, room) }
}

fn new_channel(context: AudioContext, room: GainNode) -> GainNode {
  channel = GainNode(context)
  channel.connect(room)
  channel
}

// Gives later sounds a channel of their own, and returns the one that the earlier sounds are in.
fn swap_channel() -> GainNode? {
  Rig { context, room, channel, .. } = try @rig
  @rig = Rig { context, room, channel: new_channel(context, room) }
  channel
}

fn fade_out() {
  channel = swap_channel() else return
  channel.gain.set_target_at_time(0, channel.context.current_time, 0.02)
}
