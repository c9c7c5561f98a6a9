// A major scale on A, from any table of pitches.
const scale_hertz = [220.0, 246.94, 277.18, 293.66, 329.63, 369.99, 415.30, 440.0]

// The pitch whose period the sound repeats at most exactly, from a little below `low` to under
// twice that.
fn pitch_of(samples: [F32], low: F64) -> F64 {
  longest = (sample_rate / low).to_int_clamped(1, 1000)
  periods = List.filled_by(longest / 2, shorter => longest - shorter)
  period = periods.min_by(lag => difference(samples, lag)) else panic("there are periods to try")
  sample_rate / F64(period)
}

fn difference(samples: [F32], lag: Int) -> Int {
  var sum = 0.0
  for at in 4000..4600 { sum += F64(samples[at] - samples[at + lag]).powi(2) }
  (sum * 1e6).to_int_clamped()
}

fn loudest(samples: [F32]) -> F64 {
  var most = 0.0
  for sample in samples { most = max(most, F64(sample).abs()) }
  most
}

test "everyone sings each of their notes in tune, on every vowel" {
  singer = Singer.all[each(0..12)]
  for note in singer.notes() {
    for text in ["la", "let", "see", "so", "who"] {
      wanted = scale_hertz[Int(note)]
      found = pitch_of(voice(singer, Syllable { text, note }, 0.2), wanted * 0.75)
      expect found.is_near(wanted, wanted * 0.012)
    }
  }
}

test "a bell rings an octave above the voices" {
  note = Note.all[each(0..8)]
  wanted = 2.0 * scale_hertz[Int(note)]
  expect pitch_of(chime(note), wanted * 0.75).is_near(wanted, wanted * 0.02)
}

test "a voice can be heard, doesn't clip, and starts and ends without a click" (
  singer: Singer,
  syllable: Syllable,
) {
  samples = voice(singer, syllable, 0.22)
  expect 0.15 < loudest(samples) < 0.6
  expect loudest(samples[..4]) < 0.01 and loudest(samples[samples.size - 4..]) < 0.01
}

expect ["moon", "sleep", "bank", "on", "sing.", "hens", "♪"].map(text => vowel_of(text))
  == [:oo, :ee, :ah, :oh, :ee, :eh, :ah]
