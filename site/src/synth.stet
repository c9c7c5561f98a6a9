// Works out the samples of every sound that the page makes.
import math { tau }
import random

import ./singers { Singer }
import ./tune { Note, Syllable }

pub const sample_rate = 32000.0

const lowest_hertz = 220.0
const wave_size = 512

// A voice fades for this many seconds after its note's time is up.
const release = 0.07

// The first three resonances of the mouth, in hertz, are what tell one vowel from another.
table Vowel | first: F64 | second: F64 | third: F64 {
  ah        | 780.0      | 1200.0      | 2700.0
  eh        | 540.0      | 1850.0      | 2600.0
  ee        | 320.0      | 2250.0      | 2950.0
  oh        | 480.0      | 850.0       | 2700.0
  oo        | 340.0      | 750.0       | 2500.0
  hum       | 250.0      | 300.0       | 2200.0
}

fn hertz(note: Note) -> F64 { lowest_hertz * (F64(note.semitones) / 12.0).exp2() }

// A syllable, sung. The mouth opens from a hum to its vowel, and the pitch slides up into a
// vibrato.
pub fn voice(singer: Singer, syllable: Syllable, seconds: F64) -> List<F32> {
  spelling = syllable.text.lower_ascii()
  pitch = hertz(syllable.note)

  // Each singer has a mouth of their own size, and a vibrato of their own speed.
  mouth = 0.88 + F64(Int(singer) * 5 % 12) * 0.025
  vibrato_hertz = 4.8 + F64(Int(singer) * 7 % 12) * 0.11
  open = one_wave(vowel_of(spelling), pitch, mouth)
  closed = one_wave(:hum, pitch, mouth)

  var phase = 0.0
  var samples = List<F32>()
  for at in 0..sample_count(seconds + release) {
    time = F64(at) / sample_rate
    slide = -0.025 * (-time / 0.03).exp()
    vibrato = 0.009 * ramp(time - 0.15, 0.3) * (tau * vibrato_hertz * time).sin()
    phase = (phase + pitch * (1.0 + slide + vibrato) / sample_rate).floor_mod(1.0)
    openness = ramp(time, 0.08) * ramp(seconds + release - time, 0.2)
    wave = read_wave(open, phase) * openness + read_wave(closed, phase) * (1.0 - openness)
    loudness =
      ramp(time, 0.035) * ramp(seconds + release - time, 0.12) * (1.0 - 0.25 * ramp(time, 1.5))
    samples.push(F32(wave * loudness))
  }

  add_hiss(edit samples, hiss_of(spelling))
  samples
}

// A guess from English spelling, which is good enough to keep the words from all sounding alike.
fn vowel_of(spelling: Str) -> Vowel {
  if spelling.contains("oo") or spelling.contains("ou") or spelling.contains("wo") { return :oo }
  if spelling.contains("ee") or spelling.contains("ea") { return :ee }
  match spelling.bytes.first_where(letter => "aeiouy".has(letter)) else 'a' {
    'e' => :eh
    'i' | 'y' => :ee
    'o' => :oh
    'u' => :oo
    else => :ah
  }
}

// How many seconds of breath the first letter lets out.
fn hiss_of(spelling: Str) -> F64 {
  match spelling.bytes.first() else ' ' {
    's' | 'z' => 0.08
    'f' | 'h' => 0.04
    'c' | 'k' | 'p' | 't' => 0.02
    else => 0.0
  }
}

fn add_hiss(edit samples: List<F32>, seconds: F64) {
  var noise = random.new(1), before = 0.0
  count = min(sample_count(seconds), samples.size)
  for at in 0..count {
    // The difference between two random samples is mostly high frequencies.
    next = noise.float()
    samples[at] += F32((next - before) * 0.05 * (0.5 * tau * F64(at) / F64(count)).sin())
    before = next
  }
}

// One period of a vowel, as a sum of the pitch's harmonics. Every such wave is equally loud.
fn one_wave(vowel: Vowel, pitch: F64, mouth: F64) -> List<F64> {
  strengths = List.filled_by(14, at => {
    harmonic = F64(at + 1)
    heard_at = pitch * harmonic / mouth
    resonance = peak(heard_at, vowel.first, 130.0)
      + 0.7 * peak(heard_at, vowel.second, 150.0)
      + 0.4 * peak(heard_at, vowel.third, 200.0)
    (resonance + 0.3 / harmonic) / harmonic
  })

  scale = 0.22 / strengths.sum(strength => strength * strength).sqrt()

  List.filled_by(wave_size, at => {
    var sum = 0.0
    for index, strength in strengths {
      sum += strength * (tau * F64((index + 1) * at) / F64(wave_size)).sin()
    }

    sum * scale
  })
}

fn peak(frequency: F64, middle: F64, width: F64) -> F64 {
  1.0 / (1.0 + ((frequency - middle) / width).powi(2))
}

fn read_wave(wave: [F64], phase: F64) -> F64 {
  place = phase * F64(wave_size)
  at = place.floor().to_int_clamped(0, wave_size - 1)
  wave[at] + (wave[(at + 1) % wave_size] - wave[at]) * (place - F64(at))
}

// A handbell, an octave above the voices.
pub fn chime(note: Note) -> List<F32> {
  List.filled_by(sample_count(1.2), at => {
    time = F64(at) / sample_rate
    angle = 2.0 * tau * hertz(note) * time
    tone = angle.sin() * (-4.0 * time).exp() + 0.25 * (3.0 * angle).sin() * (-11.0 * time).exp()
    F32(0.2 * tone * ramp(time, 0.003) * ramp(1.2 - time, 0.2))
  })
}

// A mallet on a paving stone.
pub fn knock() -> List<F32> {
  List.filled_by(sample_count(0.1), at => {
    time = F64(at) / sample_rate
    F32(
      0.14 * (tau * (330.0 - 900.0 * time) * time).sin() * (-65.0 * time).exp() * ramp(time, 0.001)
    )
  })
}

// How a clap would die away between the cottages.
pub fn reverberation() -> List<F32> {
  var noise = random.new(2), smoothed = 0.0
  List.filled_by(sample_count(1.2), at => {
    smoothed += (noise.float() - 0.5 - smoothed) * 0.3
    F32(smoothed * (-5.5 * F64(at) / sample_rate).exp())
  })
}

// Rises smoothly from 0 at time 0 to 1 at `seconds`.
fn ramp(time: F64, seconds: F64) -> F64 {
  part = (time / seconds).clamp(0.0, 1.0)
  part * part * (3.0 - 2.0 * part)
}

fn sample_count(seconds: F64) -> Size { (seconds * sample_rate).to_int_clamped(0, 1_000_000) }
