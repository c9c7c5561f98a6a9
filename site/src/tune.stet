// Notes, and the tunes that are made of them.
import unicode

// One octave of a major scale. The semitones are counted up from the lowest note.
pub table Note | label: Str | semitones: Int {
  doh          | "do"       | 0
  re           | "re"       | 2
  mi           | "mi"       | 4
  fa           | "fa"       | 5
  sol          | "sol"      | 7
  la           | "la"       | 9
  ti           | "ti"       | 11
  high_doh     | "do′"      | 12
}

// How long a note lasts, in half beats.
pub type Length = Int where 1 <= it <= 8

// What is sung at one doorstep. A syllable that its word goes on from ends with a hyphen.
pub data Syllable { text: Text, note: Note, length: Length = 2 }

// The syllable without any punctuation after it, to be quoted.
pub fn Syllable.bare_text(self) -> Text {
  var bare = @text[..]
  for mark in [",", ".", "?", "!", ";", ":"] { bare = bare.strip_suffix(mark) else bare }
  bare
}

// Splits "lan-tern light" into "lan-", "tern" and "light".
pub fn split_syllables(words: Str) -> List<Text> {
  unicode.words(words.replace("-", "- ")).filter(part => part != "-").map(part => "{part}")
}

// The words of a tune, as they'd be read out.
pub fn join_syllables(tune: [Syllable]) -> Text {
  tune.map(syllable => syllable.text).join(" ").replace("- ", "")
}

// Reads a melody such as "3 2 1:4", where a number is a step of the scale, and one after a colon is
// a length. Notes that the words don't reach are sung to their own names.
pub fn parse_tune(melody: Str, words: Str) -> List<Syllable>? {
  texts = split_syllables(words)
  var tune = List<Syllable>()
  for written in melody.words() {
    (step, length) = written.cut(':')
    note = try Note.all.get(try parse_digit(step) - 1)
    tune.push(Syllable {
      text: texts.get(tune.size) else note.label,
      note,
      length: try Length.of(try parse_digit(length else "2")),
    })
  }

  tune
}

pub fn write_melody(tune: [Syllable]) -> Text {
  tune.map(syllable => "{Int(syllable.note) + 1}:{syllable.length}").join(" ")
}

fn parse_digit(text: Str) -> Int? {
  if text.size == 1 { text.to_int() } else { none }
}
