// A tune of the player's own.
import json { Json }

import ./tune { Length, Note, Syllable, parse_tune, split_syllables, write_melody }

pub const most_notes = 64
pub const longest_words = 600  // In characters, so that whatever fits the field fits here.

// The melody is written as `parse_tune` reads it.
pub data Composition {
  melody: Text = "1 1 5 5 6 6 5:4 4 4 3 3 2 2 1:4",
  words: Text = "Twin-kle, twin-kle, lit-tle star, how I won-der what you are.",
}

pub Composition is Json

pub fn Composition.tune(self) -> List<Syllable> {
  var tune = parse_tune(@melody, @words) else []
  tune.truncate(most_notes)
  tune
}

// How many syllables of the words come after the last note.
pub fn Composition.unsung_count(self) -> Int { max(split_syllables(@words).size - @tune().size, 0) }

pub type Revision = add(Note) | lengthen | shorten | remove | reword(Text) | erase

// A revision to the melody is at its end. One that there's no room for does nothing.
pub fn Composition.revise(edit self, revision: Revision) {
  // Words are kept whole or not at all, and nothing but erasing or rewording changes them.
  claim @words == match revision {
    :reword(words) if words.char_count() <= 600 => words
    :erase => ""
    else => old @words
  }

  var tune = @tune()
  match revision {
    :add(note) => if tune.size < most_notes { tune.push(Syllable { text: "", note }) }
    :lengthen => stretch_last(edit tune, 1)
    :shorten => stretch_last(edit tune, -1)
    :remove => _ = tune.pop()
    :reword(words) => if words.char_count() <= longest_words { @words = words }
    :erase => {
      tune.clear()
      @words = ""
    }
  }

  @melody = write_melody(tune)
}

fn stretch_last(edit tune: List<Syllable>, half_beats: Int) {
  if tune.is_empty() { return }
  edit last = tune[tune.size - 1]
  last.length = Length.of(last.length + half_beats) else return
}
