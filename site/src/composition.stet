// A tune of the player's own.
import json { Json }

import ./tune { Length, Note, Syllable, parse_tune, split_syllables, write_melody }

pub const most_notes = 64
pub const longest_words = 600  // In characters, so that whatever fits the field fits here.
pub const longest_title = 30

// The melody is written as `parse_tune` reads it.
pub data Composition {
  melody: Text = "1 1 5 5 6 6 5:4 4 4 3 3 2 2 1:4",
  words: Text = "Twin-kle, twin-kle, lit-tle star, how I won-der what you are.",
  title: Text = "",
}

pub Composition is Json

pub fn Composition.tune(self) -> List<Syllable> {
  var tune = parse_tune(@melody, @words) else []
  tune.truncate(most_notes)
  tune
}

// How many syllables of the words come after the last note.
pub fn Composition.unsung_count(self) -> Int { max(split_syllables(@words).size - @tune().size, 0) }

// Whether the field could hold this, on its one line.
pub fn fits_as_title(text: Str) -> Bool {
  text.char_count() <= longest_title and not text.has('\n') and not text.has('\r')
}

pub type Revision = add(Note) | lengthen | shorten | remove | reword(Text) | retitle(Text) | erase

// A revision to the melody is at its end. One that there's no room for does nothing.
pub fn Composition.revise(edit self, revision: Revision) {
  // Words are kept whole or not at all, and nothing but erasing or rewording changes them.
  claim @words == match revision {
    :reword(words) if words.char_count() <= 600 => words
    :erase => ""
    else => old @words
  }

  claim @title
    == if revision is :retitle(title) and fits_as_title(title) { title } else { old @title }

  var tune = @tune()
  match revision {
    :add(note) => if tune.size < most_notes { tune.push(Syllable { text: "", note }) }
    :lengthen => stretch_last(edit tune, 1)
    :shorten => stretch_last(edit tune, -1)
    :remove => _ = tune.pop()
    :reword(words) => if words.char_count() <= longest_words { @words = words }
    :retitle(title) => if fits_as_title(title) { @title = title }
    :erase => {
      tune.clear()
      @words = ""
    }
  }

  @melody = write_melody(tune)
}

fn stretch_last(edit tune: List<Syllable>, half_beats: Int) {
  if tune.is_empty() { return }
  edit last = tune[tune.size - 1]
  last.length = Length.of(last.length + half_beats) else return
}
