// The maps, saves and friends' verses that tests start from. None of them needs a browser.
import ./composition { Composition }
import ./drawing { read_plots, write_plots }
import ./grid { Plots, cell_count, columns }
import ./postcard { pack }
import ./progress { Progress }
import ./puzzle { Puzzle, receive, send }
import ./song { Song, arrange }
import ./tune { parse_tune }
import ./verses { green, verses }

// A whole map in the marks of drawing.stet, from rows that start at its top left corner and have
// spaces between them. Whatever they leave out is grass.
pub fn map_of(rows: Str) -> Text {
  rows.words().list().map(row => row.pad_end(columns, '.')).join("").pad_end(cell_count, '.')
}

pub fn plots_of(rows: Str) -> Plots { read_plots(map_of(rows)) else panic("the map is miswritten") }

pub fn song_on(rows: Str, melody: Str) -> Song {
  arrange(plots_of(rows), parse_tune(melody, "") else panic("the melody is miswritten"))
}

// A save that's open on the green, with `row` as the map's third row.
pub fn green_save(row: Str, melody: Str) -> Progress {
  var save = Progress { last_opened: green.id, composition: Composition { melody, words: "" } }
  save.maps[green.id] = map_of(". . {row}")
  save
}

// A save that's open on a verse which hasn't been sung yet, with every village built to its plan.
pub fn planned_save(number: Int) -> Progress {
  Progress {
    last_opened: verses[number - 1].id,
    maps: Map.of(verses, verse => (verse.id, write_plots(verse.plan))),
    records: Map.of(verses[..number - 1], verse => (verse.id, verse.par())),
  }
}

// A save in which all seven verses are open, and nothing is built.
pub fn unlocked_save() -> Progress {
  Progress { records: Map.of(verses, verse => (verse.id, verse.par())) }
}

// A save that's open on a green which Hugo, Ada, Hugo and Dov sing whole.
pub fn plain_brook() -> Progress {
  var save = green_save(".a+++h+d", "1 1 5 3")
  save.composition.title = "The Brook"
  save
}

// The same with words, roses on Ada's cottage, and water down column D.
pub fn brook() -> Progress {
  var save = plain_brook()
  save.composition.words = "Come o-ver here"
  save.roses = [:ada]
  save.land = map_of("^.........^ ...~ ...~ ...~.~ . . ^.........^")
  save
}

// The code in the link that Share gives for this save's green.
pub fn green_code(save: Progress) -> Text { pack(save.snapshot(green)) }

// The code in the link that Send as a verse gives for it.
pub fn verse_code(save: Progress) -> Text { send(save.snapshot(green)) }

// The verse that a friend gets from that link.
pub fn received(save: Progress) -> Puzzle {
  receive(verse_code(save)) else panic("this green can't be sent")
}

fn brook_titled(title: Str) -> Progress {
  var save = brook()
  save.composition.title = title
  save
}

pub fn brook_code(title: Str = "The Brook") -> Text { verse_code(brook_titled(title)) }
pub fn brook_received(title: Str) -> Puzzle { received(brook_titled(title)) }

// A save with "Brook 1", "Brook 2" and so on on its shelf.
pub fn shelf_save(count: Int) -> Progress {
  var save = Progress {}
  for number in 1..=count { _ = save.shelve(brook_received("Brook {number}")) }
  save
}

pub fn shelf_titles(save: Progress) -> List<Text> { save.shelf.verses().map(verse => verse.title) }
