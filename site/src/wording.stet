// The sentences in which the page explains itself.
import ./absence { Absence }
import ./grid { Cell, cell_name }
import ./puzzle { Lack }
import ./singers { Singer }
import ./song { Song }
import ./village { Refusal, Village }

pub fn refusal_text(refusal: Refusal) -> Text {
  match refusal {
    :tree_in_the_way => "There’s a tree in the way."
    :too_wet => "Only a lane can cross the water."
    :no_garden => "A cottage needs room for a garden, so it can’t touch another, even at a corner."
    :no_lanes_left => "There’s no lane left. Take some up to lay it elsewhere."
    :no_arches_left => "There’s no arch left to build."
    :rooted(singer) => "{singer.title} has always lived here, and won’t move."
    :stranger(singer) => "{singer.title} isn’t in this verse."
    :second_home(singer) => "{singer.title} has a cottage already."
  }
}

// The same rules, as they look to someone who is changing the land under what's built.
pub fn land_refusal_text(refusal: Refusal) -> Text {
  match refusal {
    :tree_in_the_way => "A tree can’t grow where something is built."
    :too_wet => "A cottage or an arch can’t stand in water. Only a lane can cross it."
    else => refusal_text(refusal)
  }
}

pub fn absence_text(absence: Absence) -> Text {
  name = absence.singer.title
  match absence.obstacle {
    :no_cottage => "{name} has no cottage yet."
    :just_sang => "{name} has just sung, and needs a breath."
    :cannot_hear(giver) => "{name} can’t hear {giver.title}, who has the tune."
    :cannot_reach(taker) => "{name} can’t be heard by {taker.title}, who sings next."
  }
}

pub fn gap_count_text(song: Song) -> Text {
  if song.tune.is_empty() { return "No notes" }
  if song.is_whole() { return "No gaps!" }
  "{song.gap_count().with_noun("gap", "gaps")} in {song.tune.size.with_noun("note", "notes")}"
}

pub fn lack_text(lack: Lack) -> Text {
  match lack {
    :too_few_notes => "A verse needs at least two notes. Add some under Compose."
    :gaps(1) => "There’s a gap in the song. Fill it before you send it."
    :gaps(count) => "There are {count} gaps in the song. Fill them before you send it."
  }
}

pub fn unsung_text(count: Int) -> Text {
  "{count.with_noun("syllable has", "syllables have")} no note."
}

// Joins names as in "Ada, Bram and Cleo".
pub fn listed(names: [Text]) -> Text {
  last = names.last() else return ""
  if names.size == 1 { last } else { "{names[..names.size - 1].join(", ")} and {last}" }
}

pub fn notes_text(singer: Singer) -> Text { listed(singer.notes().map(note => "{note.label}")) }

pub fn square_text(village: Village, cell: Cell, has_roses: Bool) -> Text {
  what = match village.plots[cell] {
    :empty => "{village.site.ground[cell].name}"
    :lane if village.site.ground[cell] == :water => "lane, on planks over water"
    :lane => "lane"
    :arch => "echoing arch"
    :cottage(singer) if has_roses => "{singer.title}’s cottage, with roses"
    :cottage(singer) => "{singer.title}’s cottage"
  }

  "{cell_name(cell)}: {what}."
}
