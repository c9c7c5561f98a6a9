// What is kept between visits. Verses go by their titles.
import json { Json }

import ./composition { Composition }
import ./drawing { read_land, read_plots, write_land, write_plots }
import ./postcard { Postcard }
import ./singers { Singer }
import ./snapshot { Snapshot, housed }
import ./verses { Verse, bare_green, green, verses }
import ./village { Site, Village }

// The green comes after the last verse, and is always open.
pub const green_index = verses.size

pub data Progress {
  last_opened: Text = "",
  maps: Map<Text, Text> = Map(),
  // For each verse that has been sung whole, the least lane that it has been done with.
  records: Map<Text, Int> = Map(),
  composition: Composition = Composition {},
  // The green's land. If it can't be read, that's the four trees and the pond.
  land: Text = "",
  roses: List<Singer> = [],
}

pub Progress is Json

// A verse's village before anything is built. Only the green's land can change.
pub fn Progress.start(self, verse: Verse) -> Village {
  if verse.title != green.title { return verse.start }
  bare_green(read_land(@land) else green.start.site.ground)
}

pub fn Progress.own_green(self) -> Verse {
  Verse { ..green, tune: @composition.tune(), start: @start(green) }
}

// A saved map that can't be read, or that breaks the rules of building, counts as none.
pub fn Progress.village(self, verse: Verse) -> Village {
  claim result.site == @start(verse).site
  claim if verse.title != green.title { result.site == verse.start.site }

  start = @start(verse)
  plots = read_plots(@maps.get(verse.title) else "") else return start
  Village(start.site, plots) catch _ { start }
}

pub fn Progress.keep(edit self, title: Str, village: Village) {
  // The village comes back just as it was kept, and nothing else that's saved is touched.
  claim every verse: Verse {
    if verse.title == title and @start(verse).site == village.site { @village(verse) == village }
  }

  claim every other: Text {
    if other != title { @maps.get(other) == old @maps.get(other) }
  }

  claim identical(self, Progress { ..old self, maps: @maps })

  @maps[title] = write_plots(village.plots)
}

pub fn Progress.snapshot(self, verse: Verse) -> Snapshot {
  if verse.title == green.title { return @postcard().snapshot() }
  Snapshot { village: @village(verse), composition: none }
}

pub fn Progress.restore(edit self, verse: Verse, snapshot: Snapshot) {
  spec is_green = verse.title == green.title
  spec site = snapshot.village.site
  spec fits = if is_green {
    site == Site { ..green.start.site, ground: site.ground }
      and snapshot.composition is not none
      and snapshot.roses == housed(snapshot.village.plots, snapshot.roses)
  } else {
    site == verse.start.site and snapshot.composition is none and snapshot.roses.is_empty()
  }

  // The snapshot comes back just as it was, and no other verse's work is touched.
  claim if fits { @snapshot(verse) == snapshot }
  claim every other: Verse {
    if fits and other.title != verse.title { @snapshot(other) == old @snapshot(other) }
  }

  @keep(verse.title, snapshot.village)
  if snapshot.composition is some(composition) {
    @composition = composition
    @land = write_land(snapshot.village.site.ground)
    @roses = snapshot.roses
  }
}

pub fn Progress.postcard(self) -> Postcard {
  built = @village(green)
  Postcard { village: built, composition: @composition, roses: housed(built.plots, @roses) }
}

pub fn Progress.has_own_green(self) -> Bool {
  @village(green) != green.start or @composition != Composition {}
}

pub fn Progress.is_sung(self, verse: Verse) -> Bool { @records.has(verse.title) }

// Whether the verse has been sung with as little lane as its plan has.
pub fn Progress.has_star(self, verse: Verse) -> Bool {
  @records.get(verse.title) is some(lanes) and lanes <= verse.par()
}

pub fn Progress.is_unlocked(self, index: Int) -> Bool {
  // Between the first verse and the green, each is opened by the one before it, and by no other.
  claim if 0 < index < verses.size { result == @records.has(verses[index - 1].title) }
  claim if index == 0 or index == verses.size { result }

  index == 0 or index == green_index or (0 < index < verses.size and @is_sung(verses[index - 1]))
}

pub fn Progress.last_index(self) -> Int {
  claim @is_unlocked(result)

  if @last_opened == green.title { return green_index }
  index = verses.find_where(verse => verse.title == @last_opened) else 0
  if @is_unlocked(index) { index } else { 0 }
}

// Notes that a verse was sung whole. Returns true if that's the first time, or took less lane.
pub fn Progress.record(edit self, title: Str, lanes: Int) -> Bool {
  spec fewest_yet = old @records.get(title)
  claim @records.get(title) == min(lanes, fewest_yet else lanes)
  claim result == (@records.get(title) != fewest_yet)
  claim every other: Text {
    if other != title { @records.get(other) == old @records.get(other) }
  }

  claim identical(self, Progress { ..old self, records: @records })

  if @records.get(title) is some(fewest) and fewest <= lanes { return false }
  @records[title] = lanes
  true
}
