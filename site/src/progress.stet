// What is kept between visits. Verses go by their ids.
import json { Json }

import ./composition { Composition }
import ./drawing { read_land, read_plots, write_land, write_plots }
import ./puzzle { Puzzle }
import ./shelf { Shelf, is_friends }
import ./singers { Singer }
import ./snapshot { Snapshot, housed }
import ./verses { Verse, bare_green, green, verses }
import ./village { Site, Village }

pub data Progress {
  last_opened: Text = "",
  maps: Map<Text, Text> = Map(),
  // For each verse that has been sung whole, the least lane that it has been done with.
  records: Map<Text, Int> = Map(),
  composition: Composition = Composition {},
  // The green's land. If it can't be read, that's the four trees and the pond.
  land: Text = "",
  roses: List<Singer> = [],
  shelf: Shelf = Shelf {},
}

pub Progress is Json

// A verse's village before anything is built. Only the green's land can change.
pub fn Progress.start(self, verse: Verse) -> Village {
  if verse.id != green.id { return verse.start }
  bare_green(read_land(@land) else green.start.site.ground)
}

pub fn Progress.own_green(self) -> Verse {
  Verse { ..green, tune: @composition.tune(), start: @start(green) }
}

// A saved map that can't be read, or that breaks the rules of building, counts as none.
pub fn Progress.village(self, verse: Verse) -> Village {
  claim result.site == @start(verse).site
  claim if verse.id != green.id { result.site == verse.start.site }

  start = @start(verse)
  plots = read_plots(@maps.get(verse.id) else "") else return start
  Village(start.site, plots) catch _ { start }
}

pub fn Progress.keep(edit self, id: Str, village: Village) {
  // The village comes back just as it was kept, and nothing else that's saved is touched.
  claim every verse: Verse {
    if verse.id == id and @start(verse).site == village.site { @village(verse) == village }
  }

  claim every other: Text {
    if other != id { @maps.get(other) == old @maps.get(other) }
  }

  claim identical(self, Progress { ..old self, maps: @maps })

  @maps[id] = write_plots(village.plots)
}

pub fn Progress.snapshot(self, verse: Verse) -> Snapshot {
  built = @village(verse)
  if verse.id != green.id { return Snapshot { village: built } }
  Snapshot { village: built, composition: @composition, roses: housed(built.plots, @roses) }
}

pub fn Progress.restore(edit self, verse: Verse, snapshot: Snapshot) {
  spec is_green = verse.id == green.id
  spec site = snapshot.village.site
  spec fits = if is_green {
    site == Site { ..green.start.site, ground: site.ground }
      and snapshot.roses == housed(snapshot.village.plots, snapshot.roses)
  } else {
    site == verse.start.site and snapshot == Snapshot { village: snapshot.village }
  }

  // The snapshot comes back just as it was, and no other verse's work is touched.
  claim if fits { @snapshot(verse) == snapshot }
  claim every other: Verse {
    if fits and other.id != verse.id { @snapshot(other) == old @snapshot(other) }
  }

  claim if fits and not is_green { differs_only_in(verse.id, old self, self) }

  @keep(verse.id, snapshot.village)
  if verse.id == green.id {
    @composition = snapshot.composition
    @land = write_land(snapshot.village.site.ground)
    @roses = snapshot.roses
  }
}

pub fn Progress.has_own_green(self) -> Bool {
  @village(green) != green.start or @composition != Composition {}
}

pub fn Progress.is_sung(self, verse: Verse) -> Bool { @records.has(verse.id) }

// Whether the verse has been sung with as little lane as its plan has.
pub fn Progress.has_star(self, verse: Verse) -> Bool {
  @records.get(verse.id) is some(lanes) and lanes <= verse.par()
}

pub fn Progress.is_unlocked(self, index: Int) -> Bool {
  // After the first verse, each is opened by the one before it, and by no other.
  claim if 0 < index < verses.size { result == @records.has(verses[index - 1].id) }
  claim if index == 0 { result }

  index == 0 or (0 < index < verses.size and @is_sung(verses[index - 1]))
}

// The id of the verse to come back to. That's the first, if the one that's wanted can't be opened.
pub fn Progress.resume(self, wanted: Str) -> Text {
  claim every index, verse in verses {
    if result == verse.id { @is_unlocked(index) }
  }

  claim if wanted == green.id or @shelf.puzzle(wanted) is not none { result == wanted }

  is_open = match verses.find_where(verse => verse.id == wanted) {
    some(index) => @is_unlocked(index)
    none => wanted == green.id or @shelf.puzzle(wanted) is not none
  }

  if is_open { wanted } else { verses[0].id }
}

pub fn Progress.is_new_record(self, id: Str, lanes: Int) -> Bool {
  fewest = @records.get(id) else return true
  lanes < fewest
}

// Notes that a verse was sung whole. Returns true if that's the first time, or took less lane.
pub fn Progress.record(edit self, id: Str, lanes: Int) -> Bool {
  spec fewest_yet = old @records.get(id)
  claim @records.get(id) == min(lanes, fewest_yet else lanes)
  claim result == (@records.get(id) != fewest_yet)
  claim every other: Text {
    if other != id { @records.get(other) == old @records.get(other) }
  }

  claim identical(self, Progress { ..old self, records: @records })

  if not @is_new_record(id, lanes) { return false }
  @records[id] = lanes
  true
}

// Adds a friend's verse unless it's there already, and returns its id. Fails if there's no room.
pub fn Progress.shelve(edit self, sent: Puzzle) -> Text {
  spec known = old @shelf.id_of(sent)
  claim fails == (known is none and old @shelf.size() >= 20)
  claim if fails or known is not none { identical(self, old self) }
  claim if succeeds {
    is_friends(result) and differs_only_in(result, old self, self)
  }

  if @shelf.id_of(sent) is some(id) { return id }
  id = @shelf.add(sent)

  // An older page saves without the shelf, which leaves villages and records that belong to
  // nothing.
  @forget(id)
  id
}

pub fn Progress.remove(edit self, id: Str) {
  require is_friends(id)
  claim @is_removed(id) and not @maps.has(id) and not @records.has(id)
  claim differs_only_in(id, old self, self)

  @shelf.codes.retain((other, _) => other != id)
  @forget(id)
}

pub fn Progress.is_removed(self, id: Str) -> Bool { is_friends(id) and not @shelf.codes.has(id) }

fn Progress.forget(edit self, id: Str) {
  _ = @maps.swap_remove(id)
  _ = @records.swap_remove(id)
}

// The green and the seven are among the others that a friend's verse leaves alone.
claim not is_friends(green.id) and every verse in verses { not is_friends(verse.id) }

spec fn differs_only_in(id: Str, before: Progress, after: Progress) -> Bool {
  after.composition == before.composition
    and after.land == before.land
    and after.roses == before.roses
    and every other: Text {
      if other != id {
        after.maps.get(other) == before.maps.get(other)
          and after.records.get(other) == before.records.get(other)
          and after.shelf.codes.get(other) == before.shelf.codes.get(other)
      }
    }
}
