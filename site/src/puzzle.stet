// A green that's sent for a friend to solve, and the verse that it becomes.
import unicode

import ./grid { Cell, Plots, all_cells, bare_plots, cell_count }
import ./postcard { pack, unpack }
import ./singers { Singer }
import ./snapshot { Snapshot }
import ./song { Song, arrange }
import ./tune { write_melody }
import ./verses { Verse }
import ./village { Site, Village, is_lawful }

pub const untitled = "A Friend's Verse"
const spare_lanes = 4

// The setter's green, whose village is the plan. Whoever wrote the link, it sings the tune whole.
pub type Puzzle { pub readonly original: Snapshot }
  claim @original.composition.tune().size >= 2
  claim arrange(@original.village.plots, @original.composition.tune()).is_whole()

pub type Lack = too_few_notes | gaps(Int)

// What keeps a green that sings this song from being sent.
pub fn lack_of(song: Song) -> Lack? {
  claim (result is none) == (song.tune.size >= 2 and song.is_whole())

  if song.tune.size < 2 { return :too_few_notes }
  if song.is_whole() { none } else { :gaps(song.gap_count()) }
}

// The code for a link.
pub fn send(take original: Snapshot) -> Text {
  if is_blank(original.composition.title) { original.composition.title = untitled }
  pack(original)
}

// Takes only what could have been sent from a green.
pub fn receive(code: Str) -> Puzzle? {
  var original = try unpack(code)

  // This will be saved, so it mustn't keep whatever padding the melody came with.
  original.composition.melody = write_melody(original.composition.tune())
  if is_blank(original.composition.title) { return none }
  if lack_of(arrange(original.village.plots, original.composition.tune())) is not none {
    return none
  }

  Puzzle { original }
}

fn is_blank(title: Str) -> Bool { unicode.trim(title).is_empty() }

pub fn Puzzle.is_same(self, other: Puzzle) -> Bool { @original.is_like(other.original) }

// The plan keeps the rules of building with what the verse provides, and leaves no gaps.
pub spec fn is_solvable(verse: Verse) -> Bool {
  is_lawful(verse.start.site, verse.plan) and arrange(verse.plan, verse.tune).is_whole()
}

pub fn Puzzle.verse(self, id: Str) -> Verse {
  claim result.id == id and result.plan == @original.village.plots
  claim is_solvable(result) and result.par() == @original.village.lanes_laid()

  Verse {
    id,
    title: @original.composition.title,
    air: "a friend’s tune",
    advice: "Your friend’s village sang this with no gaps. Find a way of your own.",
    tune: @original.composition.tune(),
    start: as_found(@original.village, @original.roses),
    plan: @original.village.plots,
  }
}

// What a friend finds of the setter's village.
fn as_found(plan: Village, roses: [Singer]) -> Village {
  claim never panics
  claim is_lawful(result.site, plan.plots)
  claim result.site.ground == plan.site.ground
  claim result.site.lanes == plan.plots.count(plot => plot == :lane) + 4
  claim result.site.arches == plan.plots.count(plot => plot == :arch)
  claim every cell: Cell {
    stands = plan.plots[cell] is :cottage(singer) and roses.has(singer)
    result.plots[cell] == if stands { plan.plots[cell] } else { :empty }
  }

  claim every singer: Singer {
    is_housed = plan.plots.has(:cottage(singer))
    result.site.is_resident(singer) == (is_housed and roses.has(singer))
      and result.site.newcomers.has(singer) == (is_housed and not roses.has(singer))
  }

  var residents = List<(Singer, Cell)>(), plots = bare_plots
  for cell in 0..cell_count {
    invariant every other: Cell {
      stands = other < cell and plan.plots[other] is :cottage(singer) and roses.has(singer)
      plots[other] == if stands { plan.plots[other] } else { :empty }
    }

    invariant every singer: Singer {
      every home: Cell {
        residents.has((singer, home)) == (plots[home] == :cottage(singer))
      }
    }

    if plan.plots[cell] is :cottage(singer) and roses.has(singer) {
      residents.push((singer, cell))
      plots[cell] = :cottage(singer)
    }
  }

  site = Site {
    ground: plan.site.ground,
    residents,
    newcomers: Singer.all.filter(
      singer => plan.plots.has(:cottage(singer)) and not roses.has(singer)
    ),
    lanes: plan.lanes_laid() + spare_lanes,
    arches: plan.plots.count(plot => plot == :arch),
  }

  prove plots.count(plot => plot == :lane) == 0
  prove plots.count(plot => plot == :arch) == 0
  prove is_lawful(site, plots)
  Village(site, plots) catch _ { panic("a part of a lawful village is lawful") }
}
