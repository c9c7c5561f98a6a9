import ./grid { Plot, all_cells }
import ./samples { brook, green_code, green_save, received, verse_code }
import ./snapshot { Snapshot }
import ./verses { green }
import ./village { Ground }

test "whatever green is sent, its plan can be built a square at a time, and sings whole" (
  builds: List<(Cell, Plot)>,
  shapings: List<(Cell, Ground)>,
  marked: List<Singer>,
) {
  // Nothing is built over the third row, so that the song is often whole.
  var made = brook().snapshot(green)
  for (cell, plot) in builds {
    if cell / 11 != 2 {
      made.build(cell, plot) catch _ {}
    }
  }

  for (cell, ground) in shapings {
    made.village.shape(cell, ground) catch _ {}
  }

  for singer in marked { made.toggle_roses(singer) }
  puzzle = receive(send(made))
  expect (puzzle is not none) == arrange(made.village.plots, made.composition.tune()).is_whole()

  verse = puzzle?.verse("any") else return
  var village = copy verse.start
  for cell in all_cells { village.build(cell, verse.plan[cell]) }
  expect village.plots == made.village.plots and village.site.ground == made.village.site.ground
  expect arrange(village.plots, verse.tune).is_whole() and village.lanes_laid() == verse.par()
  expect village.lanes_left() == 4 and village.arches_left() == 0
}

test "a blank title is sent as A Friend's Verse, so a link that has one is forged" {
  var save = brook()
  save.composition.title = each("", "  ", "\u{a0}\u{3000}")
  expect received(save).verse("any").title == "A Friend's Verse"
  expect receive(green_code(save)) is none
}

test "a link needs two notes and no gaps" {
  expect receive(verse_code(green_save("a+b", "1 1"))) is not none
  expect receive(verse_code(green_save("a+b", each("", "1", "1 1 5")))) is none
  expect receive(verse_code(green_save("a.b", "1 1"))) is none
}

test "a link can't have more lane or arches than a green" {
  (plot, room) = each((Plot.lane, 26), (Plot.arch, 5))
  var made = brook().snapshot(green)
  made.village = Village(Site { ..made.village.site, lanes: 99, arches: 99 }, made.village.plots)
  for cell in 39..39 + room { made.village.build(cell, plot) }
  expect receive(send(made)) is not none
  made.village.build(70, plot)
  expect receive(send(made)) is none
}

test "two verses are the same only if title, land, tune, words, roses and plan all are" {
  var save = brook()
  first = received(save)
  save.composition.melody = "1:2   1 5:2 3"
  expect received(save).is_same(first) and received(save).original == first.original
  var village = save.village(green)
  match each(0..8) {
    0 => save.composition.title = "The brook"
    1 => village.shape(60, :tree)
    2 => save.composition.melody = "1 1 5 3:3"
    3 => save.composition.melody = "1 1 5 5"
    4 => save.composition.words += " unsung"
    5 => save.roses = [:hugo]
    6 => village.build(60, :lane)
    else => village.build(60, :cottage(:kit))
  }

  save.restore(green, Snapshot { ..save.snapshot(green), village })
  expect not received(save).is_same(first)
}
