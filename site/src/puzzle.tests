import ./grid { Plot, all_cells }
import ./playing { brook, green_save }
import ./village { Ground }

fn received(card: Postcard) -> Puzzle { receive(send(card)) else panic("it can be sent") }

test "whatever green is sent, its plan can be built a square at a time, and sings whole" (
  builds: List<(Cell, Plot)>,
  shapings: List<(Cell, Ground)>,
  marked: List<Singer>,
) {
  // Nothing is built over the third row, so that the song is often whole.
  var made = brook().postcard().snapshot()
  for (cell, plot) in builds {
    if cell / 11 != 2 {
      made.build(cell, plot) catch _ {}
    }
  }

  for (cell, ground) in shapings {
    made.village.shape(cell, ground) catch _ {}
  }

  for singer in marked { made.toggle_roses(singer) }
  card = Postcard { ..brook().postcard(), village: made.village, roses: made.roses }
  puzzle = receive(send(card))
  expect (puzzle is not none) == arrange(made.village.plots, card.composition.tune()).is_whole()

  verse = puzzle?.verse("any") else return
  var village = copy verse.start
  for cell in all_cells { village.build(cell, verse.plan[cell]) }
  expect village.plots == made.village.plots and village.site.ground == made.village.site.ground
  expect arrange(village.plots, verse.tune).is_whole() and village.lanes_laid() == verse.par()
  expect village.lanes_left() == 4 and village.arches_left() == 0
}

test "a blank title is sent as A Friend's Verse, so a link that has one is forged" {
  var card = brook().postcard()
  card.composition.title = each("", "  ", "\u{a0}\u{3000}")
  expect received(card).verse("any").title == "A Friend's Verse"
  expect receive(card.pack()) is none
}

test "a link needs two notes and no gaps" {
  expect receive(send(green_save("a+b", "1 1").postcard())) is not none
  expect receive(send(green_save("a+b", each("", "1", "1 1 5")).postcard())) is none
  expect receive(send(green_save("a.b", "1 1").postcard())) is none
}

test "a link can't have more lane or arches than a green" {
  (plot, room) = each((Plot.lane, 26), (Plot.arch, 5))
  var card = brook().postcard()
  card.village = Village(Site { ..card.village.site, lanes: 99, arches: 99 }, card.village.plots)
  for cell in 39..39 + room { card.village.build(cell, plot) }
  expect receive(send(card)) is not none
  card.village.build(70, plot)
  expect receive(send(card)) is none
}

test "two verses are the same only if title, land, tune, words, roses and plan all are" {
  var card = brook().postcard()
  first = received(card)
  card.composition.melody = "1:2   1 5:2 3"
  expect received(card).is_same(first) and received(card).card == first.card
  match each(0..8) {
    0 => card.composition.title = "The brook"
    1 => card.village.shape(60, :tree)
    2 => card.composition.melody = "1 1 5 3:3"
    3 => card.composition.melody = "1 1 5 5"
    4 => card.composition.words += " unsung"
    5 => card.roses = [:hugo]
    6 => card.village.build(60, :lane)
    else => card.village.build(60, :cottage(:kit))
  }

  expect not received(card).is_same(first)
}
