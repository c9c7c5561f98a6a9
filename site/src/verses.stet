// The verses, in order. Each has a longer tune than the last, and its own corner of the village.
import ./drawing { ground_of, marks_of, read_plots }
import ./grid { Cell, Plots, bare_plots, cell_count }
import ./singers { Singer }
import ./tune { Syllable, parse_tune }
import ./village { Ground, Land, Site, Village }

pub data Verse {
  // What its village, record and history go by. For the seven and the green, that's the title.
  id: Text,
  title: Text,
  air: Text,
  advice: Text,
  tune: List<Syllable>,
  // The village as the player finds it.
  start: Village,
  // One way to sing the verse whole, with the fewest lanes that we know of.
  plan: Plots,
}

// How much lane the plan takes.
pub fn Verse.par(self) -> Int { @plan.count(plot => plot == :lane) }

// Each map shows its verse solved, in the marks of drawing.stet.
pub const verses: List<Verse> = [
  verse(
    title: "Three Doors",
    air: "the air of Hot Cross Buns",
    advice: "Ada can’t sing this alone. Give Bram and Cleo a cottage each, and join the doors with lane. A voice carries three squares.",
    melody: "3 2 1:4 3 2 1:4",
    words: "Who lives here? Come and sing.",
    lanes: 8,
    arches: 0,
    map: """
      ^^.......^^
      ^.........^
      ......b....
      ....A++....
      ......c....
      ~~.......^.
      ~~~.....^^^
      """,
  ),
  verse(
    title: "The Millpond",
    air: "the air of Au clair de la lune",
    advice: "Nobody sings twice running, so a repeated note takes two singers. A lane can cross the water on planks.",
    melody: "1 1 1 2 3:4 2:4 1 3 2 2 1:8",
    words: "Round the lit-tle mill-pond, hand the tune a-long.",
    lanes: 11,
    arches: 0,
    map: """
      ^^....^...^
      ^..B+...l.^
      ....+=h++..
      ....~~~+g..
      ^....~.+..^
      ^......K..^
      ^^^...^..^^
      """,
  ),
  verse(
    title: "Echo Hill",
    air: "the air of Joy to the World",
    advice: "The tune runs down the scale, and then has to leap. An arch makes a voice new, so that it carries three squares more.",
    melody: "8:4 7:3 6:1 5:6 4 3:4 2:4 1:6 5 6:6 6 7:6 7 8:8",
    words: "Down from the hill the ech-o falls, and climbs back up a-gain.",
    lanes: 12,
    arches: 1,
    map: """
      ^...^^....^
      .L++.^.....
      ...+I+b^+K.
      ...^.++*+..
      ^...^.h.a..
      .........~.
      ^^......~~~
      """,
  ),
  verse(
    title: "Goose Mere",
    air: "the air of Dvořák’s Largo",
    advice: "Ada and Greta live a long way apart. Look at which notes come next to theirs, and house those singers in between.",
    melody: "3:3 5:1 5:4 3:3 2:1 1:4 2:3 3:1 5:3 3:1 2:8 3:3 5:1 5:4 3:3 2:1 1:4 2 3 2:3 1:1 1:8",
    words: "Lan-terns lit, ket-tles on, geese a-cross the mere. Leave your door on the latch, some-one’s sing-ing near.",
    lanes: 12,
    arches: 1,
    map: """
      ^^..~~~...^
      ^...~~~....
      .A+..~j.d..
      ..+h+++*+..
      .^......+^.
      .....^..+G.
      ^....^^...^
      """,
  ),
  verse(
    title: "Both Banks",
    air: "the air of London Bridge",
    advice: "The river is two planks wide, and nothing else can stand in it. One arch can hand a voice on to another.",
    melody: "5:3 6:1 5 4 3 4 5:4 2 3 4:4 3 4 5:4 5:3 6:1 5 4 3 4 5:4 2:4 5:4 3 1:6",
    words: "Lay a plank from bank to bank, one by one, two by two. Throw a note a-cross the stream. Catch it, neigh-bor!",
    lanes: 12,
    arches: 2,
    map: """
      ^...~~....^
      ....~~.....
      .H..~~..^..
      .+...~~.l..
      ^++*+==*++.
      ..^j.~~e.A.
      ^^...~~~..^
      """,
  ),
  verse(
    title: "The Orchard",
    air: "the air of Brahms’s Lullaby",
    advice: "A lullaby that wanders over nearly the whole scale. An arch at a fork serves every lane that meets there.",
    melody: "3:1 3:1 5:4 3:1 3:1 5:4 3:1 5:1 8 7:3 6:1 6 5 2:1 3:1 4 2 2:1 3:1 4:4 2:1 4:1 7:1 6:1 5 7 8:6",
    words: "Ap-ples sleep, pears are still, and the moon’s on the or-chard. Hush the hens now, bank the fire, pass the last note soft-ly on.",
    lanes: 14,
    arches: 2,
    map: """
      ^.j^e.h^..^
      .+++*++++C.
      .A.^i.*^...
      .....^+....
      ...^..+^...
      ......+G...
      ^^...^...^^
      """,
  ),
  verse(
    title: "Every Door",
    air: "the air of the Ode to Joy",
    advice: "The high notes live west of the brook, and the low ones east. The tune has to cross over, and come back.",
    melody: "3 3 4 5 5 4 3 2 1 1 2 3 3:3 2:1 2:4 3 3 4 5 5 4 3 2 1 1 2 3 2:3 1:1 1:6",
    words: "None of us knows all the mu-sic, each of us a note or two. O-pen ev-ery door this eve-ning, I will hand the song to you.",
    lanes: 13,
    arches: 2,
    map: """
      ^...~...^^^
      .F..~....B.
      .+..~~...*.
      ^++*+=e+k+l
      .+....~..+^
      .J.^..~..A.
      ^...^.~~..^
      """,
  ),
]

// Where the player writes the tune. Its map only says who comes, and solves nothing.
pub const green: Verse = verse(
  title: "The Green",
  air: "a tune of your own",
  advice: "Everyone has come. Write them something to sing.",
  melody: "",
  words: "",
  lanes: 30,
  arches: 5,
  map: """
    ^.........^
    ..a.b.c.d..
    ...........
    .e.f.~.g.h.
    ...........
    ..i.j.k.l..
    ^.........^
    """,
)

// The green with nothing built, on land that the player has shaped.
pub fn bare_green(land: Land) -> Village {
  claim result.site == Site { ..green.start.site, ground: land } and result.plots == bare_plots

  Village(Site { ..green.start.site, ground: land }, bare_plots) catch _ {
    panic("an empty green keeps the rules on any land")
  }
}

fn verse(
  title: Str,
  air: Str,
  advice: Str,
  melody: Str,
  words: Str,
  lanes: Int,
  arches: Int,
  map: Str,
) -> Verse {
  tune = parse_tune(melody, words) else panic("a verse's melody is miswritten")
  plan = read_plots(map) else panic("a verse's map is miswritten")
  Verse { id: title, title, air, advice, tune, start: unbuilt(map, plan, lanes, arches), plan }
}

// The village of a map, with nothing in it but its residents' cottages.
fn unbuilt(map: Str, plan: Plots, lanes: Int, arches: Int) -> Village {
  var site = Site {
    ground: [Ground.grass; cell_count],
    residents: [],
    newcomers: [],
    lanes,
    arches,
  }

  var plots = bare_plots
  for cell, mark in marks_of(map) {
    site.ground[cell] = ground_of(mark)
    :cottage(singer) = plan[cell] else continue
    if mark is 'A'..='Z' {
      site.residents.push((singer, cell))
      plots[cell] = plan[cell]
    } else {
      site.newcomers.push(singer)
    }
  }

  Village(site, plots) catch _ { panic("a verse's residents break the rules of building") }
}
