import ./absence { absences }
import ./grid { Cell }
import ./samples { song_on }
import ./verses { verses }

test "a tune goes down a lane and back" {
  song = song_on("a+b+++g", "3 1 4 2 3")
  expect song.chain.map(voice => voice?.title else "-").join(" ") == "Ada Bram Greta Bram Ada"
  expect song.is_whole()
}

expect not song_on("a", "").is_whole()

// Who sings each of the first few times through.
fn rounds(first: Song, count: Int) -> Text {
  var song = copy first, sung = List<Text>()
  for _ in 0..count {
    sung.push(song.chain.map(voice => voice?.title else "-").join(" "))
    song = song.again()
  }

  sung.join(" | ")
}

test "a song that can follow itself is sung again by the same people" {
  expect rounds(song_on("a+++h+d", "1 1 5 3"), 2) == "Hugo Ada Hugo Dov | Hugo Ada Hugo Dov"
  expect rounds(song_on("a+b", "3 5 2"), 2) == "Ada - Bram | Ada - Bram"

  // A gap on either side of the join is a breath.
  expect rounds(song_on("a", "3 5"), 3) == "Ada - | Ada - | Ada -"
  expect rounds(song_on("a", "5 3"), 3) == "- Ada | - Ada | - Ada"
  expect rounds(song_on("", "1 2"), 2) == "- - | - -" and rounds(song_on("a", ""), 2) == " | "

  // Hugo has rested longer, but doesn't take over Ada's note.
  expect rounds(song_on("a+b+h", "1 2"), 3) == "Ada Bram | Ada Bram | Ada Bram"
}

test "whoever ends the song doesn't begin it again" {
  expect rounds(arrange(verses[0].plan, verses[0].tune), 3)
    == "Ada Bram Ada Cleo Bram Ada | Cleo Bram Ada Cleo Bram Ada | Cleo Bram Ada Cleo Bram Ada"
  expect rounds(song_on("a", "3"), 4) == "Ada | - | Ada | -"
  expect rounds(song_on("a+b", "3 2 3"), 3) == "Ada Bram Ada | - Bram Ada | - Bram Ada"
}

test "the tune doesn't jump back to a first singer who is out of earshot, even after a gap" {
  expect rounds(song_on("a+b+g", "3 1 4"), 3) == "Ada Bram Greta | - Bram Greta | - Bram Greta"
  expect rounds(song_on("a+b+g", "3 1 4 7"), 2) == "Ada Bram Greta - | - Bram Greta -"
}

test "a song that's shared out afresh goes to whoever has rested longest, however long ago" {
  // All three live on one lane.
  expect rounds(song_on("a+b .+ .h", "1"), 7) == "Ada | Bram | Hugo | Ada | Bram | Hugo | Ada"
}

test "the village looks ahead, so that a gap which it can avoid doesn't come round for ever" {
  expect rounds(song_on("a+c .+ .h", "5 1 2 1"), 4)
    == "Hugo Ada Cleo Hugo | - Ada Cleo Ada | Hugo Ada Cleo Ada | Hugo Ada Cleo Ada"
}

test "the village looks ahead even where a gap now would have spared more later" {
  expect rounds(song_on(". ..d+f ...+ .l++e", "5 3 5 5 5 6 6"), 6).split_text(" | ").list() == [
    "Finn Dov Finn Dov Finn Edie Lark", "- - - - - Lark Edie",
    "Finn Dov Finn Dov Finn Edie Finn", "Dov - Dov Finn Dov Finn Edie",
    "Finn Dov Finn Dov Finn Edie Finn", "Dov - Dov Finn Dov Finn Edie",
  ]

  expect rounds(song_on("...e .l.+ .+++i .k.+ ...g", "2 3 7 4 4"), 4).split_text(" | ").list() == [
    "Lark Kit Ivy Edie Greta", "- - Ivy Greta Edie",
    "Greta - Ivy Greta Edie", "Greta - Ivy Greta Edie",
  ]
}

test "the first time doesn't look ahead, and no time takes an extra gap to spare a later one" {
  expect rounds(song_on("....+d ...a+ ...+++h ...f", "6 1 3"), 4)
    == "Finn Ada Dov | - Ada Dov | - Ada Dov | - Ada Dov"
}

// Rules 1 to 3 for a whole performance, as a listener would check them.
fn is_lawful_by_ear(first: Song, heard: [Singer?]) -> Bool {
  var giver: Singer? = none
  for at, voice in heard {
    singer = voice else continue
    if not singer.knows(first.tune[at % first.tune.size].note) { return false }
    if not first.choir.members.has(singer) or (at > 0 and heard[at - 1] == singer) { return false }
    if giver is some(other)
        and other != singer
        and not first.choir.in_earshot.has((other, singer)) {
      return false
    }

    giver = singer
  }

  true
}

test "five times through keep the rules as one song, and change only if they must" (
  cleared: [Cell; 4],
  tune: [Syllable; 7],
) {
  for verse in verses {
    var plots = copy verse.plan
    for cell in cleared { plots[cell] = :empty }
    for notes in [verse.tune[..], tune[..], tune[..2], tune[..1]] {
      first = arrange(plots, notes)
      can_repeat = is_lawful_by_ear(first, first.chain + first.chain)
      var song = copy first, heard = copy first.chain
      for _ in 0..4 {
        song = song.again()
        heard.extend(song.chain)
        if can_repeat { expect song.chain == first.chain }
        for at, voice in song.chain {
          if voice is none { expect absences(song, at, Singer.all).size >= 2 }
        }
      }

      expect is_lawful_by_ear(first, heard)
    }
  }
}

// Every chain that could follow what has been heard, of those with the fewest gaps.
fn best_after(first: Song, heard: [Singer?]) -> List<List<Singer?>> {
  voices = first.choir.members.map(singer => some(singer)) + [none]
  var chains: List<List<Singer?>> = [[]]
  for _ in first.tune {
    chains = chains
      .flat_map(chain => voices.map(voice => chain + [voice]))
      .filter(chain => is_lawful_by_ear(first, heard + chain))
  }

  fewest = chains.map(gaps_in).min()
  chains.filter(chain => gaps_in(chain) == fewest)
}

fn gaps_in(chain: [Singer?]) -> Int { chain.count(voice => voice is none) }

// The README's rule for sharing out afresh, by trying every chain.
fn slowly_shared_out(first: Song, heard: [Singer?]) -> List<Singer?> {
  best_after(first, heard).min_by(chain => {
    var last_sang = List<Int>()
    for at, voice in chain {
      // A gap comes after every singer, and those who haven't sung yet go by their names.
      last_sang.push(match voice {
        some(singer) =>
          (heard + chain[..at]).find_last_where(it => it == singer) else (Int(singer) - 12)
        none => Int.max_value()
      })
    }

    (gaps_in(best_after(first, heard + chain)[0]), last_sang)
  }) else panic("a chain of gaps can always be sung")
}

test "each time that's shared out afresh is the one that trying every chain finds" (
  street: [Singer; 5],
  picks: [u8; 5],
) {
  set_time_limit(120s)
  known = street.flat_map(singer => singer.notes())
  melody = picks.map(pick => "{Int(known[Int(pick) % known.size]) + 1}").join(" ")
  first = song_on(street.map(singer => singer.name.first_bytes(1)).join("+"), melody)
  var song = copy first, heard = copy first.chain
  for _ in 0..3 {
    next = song.again()
    if next.chain != song.chain or not is_lawful_by_ear(first, heard + song.chain) {
      expect next.chain == slowly_shared_out(first, heard)
    }

    heard.extend(next.chain)
    song = next
  }
}
