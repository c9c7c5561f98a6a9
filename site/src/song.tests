import ./drawing { read_plots }
import ./grid { cell_count }
import ./tune { parse_tune }
import ./verses { verses }

// How a melody is sung on a map whose first row is this.
fn song_on(row: Str, melody: Str) -> Song {
  plots = read_plots(row.pad_end(cell_count, '.')) else panic("the map is miswritten")
  arrange(plots, parse_tune(melody, "") else panic("the melody is miswritten"))
}

fn obstacle_in(song: Song, at: Int, singer: Singer) -> Obstacle? {
  song.absences(at, [singer]).first()?.obstacle
}

test "a tune goes down a lane and back" {
  song = song_on("a+b+++g", "3 1 4 2 3")
  expect song.chain.map(voice => voice?.title else "-").join(" ") == "Ada Bram Greta Bram Ada"
  expect song.is_whole()
}

expect not song_on("a", "").is_whole()

test "a gap says who is missing, and why" {
  expect obstacle_in(song_on("a", "3 2"), 1, :bram) == :no_cottage
  expect obstacle_in(song_on("a", "3 2"), 1, :ada) is none
  expect obstacle_in(song_on("a", "3 1"), 1, :ada) == :just_sang
  expect obstacle_in(song_on("a++++b", "3 2 3"), 1, :bram) == :cannot_hear(:ada)
  expect obstacle_in(song_on("g..f+j", "4 6 7"), 0, :greta) == :cannot_reach(:finn)
}

test "everyone who could fill a gap has a reason not to" (
  street: [Singer; 6],
  tune: [Syllable; 12],
) {
  row = street.map(singer => singer.name.first_bytes(1)).join("+")
  song = arrange(read_plots(row.pad_end(cell_count, '.')) else panic("it's miswritten"), tune)
  for at, voice in song.chain {
    if voice is none { expect song.absences(at, Singer.all).size >= 2 }
  }
}

// The plans have forks, loops and arches, and clearing squares cuts them into separate hamlets.
test "so does everyone in a branching village" (cleared: [Cell; 12], tune: [Syllable; 16]) {
  for verse in verses {
    var plots = copy verse.plan
    for cell in cleared { plots[cell] = :empty }
    for song in [arrange(plots, verse.tune), arrange(plots, tune)] {
      for at, voice in song.chain {
        if voice is none { expect song.absences(at, Singer.all).size >= 2 }
      }
    }
  }
}
