import ./grid { Cell }
import ./samples { plots_of, song_on }
import ./song { arrange }
import ./tune { Syllable }
import ./verses { verses }

fn obstacle_in(song: Song, at: Int, singer: Singer) -> Obstacle? {
  absences(song, at, [singer]).first()?.obstacle
}

test "a gap says who is missing, and why" {
  expect obstacle_in(song_on("a", "3 2"), 1, :bram) == :no_cottage
  expect obstacle_in(song_on("a", "3 2"), 1, :ada) is none
  expect obstacle_in(song_on("a", "3 1"), 1, :ada) == :just_sang
  expect obstacle_in(song_on("a++++b", "3 2 3"), 1, :bram) == :cannot_hear(:ada)
  expect obstacle_in(song_on("g..f+j", "4 6 7"), 0, :greta) == :cannot_reach(:finn)
}

test "a gap that comes of going round has its reason too" {
  expect obstacle_in(song_on("a+b", "3 2 3").again(), 0, :ada) == :just_sang
  expect obstacle_in(song_on("a+b+g", "3 1 4").again(), 0, :ada) == :cannot_hear(:greta)
}

test "everyone who could fill a gap has a reason not to" (
  street: [Singer; 6],
  tune: [Syllable; 12],
) {
  row = street.map(singer => singer.name.first_bytes(1)).join("+")
  song = arrange(plots_of(row), tune)
  for at, voice in song.chain {
    if voice is none { expect absences(song, at, Singer.all).size >= 2 }
  }
}

// The plans have forks, loops and arches, and clearing squares cuts them into separate hamlets.
test "in a branching village, everyone who could fill a gap has a reason not to" (
  cleared: [Cell; 12],
  tune: [Syllable; 16],
) {
  for verse in verses {
    var plots = copy verse.plan
    for cell in cleared { plots[cell] = :empty }
    for song in [arrange(plots, verse.tune), arrange(plots, tune)] {
      for at, voice in song.chain {
        if voice is none { expect absences(song, at, Singer.all).size >= 2 }
      }
    }
  }
}
