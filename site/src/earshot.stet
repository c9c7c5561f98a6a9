// How far a voice carries. It follows the lanes, fading with each square, and an arch makes it new.
import ./grid { Cell, Plots, cell_count, neighbors, share_a_side }

// How many squares of plain lane a voice can cross in a row.
pub const earshot = 3

// A voice can go this way from `home`, which is the route's first square.
pub spec fn carries(plots: Plots, home: Cell, route: [Cell]) -> Bool {
  route.size > 0 and route[0] == home and every at in 1..route.size {
    share_a_side(route[at - 1], route[at])
      and (plots[route[at]] == :lane or plots[route[at]] == :arch)
      and lanes_since_echo(plots, route, at) <= 3
  }
}

spec fn lanes_since_echo(plots: Plots, route: [Cell], at: Int) -> Int {
  require 0 <= at < route.size
  claim result >= 0

  if at == 0 or plots[route[at]] == :arch { 0 } else { 1 + lanes_since_echo(plots, route, at - 1) }
}

// The route carries a voice from one cottage to the side of another.
pub spec fn joins(plots: Plots, from: Cell, to: Cell, route: [Cell]) -> Bool {
  carries(plots, from, route) and share_a_side(route[route.size - 1], to)
}

// A voice that has got as far as `cell` by `route`, and has faded for this many squares.
pub data Voice { cell: Cell, faded: Int, route: List<Cell> }

// Everywhere that a voice from `home` gets to, nearest first. A square is listed again if a longer
// way, through an arch, brings the voice there louder.
pub fn spread(plots: Plots, home: Cell) -> List<Voice> {
  claim is_spread(plots, home, result, result.size)
  claim terminates

  var voices: List<Voice> = [Voice { cell: home, faded: 0, route: [home] }], next = 0
  while next < voices.size {
    // The voices before `next` have been passed on, so when none is left, no route has been missed.
    invariant is_spread(plots, home, voices, next)
    decreases voices.size - next + unheard(voices)

    voice = copy voices[next]
    pass_on(plots, home, voice, edit voices)
    next += 1
  }

  voices
}

// Takes a voice one square further in each direction.
fn pass_on(plots: Plots, home: Cell, voice: Voice, edit voices: List<Voice>) {
  proved require is_true(plots, home, voice)
    and every other in voices { is_true(plots, home, other) }
  claim (old voices).is_prefix_of(voices) and every other in voices { is_true(plots, home, other) }
  claim is_passed_on(plots, voice, voices)
  claim voices.size + unheard(voices) <= (old voices).size + unheard(old voices)

  sides = neighbors(voice.cell)
  for at, cell in sides {
    invariant (old voices).is_prefix_of(voices)
      and every other in voices { is_true(plots, home, other) }
    invariant every side in sides[..at] { is_passed_to(plots, voice, side, voices) }

    faded = if plots[cell] == :arch { 0 } else { voice.faded + 1 }
    if plots[cell].is_paved() and faded <= earshot and not is_heard(voices, cell, faded) {
      spec before = voices
      voices.push(Voice { cell, faded, route: voice.route + [cell] })
      proof hears_more(before, voices, cell, faded, cell_count * 4)
    }
  }
}

// Whether one of these voices is at `cell` already, and at least this loud.
fn is_heard(voices: [Voice], cell: Cell, faded: Int) -> Bool {
  voices.any(voice => voice.cell == cell and voice.faded <= faded)
}

// The shortest way from one cottage to another, or none if it's out of earshot.
pub fn route_between(plots: Plots, from: Cell, to: Cell) -> List<Cell>? {
  claim match result {
    some(route) => joins(plots, from, to, route)
    none => every route: List<Cell> { not joins(plots, from, to, route) }
  }

  doorsteps = neighbors(to)
  voices = spread(plots, from)
  prove every route: List<Cell> {
    if carries(plots, from, route) { voices.any(voice => voice.cell == route[route.size - 1]) }
  } by {
    misses_no_route(plots, from, voices, route, route.size - 1)
  }

  voices.first_where(voice => doorsteps.has(voice.cell))?.route
}

// The rest of this file is the proof.

spec fn is_true(plots: Plots, home: Cell, voice: Voice) -> Bool {
  carries(plots, home, voice.route)
    and voice.cell == voice.route[voice.route.size - 1]
    and voice.faded == lanes_since_echo(plots, voice.route, voice.route.size - 1)
}

spec fn is_passed_on(plots: Plots, voice: Voice, voices: [Voice]) -> Bool {
  every cell: Cell {
    if share_a_side(voice.cell, cell) { is_passed_to(plots, voice, cell, voices) }
  }
}

spec fn is_passed_to(plots: Plots, voice: Voice, cell: Cell, voices: [Voice]) -> Bool {
  match plots[cell] {
    :arch => is_heard(voices, cell, 0)
    :lane if voice.faded < earshot => is_heard(voices, cell, voice.faded + 1)
    else => true
  }
}

// Every voice is real, the first is at home, and the first `done` of them have been passed on.
spec fn is_spread(plots: Plots, home: Cell, voices: [Voice], done: Int) -> Bool {
  0 <= done <= voices.size
    and is_heard(voices, home, 0)
    and (every voice in voices { is_true(plots, home, voice) })
    and every at in 0..done { is_passed_on(plots, voices[at], voices) }
}

proof fn misses_no_route(plots: Plots, home: Cell, voices: [Voice], route: [Cell], at: Int) {
  require is_spread(plots, home, voices, voices.size) and carries(plots, home, route)
  require 0 <= at < route.size
  claim voices.any(voice => {
    voice.cell == route[at] and voice.faded <= lanes_since_echo(plots, route, at)
  })

  if at > 0 { misses_no_route(plots, home, voices, route, at - 1) }
}

// How many of the pairs of a square and a loudness no voice has reached. Each new voice reaches
// one, which is why a ring of arches doesn't echo forever.
spec fn unheard(voices: [Voice]) -> Int { unheard_below(voices, cell_count * 4) }

spec fn unheard_below(voices: [Voice], pairs: Int) -> Int {
  require 0 <= pairs <= cell_count * 4
  claim result >= 0

  if pairs == 0 { return 0 }
  pair = pairs - 1
  unheard_below(voices, pair) + (if is_heard(voices, pair / 4, pair % 4) { 0 } else { 1 })
}

proof fn hears_more(before: [Voice], after: [Voice], cell: Cell, faded: Int, pairs: Int) {
  require before.is_prefix_of(after) and 0 <= faded < 4 and 0 <= pairs <= cell_count * 4
  require is_heard(after, cell, faded) and not is_heard(before, cell, faded)
  claim unheard_below(after, pairs) + (if cell * 4 + faded < pairs { 1 } else { 0 })
    <= unheard_below(before, pairs)

  if pairs > 0 { hears_more(before, after, cell, faded, pairs - 1) }
}
