// A choir in which each of these pairs hear one another.
fn choir_of(members: [Singer], pairs: [(Singer, Singer)]) -> Choir {
  Choir { members, in_earshot: pairs.flat_map(((a, b)) => [(a, b), (b, a)]) }
}

fn sung(choir: Choir, notes: [Note]) -> Text {
  best_chain(choir, notes).map(voice => voice?.title else "-").join(" ")
}

expect sung(choir_of([], []), [:doh, :re]) == "- -"
expect sung(choir_of([:ada], []), []) == ""

test "someone who sings alone has to breathe" {
  expect sung(choir_of([:ada], []), [:doh, :mi, :doh, :re]) == "Ada - Ada -"
}

test "a gap doesn't carry the tune out of earshot" {
  expect sung(choir_of([:bram, :finn], []), [:doh, :fa, :sol, :fa, :la]) == "- - Finn - Finn"
}

test "the first to know a note is passed over, if the tune would be stuck with them" {
  choir = choir_of([:ada, :bram, :hugo, :finn], [(:ada, :bram), (:hugo, :finn)])
  expect sung(choir, [:doh, :la]) == "Hugo Finn"
}

test "a gap is left early, if that saves two later" {
  choir = choir_of([:bram, :finn, :jun], [(:finn, :jun)])
  expect sung(choir, [:doh, :la, :ti]) == "- Finn Jun"
}

test "a note that several could sing goes to whoever has rested longest" {
  choir = choir_of([:ada, :bram, :hugo], [(:ada, :bram), (:bram, :hugo), (:hugo, :ada)])
  expect sung(choir, [:doh, :doh, :doh, :doh, :doh]) == "Ada Bram Hugo Ada Bram"
}

// A choir in which everyone hears everyone.
fn huddle(members: [Singer]) -> Choir {
  choir_of(members, members.flat_map(a => members.filter(b => a != b).map(b => (a, b))))
}

test "rest is counted from a singer's latest note, and not from their first or by how many" {
  choir = huddle([:ada, :bram, :hugo, :edie])
  expect sung(choir, [:re, :mi, :fa, :mi, :sol, :re, :fa, :doh])
    == "Bram Ada Edie Ada Hugo Bram Edie Ada"
  expect sung(choir, [:mi, :sol, :re, :mi, :fa, :doh]) == "Ada Hugo Bram Ada Edie Hugo"
}

test "whoever has the tune through a gap gives way to someone more rested" {
  expect sung(huddle([:ada, :hugo]), [:sol, :mi, :fa, :doh]) == "Hugo Ada - Hugo"
}

test "whoever has rested longest is passed over, if they're needed next or can't hear" {
  expect sung(huddle([:ada, :bram, :hugo]), [:sol, :re, :mi, :doh, :sol])
    == "Hugo Bram Ada Bram Hugo"
  street = choir_of([:hugo, :bram, :ada], [(:hugo, :bram), (:bram, :ada)])
  expect sung(street, [:sol, :re, :mi, :doh]) == "Hugo Bram Ada Bram"
}

test "someone who can sing only one of two notes takes the first" {
  expect sung(choir_of([:ada], []), [:doh, :mi]) == "Ada -"
}

test "if someone has the tune already, the first note needs their breath or their earshot" {
  street = choir_of([:ada, :bram, :cleo], [(:ada, :bram), (:bram, :cleo)])
  expect sung(Choir { ..street, holder: :winded(:ada) }, [:mi, :re]) == "- Bram"
  expect sung(Choir { ..street, holder: :rested(:ada) }, [:mi, :re]) == "Ada Bram"
  expect sung(Choir { ..street, holder: :winded(:bram) }, [:mi, :re]) == "Ada Bram"
  expect sung(Choir { ..street, holder: :rested(:cleo) }, [:mi, :re]) == "Cleo Bram"
}

// Tries every chain.
fn slowly_fewest(choir: Choir, notes: [Note], giver: Singer?, was_gap: Bool) -> Int {
  note = notes.first() else return 0
  var fewest = 1 + slowly_fewest(choir, notes[1..], giver, true)
  for singer in choir.members {
    can_take = match giver {
      none => true
      some(other) if other == singer => was_gap
      some(other) => choir.in_earshot.has((other, singer))
    }

    if can_take and singer.notes().has(note) {
      fewest = min(fewest, slowly_fewest(choir, notes[1..], singer, false))
    }
  }

  fewest
}

test "trying every chain finds none with fewer gaps" (pairs: [(Singer, Singer)], tune: [Note; 8]) {
  members = Singer.all.filter(singer => pairs.any(((a, b)) => a == singer or b == singer))
  choir = choir_of(members, pairs)
  found = best_chain(choir, tune).count(voice => voice is none)
  expect found == slowly_fewest(choir, tune, none, false)
}

test "when someone has the tune already, trying every chain finds none with fewer gaps" (
  pairs: [(Singer, Singer)],
  tune: [Note; 8],
  was_gap: Bool,
) {
  members = Singer.all.filter(singer => pairs.any(((a, b)) => a == singer or b == singer))
  giver = members.first() else return
  holder = if was_gap { Holder.rested(giver) } else { Holder.winded(giver) }
  found = best_chain(Choir { ..choir_of(members, pairs), holder }, tune)
  expect found.count(voice => voice is none)
    == slowly_fewest(choir_of(members, pairs), tune, giver, was_gap)
}
