test "a note's length stays between half a beat and four" {
  var composition = Composition { melody: "3 5:7", words: "" }
  for _ in 0..3 { composition.revise(:lengthen) }
  expect composition.melody == "3:2 5:8"
  for _ in 0..9 { composition.revise(:shorten) }
  expect composition.melody == "3:2 5:1"
}

test "a tune stops growing at 64 notes" {
  var composition = Composition {}
  for _ in 0..70 { composition.revise(:add(:la)) }
  expect composition.tune().size == 64
}

test "a melody can be read after any revisions" (revisions: List<Revision>) {
  var composition = Composition {}
  for revision in revisions { composition.revise(revision) }
  expect parse_tune(composition.melody, composition.words) is not none
}

test "words stop growing at 600 letters, in any alphabet" {
  letter = each("a", "я", "歌", "🎵")
  var composition = Composition {}
  composition.revise(:reword(letter.repeat(600)))
  composition.revise(:reword("o" + letter.repeat(600)))
  expect composition.words == letter.repeat(600)
}
