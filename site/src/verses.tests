import ./song { arrange }

test "each verse starts with gaps, and its plan is allowed and leaves none" {
  verse = verses[each(0..verses.size)]
  expect not arrange(verse.start.plots, verse.tune).is_whole()
  solved = Village(verse.start.site, verse.plan)
  expect arrange(solved.plots, verse.tune).is_whole()
  expect solved.lanes_left() >= 3
}

test "each tune is longer than the one before" {
  at = each(1..verses.size)
  expect verses[at].tune.size > verses[at - 1].tune.size
}

test "the words end where the melody does" {
  last = verses[each(0..verses.size)].tune.last() else panic("a verse has a tune")
  expect last.text.ends_with(".") or last.text.ends_with("!")
}

test "there's water under a plan's planks, so nothing but a lane can stand there" {
  both_banks = verses[4].start
  plank = each(49, 50)
  expect verses[4].plan[plank] == :lane and both_banks.refusal(plank, :arch) == :too_wet
}

// Villages and records are saved under the ids.
expect Set.of(verses.map(verse => verse.id) + [green.id]).size == verses.size + 1
