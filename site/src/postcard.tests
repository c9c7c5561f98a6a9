import ./composition { Revision }
import ./grid { Cell, Plot }

test "a postcard unpacks to what was packed" (
  builds: List<(Cell, Plot)>,
  revisions: List<Revision>,
) {
  var card = Postcard { village: green.start, composition: Composition {} }
  for (cell, plot) in builds {
    card.village.build(cell, plot) catch _ {}
  }

  for revision in revisions { card.composition.revise(revision) }
  expect unpack(card.pack()) == card
}

fn forged(map: Str, melody: Str, words: Str) -> Postcard? {
  packed = Packed { map: map.pad_end(77, '.'), composition: Composition { melody, words } }
  unpack(codec.base64_url(json.encode(packed)))
}

test "a postcard that couldn't have been made here is refused" {
  expect forged(".a+b", "1 2", "la") is not none
  expect forged(".ab", "1 2", "la") is none
  expect forged(".a+a", "1 2", "la") is none
  expect forged("", "1 9", "la") is none
  expect forged("", "1 ".repeat(65), "la") is none
  expect forged("", "1", "歌".repeat(600)) is not none
  expect forged("", "1", "a".repeat(601)) is none
  expect unpack(each("", "!", "e30")) is none
}
