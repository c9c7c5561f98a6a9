import ./composition { Revision }
import ./grid { Cell, Plot }
import ./samples { map_of }
import ./village { Ground }

test "a postcard unpacks to what was packed" (
  builds: List<(Cell, Plot)>,
  revisions: List<Revision>,
  shapings: List<(Cell, Ground)>,
  roses: List<Singer>,
) {
  var made = Snapshot { village: green.start, composition: Composition {} }
  for (cell, plot) in builds {
    made.village.build(cell, plot) catch _ {}
  }

  for (cell, ground) in shapings {
    made.village.shape(cell, ground) catch _ {}
  }

  made.roses = housed(made.village.plots, roses)
  for revision in revisions { made.composition.revise(revision) }
  expect unpack(pack(made)) == made
}

fn forged(map: Str, melody: Str, words: Str) -> Snapshot? {
  packed = Packed { map: map_of(map), composition: Composition { melody, words } }
  unpack(codec.base64_url(json.encode(packed)))
}

test "a postcard that couldn't have been made here is refused" {
  expect forged(".a+b", "1 2", "la") is not none
  expect forged(".ab", "1 2", "la") is none
  expect forged(".a+a", "1 2", "la") is none
  expect forged("", "1 9", "la") is none
  expect forged("", "1 ".repeat(65), "la") is none
  expect forged("", "1", "歌".repeat(600)) is not none
  expect forged("", "1", "a".repeat(601)) is none
  expect unpack(each("", "!", "e30")) is none
}

fn forged_setting(land: Str, roses: List<Singer> = [], title: Str = "") -> Snapshot? {
  packed = Packed {
    map: map_of("a+*"),
    composition: Composition { title },
    land: map_of(land),
    roses,
  }

  unpack(codec.base64_url(json.encode(packed)))
}

test "a postcard with land, roses or a title that couldn't have been made here is refused" {
  expect forged_setting(".~.^", roses: [:ada], title: "歌".repeat(30)) is not none
  expect forged_setting(each("~", "^", ".^", "..~", "...?", ".".repeat(78))) is none
  expect forged_setting("", roses: [:ada, each(Singer.ada, Singer.bram)]) is none
  expect forged_setting("", title: each("W".repeat(31), "Two\nlines")) is none
}
