import ./progress { Progress }
import ./samples {
  brook, brook_code, brook_received, green_save, shelf_save, shelf_titles, verse_code,
}
import ./verses { green, verses }

type Number = Int where 1 <= it <= 24
type Errand = follow_link(Number) | remove(Number)

const nearly_full = 18

test "a shelf agrees with a plain list of titles, and never uses an id twice" (
  errands: [Errand; 8],
) {
  var save = shelf_save(nearly_full), model = shelf_titles(save), used = save.shelf.codes.keys()
  for errand in errands {
    match errand {
      :follow_link(number) => {
        title = "Brook {25 - number}"
        if model.find(title) is some(at) {
          expect save.shelve(brook_received(title)) == save.shelf.codes.keys()[at]
        } else if model.size == 20 {
          expect save.shelve(brook_received(title)) fails ShelfFull {}
        } else {
          id = save.shelve(brook_received(title))
          expect not used.has(id)
          used.push(id)
          model.push(title)
        }
      }
      :remove(from_end) => if from_end <= model.size {
        save.remove(save.shelf.codes.keys()[model.size - from_end])
        _ = model.remove(model.size - from_end)
      }
    }
  }

  expect shelf_titles(save) == model
}

test "a saved verse that couldn't have been sent counts as none, and takes no room" {
  var save = shelf_save(20)
  save.shelf.codes["friend 1"] = each("nonsense", verse_code(green_save("a.b", "1 1")))
  expect shelf_titles(save).size == 19
  _ = save.shelve(brook_received("New"))
  expect shelf_titles(save).first() == "Brook 2" and shelf_titles(save).last() == "New"
}

test "a saved verse can't take the place of the green or of one of the seven" {
  var save = Progress {}
  save.shelf.codes[each(green.id, verses[0].id)] = brook_code()
  expect shelf_titles(save).is_empty()
}

test "a new verse gets nothing of another's, though the save has lost count" {
  var save = shelf_save(1)
  save.shelf.last_number = 0
  save.keep("friend 2", brook().village(green))
  _ = save.record("friend 2", 4)
  _ = save.shelve(brook_received("New"))
  verse = save.shelf.verses()[1]
  expect shelf_titles(save) == ["Brook 1", "New"]
  expect save.village(verse) == verse.start and not save.is_sung(verse)
}
