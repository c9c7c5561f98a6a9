import test_tabs { css, open_tab }

import ./drawing { write_plots }
import ./playing { Ear, house, open_saved, squares_of }
import ./progress { Progress }
import ./samples { planned_save }
import ./speaker { Speaker }
import ./verses { verses }

with test_tabs, Speaker = Ear {}

test "hints come one at a time, and each is rubbed out when it's followed" {
  tab = open_tab("/")
  tab.click("Hint")
  expect squares_of(tab, ".chalk") == "G3" and tab.texts(css(".chalk text")) == ["Bram"]
  tab.click("Hint")
  tab.click("Hint")
  expect squares_of(tab, ".chalk") == "G3 F4 G4 G5"
  house(tab, "Bram", "G3")
  expect squares_of(tab, ".chalk") == "F4 G4 G5"
  tab.click("Hide hints")
  expect tab.count(css(".chalk")) == 0
}

test "a hint that the player has already followed is passed over" {
  tab = open_tab("/")
  house(tab, "Bram", "G3")
  tab.click("Hint")
  expect squares_of(tab, ".chalk") == "G5"
}

test "whatever part of the plan is built, each hint chalks more, until the rest is shown" {
  set_time_limit(120s)
  verse = verses[0]
  pieces = all_cells.filter(cell => verse.plan[cell] != verse.start.plots[cell])
  built = each(0..1 << 4)
  var plots = copy verse.start.plots, unbuilt = List<Text>()
  for at, cell in pieces {
    if (built >> at) % 2 == 1 {
      plots[cell] = verse.plan[cell]
    } else {
      unbuilt.push(cell_name(cell))
    }
  }

  tab = open_saved(Progress { maps: Map.of([verse], it => (it.id, write_plots(plots))) })
  expect tab.is_disabled("Hint") == unbuilt.is_empty()
  while tab.count(css(".chalk")) < unbuilt.size {
    before = tab.count(css(".chalk"))
    tab.click("Hint")
    expect tab.count(css(".chalk")) > before
  }

  expect squares_of(tab, ".chalk") == unbuilt.join(" ")
  expect unbuilt.is_empty() or tab.is_visible("Hide hints")
}

test "hints chalk each cottage, then each arch, and last of all the lanes together" {
  tab = open_saved(planned_save(3))
  tab.click("Start over")
  for (squares, names) in [
    ("G3", "Bram"),
    ("G3 G5", "Bram Hugo"),
    ("G3 G5 I5", "Bram Hugo Ada"),
    ("G3 H4 G5 I5", "Bram Hugo Ada"),
    ("C2 D2 D3 F3 G3 I3 F4 G4 H4 I4 G5 I5", "Bram Hugo Ada"),
  ] {
    tab.click("Hint")
    expect squares_of(tab, ".chalk") == squares and tab.texts(css(".chalk text")).join(" ") == names
  }

  // A lane is chalked as a circle, and an arch isn't.
  expect tab.count(css(".chalk circle")) == 8 and tab.count(css("[data-square=H4] circle")) == 0
  tab.click("Hide hints")
  expect tab.count(css(".chalk")) == 0
}
