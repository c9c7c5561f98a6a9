import random
import test_tabs { BrowserTab, css, open_tab }

import ./drawing { write_plots }
import ./grid { Plot, bare_plots, cell_at, cell_count, cell_name, columns, rows }
import ./playing {
  address_of, house, lanes, open_saved, point, read_save, squares_of, stroke, write_save, x_of,
  y_of,
}
import ./samples { green_save, planned_save, plots_of }
import ./verses { green }
import ./village { Village }

with test_tabs

test "a drag lays a lane with no holes, and a click takes a square up" {
  tab = open_tab("/")
  stroke(tab, "E4 H4 H3")
  expect lanes(tab) == "H3 F4 G4 H4" and tab.texts(css(".tool small")) == ["4 left"]
  stroke(tab, "G4")
  expect lanes(tab) == "H3 F4 H4" and tab.texts(css(".tool small")) == ["5 left"]
}

test "a drag that runs out of lane says so once" {
  tab = open_tab("/")
  stroke(tab, "A3 K3")
  expect lanes(tab) == "A3 B3 C3 D3 E3 F3 G3 H3"
  expect tab.count(css(".toast"), showing: "no lane left") == 1
}

test "a singer is housed, dragged to another square, and cleared away" {
  tab = open_tab("/")
  house(tab, "Bram", "G3")
  expect address_of(tab, "Bram") == "G3"
  expect tab.texts(css(".singer small")) == ["lives here", "moved in", "waiting"]
  stroke(tab, "G3 H3 I5")
  expect address_of(tab, "Bram") == "I5" and lanes(tab) == ""
  tab.click("Clear")
  stroke(tab, "I5 E4")
  expect address_of(tab, "Bram") == "" and address_of(tab, "Ada") == "E4"
}

test "a singer who is refused a square stays in hand" {
  tab = open_tab("/")
  house(tab, "Bram", "F5")
  expect address_of(tab, "Bram") == "" and tab.has_text(css(".toast"), "room for a garden")
  stroke(tab, "G5")
  expect address_of(tab, "Bram") == "G5"
}

test "a cottage that's dropped off the map stays where it was" {
  tab = open_tab("/")
  house(tab, "Bram", "G3")
  point(tab, "G3")
  tab.pointer_down()
  point(tab, "H3")
  tab.point_at(css("#map"), 500.0, -15.0)
  tab.pointer_up()
  expect address_of(tab, "Bram") == "G3"
}

test "a second finger is ignored, and an interrupted touch builds nothing" {
  tab = open_tab("/")
  tab.finger_down(css("#map"), x_of("C2"), y_of("C2"))
  tab.finger_down(css("#map"), x_of("H6"), y_of("H6"), finger: 2)
  tab.finger_up(finger: 2)
  tab.finger_move(css("#map"), x_of("D2"), y_of("D2"))
  tab.finger_up()
  tab.finger_down(css("#map"), x_of("G2"), y_of("G2"))
  tab.cancel_touch()
  expect lanes(tab) == "C2 D2"
}

test "Enter builds on the map, and Delete clears" {
  tab = open_tab("/")
  tab.press_in("Village map", "right")
  tab.press("enter")
  expect lanes(tab) == "F4" and tab.is_visible("F4: lane.")
  tab.press("delete")
  expect lanes(tab) == "" and tab.is_visible("F4: grass.")
}

test "a singer can be dragged from the list to the map" {
  tab = open_tab("/")
  tab.hover("Cleo")
  tab.pointer_down()
  point(tab, "J2")
  point(tab, "H2")
  tab.pointer_up()
  expect address_of(tab, "Cleo") == "H2"
  expect tab.attribute("Lane", "aria-pressed") == "true"
  house(tab, "Cleo", "B2")
  expect address_of(tab, "Cleo") == "B2"
}

test "a singer can be housed with the keys alone" {
  tab = open_tab("/")
  tab.press_in("Bram", "enter")
  for key in ["right", "right", "up", "enter"] { tab.press(key) }
  expect address_of(tab, "Bram") == "G3"
}

test "a finger can clear the cottage under it, and go on to build" {
  tab = open_tab("/")
  house(tab, "Bram", "G3")
  tab.click("Clear")
  tab.finger_down(css("#map"), x_of("G3"), y_of("G3"))
  tab.finger_move(css("#map"), x_of("H3"), y_of("H3"))
  tab.finger_up()
  tab.click("Lane")
  stroke(tab, "C2")
  expect address_of(tab, "Bram") == "" and lanes(tab) == "C2"
}

test "an arch is taken down, and built again on a lane, which gives that lane back" {
  tab = open_saved(planned_save(7))
  expect tab.texts(css(".tool small")) == ["4 left", "0 left"]
  tab.click("Arch")
  stroke(tab, "D4")
  expect tab.texts(css(".tool small")) == ["4 left", "1 left"]
  stroke(tab, "C4")
  expect tab.texts(css(".tool small")) == ["5 left", "0 left"]
  expect squares_of(tab, "#map > .arch") == "J3 C4"
}

test "a drag passes over arches, cottages and trees, and leaves them standing" {
  tab = open_saved(green_save(".*.b", ""))
  stroke(tab, "E3 A3 A1")
  expect lanes(tab) == "A2 A3 B3 C3 E3" and squares_of(tab, "#map > .arch") == "B3"
  expect address_of(tab, "Bram") == "D3" and tab.count(css(".toast")) == 0
}

const busy_green = """
  ^a+.b+*+.c^
  ...........
  d+.*+.+e.+.
  .+...=.....
  .f+.+*.+g..
  ...........
  ^h.+.i.+++^
  """

// Village.build is proved, so this is about the handlers and the saving that come around it.
test "a click on any square makes just the change that the rules allow" {
  set_time_limit(300s)
  (label, plot) = each(("Lane", Plot.lane), ("Arch", Plot.arch), ("Ada", Plot.cottage(:ada)))
  start = Village(green.start.site, plots_of(busy_green))
  var save = green_save("", "")
  tab = open_saved(save)
  button = css("button[aria-label={label}]")
  for cell in 0..cell_count {
    // A square that's built on is tried both as it is and bare.
    var cleared = copy start
    cleared.build(cell, :empty)
    for before in Set.of([start.plots, cleared.plots]) {
      var village = Village(green.start.site, before)
      save.keep(green.id, village)
      write_save(tab, save)
      if tab.attribute(button, "aria-pressed") != "true" { tab.click(button) }
      stroke(tab, cell_name(cell))
      match (plot, before[cell]) {
        (:lane | :arch, :cottage(_)) => {}
        (:lane, :lane) | (:arch, :arch) => village.build(cell, :empty)
        else => village.build(cell, plot) catch _ {}
      }

      expect read_save(tab).maps.get(green.id) == write_plots(village.plots)
    }
  }
}

test "a drag that goes round the outside of the map clears nothing on the way" {
  tab = open_saved(green_save("a+b+c", ""))
  tab.click("Clear")
  stroke(tab, "A3 @3 @0 L0 L3 K3")
  expect lanes(tab) == "B3 D3" and address_of(tab, "Cleo") == "E3"
}

test "a drag that wanders on and off the map lays lane just where the pointer went" {
  set_time_limit(120s)
  var dice = random.new(each(0..4)), wanted = bare_plots, path = List<Text>()
  for _ in 0..5 {
    // It comes in from the top or the bottom, goes a little way along, and leaves as it came.
    column = 1 + dice.below(columns - 4)
    (outside, inward) = if dice.below(2) == 0 { (-1, 1) } else { (rows, -1) }
    for (across, depth) in [(0, 0), (0, 1), (0, 2), (1, 2), (1, 1), (1, 0)] {
      row = outside + inward * depth
      path.push("{Char(u8(65 + column + across))}{row + 1}")
      if cell_at(column + across, row) is some(cell) { wanted[cell] = :lane }
    }
  }

  tab = open_saved(green_save("", ""))
  stroke(tab, path[1..].join(" "))
  expect read_save(tab).maps.get(green.id) == write_plots(wanted)

  // It's still one step to undo.
  tab.click("Undo")
  expect lanes(tab) == ""
}

fn slide_to(tab: BrowserTab, square: Str) {
  tab.finger_move(css("#map"), x_of(square), y_of(square))
  tab.finger_up()
}

test "on a tablet, a finger can drag a singer from the list to the map" {
  tab = open_tab("/")
  tab.resize(1180, 820)
  tab.finger_down("Bram", 100.0, 20.0)
  slide_to(tab, "G3")
  expect address_of(tab, "Bram") == "G3"
}

test "a finger can make every drag that a mouse can, whether the list is beside the map or below" {
  set_time_limit(120s)
  (width, height) = each((1180, 820), (820, 1180), (390, 1100))
  tab = open_saved(green_save("", ""))
  tab.resize(width, height)
  tab.finger_down(css(".singer[aria-label=Bram] .portrait"), 0.0, 0.0)
  slide_to(tab, "G3")
  expect address_of(tab, "Bram") == "G3"

  for (from, to) in [("G3", "G6"), ("C2", "C4")] {
    tab.finger_down(css("#map"), x_of(from), y_of(from))
    slide_to(tab, to)
  }

  expect address_of(tab, "Bram") == "G6" and lanes(tab) == "C2 C3 C4"
}

test "on a phone, a finger on a singer's name still scrolls the page" {
  tab = open_saved(green_save("", ""))
  tab.resize(390, 900)
  top = tab.bounding_box("Bram").y
  tab.finger_down("Bram", 70.0, 12.0)
  slide_to(tab, "G6")
  expect tab.bounding_box("Bram").y < top - 50.0 and address_of(tab, "Bram") == ""
}

test "a click on the card of someone who lives there already leaves Lane in hand" {
  tab = open_tab("/")
  tab.click("Ada")
  expect tab.is_visible("Ada has always lived here, and won’t move.")
  expect tab.attribute("Lane", "aria-pressed") == "true"
}

test "Space builds and Backspace clears, and the arrow keys stop at the map's edge" {
  tab = open_tab("/")
  tab.click("The Green")
  tab.focus("Village map")
  for (key, presses, wanted) in [
    ("left", 1, "F4: water."),
    ("space", 1, "F4: lane, on planks over water."),
    ("backspace", 1, "F4: water."),
    ("left", 5, "A4: grass."),
    ("left", 1, "A4: grass."),
  ] {
    for _ in 0..presses { tab.press(key) }
    expect tab.texts(css(".caption")) == [wanted]
  }
}

test "with the pointer off the map, the caption says what to do with what's in hand" {
  tab = open_tab("/")
  for (button, wanted) in [
    ("The Green", "Choose a singer to house, or drag to lay a lane."),
    ("Arch", "Choose a square for the arch. It can stand on a lane."),
    ("Clear", "Choose what to take away."),
    ("Bram", "Choose a square for Bram’s cottage."),
    ("Tree", "Click or drag to plant trees. Click one to fell it."),
    ("Water", "Click or drag to let in water. Click it to drain it."),
    ("Roses", "Choose a cottage that your friend will find standing."),
  ] {
    if button == "Tree" { tab.click("Set") }
    tab.click(button)
    expect tab.texts(css(".caption")) == [wanted]
  }
}
