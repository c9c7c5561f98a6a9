// The map under a finger or a mouse, on screens where the page scrolls.
import test_tabs { BoundingBox, BrowserTab, css, wait }

import ./playing {
  Ear, Screen, address_of, house, lanes, open_saved, saved_text, solve_first_verse, trees, water,
  write_save, x_of, y_of,
}
import ./progress { Progress }
import ./samples { green_save }
import ./speaker { Speaker }

with test_tabs, Speaker = Ear {}

const tall_screens: List<Screen> = [
  Screen { width: 390, height: 844 },
  Screen { width: 412, height: 840 },
  Screen { width: 768, height: 1024 },
  Screen { width: 820, height: 1100 },
  Screen { width: 800, height: 1000, is_touched: false },
]

// Where a square's middle is in the window. The picture is 928 by 608, and centered in its box.
fn spot_of(map: BoundingBox, square: Str) -> (F64, F64) {
  scale = min(map.width / 928.0, map.height / 608.0)
  (
    map.x + map.width / 2.0 + (x_of(square) - 440.0) * scale,
    map.y + map.height / 2.0 + (y_of(square) - 280.0) * scale,
  )
}

// A hand goes by the window, and doesn't follow the map if that moves.
fn move_hand(tab: BrowserTab, screen: Screen, spot: (F64, F64)) {
  page = tab.bounding_box(css("body"))
  (x, y) = (spot.0 - page.x, spot.1 - page.y)
  if screen.is_touched {
    tab.finger_move(css("body"), x, y)
  } else {
    tab.point_at(css("body"), x, y)
  }
}

// Draws across the squares where they were at the press, which is where the map has to stay.
fn draw(tab: BrowserTab, screen: Screen, squares: Str) {
  draw_and_hold(tab, screen, squares, () => wait(500ms))
}

fn draw_and_hold(tab: BrowserTab, screen: Screen, squares: Str, meanwhile: fn()) {
  path = squares.words().list()
  map = tab.bounding_box(css("#map"))
  if screen.is_touched {
    tab.finger_down(css("#map"), x_of(path[0]), y_of(path[0]))
  } else {
    tab.point_at(css("#map"), x_of(path[0]), y_of(path[0]))
    tab.pointer_down()
  }

  for square in path[1..] {
    move_hand(tab, screen, spot_of(map, square))
    expect tab.bounding_box(css("#map")) == map
  }

  meanwhile()
  expect tab.bounding_box(css("#map")) == map
  if screen.is_touched { tab.finger_up() } else { tab.pointer_up() }
}

fn ask_who_is_missing(tab: BrowserTab) {
  for at in 1..=tab.count(css(".score li")) {
    gap = css(".score li:nth-child({at}) .gap")
    if tab.count(gap) == 0 { continue }
    tab.click(gap)
    return wait(1s)
  }
}

test "a drag that fills the last gap lays only what was drawn, and earns the star" {
  set_time_limit(120s)
  screen = tall_screens[each(0..tall_screens.size)]
  tab = open_saved(Progress {}, screen: screen)
  tab.set_frame_rate(4)
  house(tab, "Bram", "E2")
  house(tab, "Cleo", "G3")
  ask_who_is_missing(tab)
  draw(tab, screen, "E3 F3")
  expect lanes(tab) == "E3 F3"
  tab.click("Sing")
  wait(5s)
  expect tab.has_text(css(".applause"), "has its star")
}

test "a drag that goes on after filling the last gap stays in its row" {
  set_time_limit(120s)
  screen = tall_screens[each(0..tall_screens.size)]
  tab = open_saved(Progress {}, screen: screen)
  tab.set_frame_rate(4)
  house(tab, "Bram", "G3")
  house(tab, "Cleo", "G5")
  ask_who_is_missing(tab)
  draw(tab, screen, "F4 G4 H4 I4")
  expect lanes(tab) == "F4 G4 H4 I4"
}

// Besides those, a short phone, a narrow window that just fits the page, and a wide one.
const screens: List<Screen> = tall_screens + [
  Screen { width: 390, height: 700 },
  Screen { width: 500, height: 940, is_touched: false },
  Screen { width: 900, height: 700, is_touched: false },
]

fn choose_at_end_of_page(tab: BrowserTab, button: Str) {
  tab.fire_event(button, "click")
  tab.scroll_by(css("#map"), 0.0, 2000.0)
  wait(1s)
}

test "with any tool, on any screen, the map stays where it is while gaps come and go" {
  set_time_limit(300s)
  screen = screens[each(0..screens.size)]
  tab = open_saved(green_save(".a...h", "1 ".repeat(24)), screen: screen)
  tab.set_frame_rate(4)
  for (tool, squares, laid, tally) in [
    ("Lane", "C3 D3 E3 E4", "C3 D3 E3 E4", "No gaps!"),
    ("Clear", "D2 D3 D4 E4", "C3 E3", "12 gaps in 24 notes"),
    ("Arch", "D2 D3 D4", "D2 C3 D3 E3 D4", "No gaps!"),
    ("Lane", "F3 G3 H5", "D2 C3 D3 E3 D4", "12 gaps in 24 notes"),
  ] {
    choose_at_end_of_page(tab, tool)
    draw(tab, screen, squares)
    expect lanes(tab) == laid and tab.texts(css(".tally")) == [tally]
  }

  tab.fire_event("Set", "click")
  for (tool, squares) in [("Tree", "B6 C6"), ("Water", "E6 F6")] {
    choose_at_end_of_page(tab, tool)
    draw(tab, screen, squares)
  }

  expect address_of(tab, "Hugo") == "H5" and trees(tab) == "A1 K1 B6 C6 A7 K7"
  expect water(tab) == "F4 E6 F6"
}

test "a pressed map isn't moved by Hint's button, Repeat, another tab or a key that scrolls" {
  set_time_limit(300s)
  screen = Screen { width: each(360, 800, 900), height: 900, is_touched: false }
  tab = open_saved(Progress {}, screen: screen)
  tab.set_frame_rate(4)
  house(tab, "Bram", "G3")
  house(tab, "Cleo", "G5")
  tab.click("Hint")
  choose_at_end_of_page(tab, "Lane")
  draw(tab, screen, "F4 G4")

  // This song has a gap in every second time through.
  write_save(tab, green_save(".a", "1"))
  for button in ["The Green", "Repeat", "Sing"] { tab.click(button) }
  choose_at_end_of_page(tab, "Lane")
  draw_and_hold(tab, screen, "B3", () => {
    map = tab.bounding_box(css("#map"))
    always(() => tab.bounding_box(css("#map")) == map, () => wait(2s))
    write_save(tab, green_save(".a+h", "1 ".repeat(64)))
  })

  tab.resize(screen.width, 620)
  tab.scroll_by(css("#map"), 0.0, -2000.0)
  wait(1s)
  draw_and_hold(tab, screen, "B5 C5", () => {
    tab.press("pagedown")
    wait(1s)
  })

  expect lanes(tab) == "C3 B5 C5"
}

test "the map goes with the page again, however the press ends" {
  set_time_limit(120s)
  screen = Screen { width: 800, height: 500, is_touched: each(true, false) }
  tab = open_saved(Progress {}, screen: screen)
  tab.set_frame_rate(4)
  solve_first_verse(tab)
  tab.press("s")
  draw_and_hold(tab, screen, "E4", () => wait(5s))
  tab.click("Stay here")
  if screen.is_touched {
    expect_map_to_scroll(tab)
    tab.finger_down(css("#map"), x_of("E4"), y_of("E4"))
    tab.cancel_touch()
  }

  expect_map_to_scroll(tab)
}

fn expect_map_to_scroll(tab: BrowserTab) {
  for distance in [-40.0, 40.0] {
    tab.scroll_by(css("#map"), 0.0, distance)
    wait(1s)
    expect tab.bounding_box(css("#map")).y == tab.bounding_box(css(".stage")).y
  }
}

const sideways: List<Screen> = [
  Screen { width: 800, height: 280 },
  Screen { width: 667, height: 300 },
]

fn top_of_page(tab: BrowserTab) -> F64 { tab.bounding_box(css("body")).y }

// Slides a finger straight up from a point of the window, and returns how far the page scrolled.
// That's 15 pixels less than the finger went, give or take a few of its moves on a busy machine. So
// the finger goes 20 pixels at a time, which keeps each move small.
fn swipe_up(tab: BrowserTab, spot: (F64, F64), length: Int) -> F64 {
  top = top_of_page(tab)
  tab.finger_down(css("body"), spot.0, spot.1 - top)
  for gone in 20..=length by 20 {
    tab.finger_move(css("body"), spot.0, spot.1 - F64(gone) - top_of_page(tab))
    wait(250ms)
  }

  tab.finger_up()
  wait(1s)
  top - top_of_page(tab)
}

fn scroll_to_map(tab: BrowserTab) {
  tab.scroll_by(css("body"), 0.0, tab.bounding_box(css("#map")).y)
  wait(1s)
}

test "on a phone that's held sideways, a drag on the grass builds, and the woods scroll to Sing" {
  set_time_limit(120s)
  screen = sideways[each(0..sideways.size)]
  tab = open_saved(Progress {}, screen: screen)
  tab.set_frame_rate(4)
  scroll_to_map(tab)
  top = top_of_page(tab)
  draw(tab, screen, "F5 F2")
  expect lanes(tab) == "F2 F3 F4 F5" and top_of_page(tab) == top

  // Sing is no more than three short swipes away.
  unseen = tab.bounding_box("Sing")
  expect unseen.y + unseen.height - F64(screen.height) <= 270.0
  expect swipe_up(tab, (60.0, 200.0), 100) > 50.0
  for _ in 0..2 { expect swipe_up(tab, (60.0, 150.0), 120) > 70.0 }
  sing = tab.bounding_box("Sing")
  expect sing.y >= 0.0 and sing.y + sing.height <= F64(screen.height)
  expect lanes(tab) == "F2 F3 F4 F5"
}

// How far a swipe from a point of the picture scrolls the page from its top.
fn scrolled_from(tab: BrowserTab, x: F64, y: F64) -> F64 {
  tab.scroll_by(css("body"), 0.0, -2000.0)
  wait(1s)
  stage = tab.bounding_box(css(".stage"))
  swipe_up(tab, (stage.x + x, stage.y + y), 60)
}

test "all round the edge of the squares, a swipe from outside scrolls, and one from inside builds" {
  set_time_limit(300s)
  (width, height) = each((667, 500), (390, 700), (915, 600))
  tab = open_saved(green_save("", "1"), screen: Screen { width, height })
  tab.set_frame_rate(4)
  map = BoundingBox { ..tab.bounding_box(css("#map")), x: 0.0, y: 0.0 }
  scale = min(map.width / 928.0, map.height / 608.0)
  for (square, across, down) in [
    ("A4", -1.0, 0.0),
    ("K4", 1.0, 0.0),
    ("F1", 0.0, -1.0),
    ("F7", 0.0, 1.0),
  ] {
    // A square's edge is 40 from its middle. These are three pixels to either side of that.
    (x, y) = spot_of(map, square)
    (outside, inside) = (40.0 * scale + 3.0, 40.0 * scale - 3.0)
    before = saved_text(tab)
    for tool in ["Ada", "Lane"] {
      tab.fire_event(css("button[aria-label={tool}]"), "click")
      expect scrolled_from(tab, x + across * outside, y + down * outside) > 20.0
      expect saved_text(tab) == before
    }

    expect scrolled_from(tab, x + across * inside, y + down * inside) == 0.0
    expect lanes(tab).contains(square)
  }
}

test "a tap on the woods puts the cursor away" {
  tab = open_saved(Progress {}, screen: sideways[0])
  scroll_to_map(tab)
  draw(tab, sideways[0], "E4")
  expect tab.count(css(".cursor")) == 1
  _ = swipe_up(tab, (60.0, 150.0), 0)
  expect tab.count(css(".cursor")) == 0
}
