// The map under a finger or a mouse, on screens where the page scrolls.
import json
import test_tabs { BoundingBox, BrowserTab, css, open_blank_tab, wait }

import ./playing { Ear, house, lanes, x_of, y_of }
import ./progress { Progress }
import ./speaker { Speaker }

with test_tabs, Speaker = Ear {}

data Screen { width: Int, height: Int, is_touched: Bool = true }

const tall_screens: List<Screen> = [
  Screen { width: 390, height: 844 },
  Screen { width: 412, height: 840 },
  Screen { width: 768, height: 1024 },
  Screen { width: 820, height: 1100 },
  Screen { width: 800, height: 1000, is_touched: false },
]

fn open_on(screen: Screen, save: Progress) -> BrowserTab {
  tab = open_blank_tab()
  if screen.is_touched { tab.add_touch_screen() }
  tab.resize(screen.width, screen.height)
  tab.store(:local, "progress", json.encode(save))
  tab.visit("/")
  tab
}

// Where a square's middle is in the window. The picture is 928 by 608, and centered in its box.
fn spot_of(map: BoundingBox, square: Str) -> (F64, F64) {
  scale = min(map.width / 928.0, map.height / 608.0)
  (
    map.x + map.width / 2.0 + (x_of(square) - 440.0) * scale,
    map.y + map.height / 2.0 + (y_of(square) - 280.0) * scale,
  )
}

// A hand goes by the window, and doesn't follow the map if that moves.
fn move_hand(tab: BrowserTab, screen: Screen, spot: (F64, F64)) {
  page = tab.bounding_box(css("body"))
  (x, y) = (spot.0 - page.x, spot.1 - page.y)
  if screen.is_touched {
    tab.finger_move(css("body"), x, y)
  } else {
    tab.point_at(css("body"), x, y)
  }
}

// Draws across the squares where they were at the press, which is where the map has to stay.
fn draw(tab: BrowserTab, screen: Screen, squares: Str) {
  path = squares.words().list()
  map = tab.bounding_box(css("#map"))
  if screen.is_touched {
    tab.finger_down(css("#map"), x_of(path[0]), y_of(path[0]))
  } else {
    tab.point_at(css("#map"), x_of(path[0]), y_of(path[0]))
    tab.pointer_down()
  }

  for square in path[1..] { move_hand(tab, screen, spot_of(map, square)) }
  if screen.is_touched { tab.finger_up() } else { tab.pointer_up() }
}

fn ask_who_is_missing(tab: BrowserTab) {
  for at in 1..=tab.count(css(".score li")) {
    gap = css(".score li:nth-child({at}) .gap")
    if tab.count(gap) == 0 { continue }
    tab.click(gap)
    return wait(1s)
  }
}

test "a drag that fills the last gap lays only what was drawn, and earns the star" {
  set_time_limit(120s)
  screen = tall_screens[each(0..tall_screens.size)]
  tab = open_on(screen, Progress {})
  tab.set_frame_rate(4)
  house(tab, "Bram", "E2")
  house(tab, "Cleo", "G3")
  ask_who_is_missing(tab)
  draw(tab, screen, "E3 F3")
  expect lanes(tab) == "E3 F3"
  tab.click("Sing")
  wait(5s)
  expect tab.has_text(css(".applause"), "has its star")
}

test "a longer one stays in its row" {
  set_time_limit(120s)
  screen = tall_screens[each(0..tall_screens.size)]
  tab = open_on(screen, Progress {})
  tab.set_frame_rate(4)
  house(tab, "Bram", "G3")
  house(tab, "Cleo", "G5")
  ask_who_is_missing(tab)
  draw(tab, screen, "F4 G4 H4 I4")
  expect lanes(tab) == "F4 G4 H4 I4"
}
