import json
import test_tabs { BrowserTab, css, open_blank_tab, wait }

import ./playing { Ear, address_of, x_of, y_of }
import ./progress { Progress }
import ./speaker { Speaker }
import ./verses { verses }

with test_tabs, Speaker = Ear {}

fn open_on_phone(save: Progress) -> BrowserTab {
  tab = open_blank_tab()
  tab.add_touch_screen()
  tab.resize(390, 700)
  tab.store(:local, "progress", json.encode(save))
  tab.visit("/")
  tab
}

// The map is whole and as large as the screen's width allows. The rest is clear of it, and of the
// caption that stays under it.
fn expect_all_in_sight(tab: BrowserTab, singers: Int) {
  map = tab.bounding_box(css("#map"))
  expect map.y >= 0.0 and map.width >= 374.0 and map.height >= 245.0
  stage = tab.bounding_box(css(".stage"))
  expect tab.count(css(".singer")) == singers and tab.count(css(".tool")) >= 2
  for box in tab.bounding_boxes(css(".tool, .singer, .sing, .tally")) {
    expect box.height > 0.0 and box.y >= stage.y + stage.height and box.y + box.height <= 700.0
    expect box.x >= 0.0 and box.x + box.width <= 390.0
  }
}

test "on a phone, Bram is housed with no scrolling as the first verse opens" {
  tab = open_on_phone(Progress {})
  expect_all_in_sight(tab, 3)
  tab.tap("Bram")
  tab.finger_down(css("#map"), x_of("G3"), y_of("G3"))
  tab.finger_up()
  expect address_of(tab, "Bram") == "G3" and tab.bounding_box(css("h1")).y >= 0.0
}

test "on a phone, the map, the tools, every singer, Sing and the count of gaps fit together" {
  set_time_limit(120s)
  tab = open_on_phone(Progress { records: Map.of(verses, verse => (verse.title, verse.par())) })
  for index, singers in [3, 5, 6, 5, 5, 7, 7] {
    tab.click("Verse {index + 1}")
    expect_all_in_sight(tab, singers)
  }

  // The green's twelve need the masthead out of the way, but no exact place to scroll to.
  tab.click("The Green")
  for _ in 0..2 {
    tab.scroll_by(css("#map"), 0.0, 75.0)
    wait(500ms)
    expect_all_in_sight(tab, 12)
  }
}
