// Steps and questions that the page tests share. Squares go by their names, such as "E4". The saves
// to open a page on are in samples.tests.
import json
import test_tabs { BrowserTab, css, open_blank_tab, open_tab, wait }

import ./progress { Progress }
import ./samples { green_code, green_save }
import ./singers { Singer }
import ./speaker { Sound, Speaker }

// A speaker that makes no sound. A test reads back the calls that were made to it.
pub data Ear {}

pub Ear is Speaker {
  fn wake(self) -> Speaker.wake { :ok }
  fn play(self, _sound: Sound, _delay: Duration) {}
  fn take_back_voice(self) {}
  fn hush(self) {}
}

// What the speaker has been asked to play, leaving out the noise of building.
pub fn heard() -> Text {
  Speaker.play.calls
    .filter_map(call => match call.args.sound {
      :voice(it) => "{it.singer.title}:{it.syllable.note.label}:{it.time.ms()}"
      :chime(note) => "{note.label}"
      :knock => none
    })
    .join(" ")
}

// Who has been asked to sing.
pub fn singers_heard() -> Text {
  Speaker.play.calls
    .filter_map(call => if call.args.sound is :voice(it) { "{it.singer.title}" } else { none })
    .join(" ")
}

const save_key = "progress"

pub data Screen { width: Int, height: Int, is_touched: Bool = true }

// Opens the page on a save. Tabs that name the same browser share their storage.
pub fn open_saved(save: Progress, screen: Screen? = none, browser: Str = "tab") -> BrowserTab {
  open_saved_text(json.encode(save), screen: screen, browser: browser)
}

// The same, for a save that today's page wouldn't write.
pub fn open_saved_text(text: Str, screen: Screen? = none, browser: Str = "tab") -> BrowserTab {
  tab = open_blank_tab(browser: browser)
  if screen is some(it) {
    if it.is_touched { tab.add_touch_screen() }
    tab.resize(it.width, it.height)
  }

  tab.store(:local, save_key, text)
  tab.visit("/")
  tab
}

// Opens a green that nobody has changed, with Compose open.
pub fn open_composer() -> BrowserTab {
  tab = open_tab("/")
  tab.click("The Green")
  tab.click("Compose")
  tab
}

// Saves as another tab would. A tab that's frozen doesn't hear of it.
pub fn write_save(tab: BrowserTab, save: Progress, is_heard: Bool = true) {
  tab.store(:local, save_key, json.encode(save), is_heard: is_heard)
}

pub fn erase_save(tab: BrowserTab) { tab.store(:local, save_key, none) }

// The test fails if nothing that can be read is saved.
pub fn read_save(tab: BrowserTab) -> Progress { json.decode<Progress>(saved_text(tab) else "") }

// For a test that the save hasn't changed by a single letter.
pub fn saved_text(tab: BrowserTab) -> Text? { tab.stored(:local, save_key) }

// The squares just outside the map are in columns @ and L, and in rows 0 and 8.
pub fn x_of(square: Str) -> F64 { F64(Int(square[0]) - Int('A')) * 80.0 + 40.0 }
pub fn y_of(square: Str) -> F64 { F64(Int(square[1]) - Int('1')) * 80.0 + 40.0 }

pub fn point(tab: BrowserTab, square: Str) { tab.point_at(css("#map"), x_of(square), y_of(square)) }

// Presses on the first square, passes over the others, and lets go on the last.
pub fn stroke(tab: BrowserTab, squares: Str) {
  for at, square in squares.words().list() {
    point(tab, square)
    if at == 0 { tab.pointer_down() }
  }

  tab.pointer_up()
}

pub fn house(tab: BrowserTab, name: Str, square: Str) {
  tab.click(css(".singer[aria-label={name}]"))
  stroke(tab, square)
}

pub fn use_tool(tab: BrowserTab, tool: Str, squares: Str) {
  tab.click(tool)
  stroke(tab, squares)
}

pub fn solve_first_verse(tab: BrowserTab) {
  house(tab, "Bram", "G3")
  house(tab, "Cleo", "G5")
  stroke(tab, "F4 G4")
}

// This takes five squares of lane, where the plan has four. J6 isn't needed.
pub fn solve_brook(tab: BrowserTab) {
  house(tab, "Hugo", "B5")
  stroke(tab, "B4")
  stroke(tab, "G6 J6")
}

// Presses Sing, and waits until the first note sounds.
pub fn start_singing(tab: BrowserTab) {
  tab.set_frame_rate(4)
  tab.click("Sing")
  wait(190ms)
}

// Follows a link to the green that `green_save` makes.
pub fn offer_link(tab: BrowserTab, row: Str, melody: Str) {
  tab.visit("/#green-{green_code(green_save(row, melody))}")
}

// The address of the link that was last copied.
pub fn copied_address(tab: BrowserTab) -> Text {
  link = tab.copied() else panic("nothing was copied")
  "/#{link.cut('#').1 else ""}"
}

pub fn heading(tab: BrowserTab) -> Text { tab.texts(css("aside h2")).join(" ") }

// The squares on which something that matches `selector` is drawn.
pub fn squares_of(tab: BrowserTab, selector: Str) -> Text {
  var found = List<Text>()
  for row in 1..=7 {
    if tab.count(css("{selector}[data-square$='{row}']")) == 0 { continue }
    for column in "ABCDEFGHIJK".chars {
      if tab.count(css("{selector}[data-square={column}{row}]")) > 0 { found.push("{column}{row}") }
    }
  }

  found.join(" ")
}

pub fn lanes(tab: BrowserTab) -> Text { squares_of(tab, ".lane") }

pub fn trees(tab: BrowserTab) -> Text { squares_of(tab, ".tree") }
pub fn water(tab: BrowserTab) -> Text { squares_of(tab, ".ripple") }

pub fn roses(tab: BrowserTab) -> Text {
  Singer.all
    .filter(singer => tab.count(css(".cottage[data-singer={singer.title}] .roses")) > 0)
    .map(singer => singer.title)
    .join(" ")
}

pub fn address_of(tab: BrowserTab, name: Str) -> Text {
  squares_of(tab, "#map > .cottage[data-singer={name}]")
}

// Who sings each note, as the score has it.
pub fn voices(tab: BrowserTab) -> Text { tab.texts(css(".score .voice")).join(" ") }

pub fn notes(tab: BrowserTab) -> Text { tab.texts(css(".score .pip")).join(" ") }

// How many half beats each note of the score is drawn as lasting.
pub fn lengths(tab: BrowserTab) -> Text {
  var found = List<Text>()
  for at in 1..=tab.count(css(".score li")) {
    style = tab.attribute(css(".score li:nth-child({at})"), "style") else ""
    found.push(style.replace("flex-grow:", "").replace(";", "").trim())
  }

  found.join(" ")
}

// The shelf's rows, as the player sees them.
pub fn shelf_rows(tab: BrowserTab) -> List<Text> {
  if tab.count(css(".shelf")) == 0 { tab.click("Friends' verses") }
  rows = tab.texts(css(".shelf .about"))
  tab.click("Back to the village")
  rows
}
