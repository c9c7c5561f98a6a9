// Set's tools.
import test_tabs { BrowserTab, css, open_tab }

import ./playing {
  Ear, address_of, house, lanes, open_saved, open_saved_text, roses, squares_of, stroke, trees,
  use_tool, water, write_save,
}
import ./progress { Progress }
import ./samples { green_save, map_of }
import ./speaker { Speaker }

with test_tabs, Speaker = Ear {}

fn open_set(row: Str) -> BrowserTab {
  tab = open_saved(green_save(row, "1"))
  tab.click("Set")
  tab
}

test "land is shaped under rule 5, a step at a time, and outlasts Start over and a reload" {
  tab = open_tab("/")
  tab.click("The Green")
  stroke(tab, "C3")
  house(tab, "Ada", "B3")
  tab.click("Set")
  use_tool(tab, "Tree", "C3")
  expect tab.is_visible("A tree can’t grow where something is built.")
  use_tool(tab, "Water", "B3")
  expect tab.is_visible("A cottage or an arch can’t stand in water. Only a lane can cross it.")
  expect trees(tab) == "A1 K1 A7 K7" and water(tab) == "F4"

  // Neither was a step.
  tab.click("Undo")
  expect address_of(tab, "Ada") == ""
  tab.click("Redo")

  use_tool(tab, "Water", "C3")
  expect squares_of(tab, ".planks") == "C3"
  use_tool(tab, "Tree", "A1")
  tab.click("Build")
  house(tab, "Bram", "A1")
  expect address_of(tab, "Bram") == "A1" and trees(tab) == "K1 A7 K7"
  for _ in 0..2 { tab.click("Undo") }
  expect trees(tab) == "A1 K1 A7 K7"

  tab.click("Start over")
  tab.reload()
  expect water(tab) == "C3 F4" and lanes(tab) == "" and tab.is_disabled("Start over")
}

test "a drag shapes every square that it may, complains once, and is one step" {
  tab = open_set("a+*")
  use_tool(tab, "Tree", "D3 E3")
  use_tool(tab, "Water", "A3 D3 D4 G4")
  expect water(tab) == "B3 D3 D4 E4 F4 G4" and trees(tab) == "A1 K1 E3 A7 K7"
  expect address_of(tab, "Ada") == "A3" and tab.count(css(".toast")) == 1
  tab.click("Undo")
  expect water(tab) == "F4" and trees(tab) == "A1 K1 D3 E3 A7 K7"
}

test "Set's tools are put down on leaving it" {
  tab = open_set("")
  tab.click("Water")
  use_tool(tab, each("Build", "Compose", "Verse 1"), "C3")
  expect lanes(tab) == "C3"
  tab.click("The Green")
  expect water(tab) == "F4"
}

test "Start over leaves land from another tab that this one hasn't heard of yet" {
  tab = open_set("+")
  theirs = Progress { ..green_save("+", "1"), land: map_of("~") }
  write_save(tab, theirs, is_heard: false)
  tab.click("Start over")
  expect water(tab) == "A1" and trees(tab) == "" and lanes(tab) == ""
}

test "a save from before land could be shaped has the four trees and the pond" {
  map = map_of(".a+")
  tab = open_saved_text(`{"last_opened":"The Green","maps":{"The Green":"` + map + `"}}`)
  expect trees(tab) == "A1 K1 A7 K7" and water(tab) == "F4" and lanes(tab) == "C1"
}

test "Roses marks or unmarks a cottage in one step, which is saved" {
  tab = open_set("a+b")
  use_tool(tab, "Roses", "B3")
  expect tab.is_visible("Roses need a cottage to grow on.") and tab.is_disabled("Undo")
  for square in ["C3", "A3", "C3"] { stroke(tab, square) }
  expect roses(tab) == "Ada"
  tab.click("Undo")
  tab.reload()
  expect roses(tab) == "Ada Bram"
}

test "roses go with a cottage that's moved or swapped" {
  tab = open_set("a+b")
  use_tool(tab, "Roses", "A3")
  expect tab.has_text(css(".caption"), "A3: Ada’s cottage, with roses.")
  stroke(tab, "A3 H5")
  tab.click("Build")
  house(tab, "Bram", "H5")
  expect address_of(tab, "Ada") == "C3" and roses(tab) == "Ada"
}

test "however a cottage goes, its roses go too, and only Undo brings them back" {
  tab = open_set("a")
  use_tool(tab, "Roses", "A3")
  tab.click("Build")
  match each("Clear", "Dov", "Start over") {
    "Start over" => tab.click("Start over")
    tool => use_tool(tab, tool, "A3")
  }

  house(tab, "Ada", "H5")
  expect roses(tab) == ""
  for _ in 0..2 { tab.click("Undo") }
  expect roses(tab) == "Ada" and address_of(tab, "Ada") == "A3"
}

test "Set's tools work by keyboard, and only on the green" {
  tab = open_saved(green_save(".....a", "1"))
  tab.focus(css("#map"))
  for key in ["w", "up", "enter", "e", "enter", "r", "up", "enter"] { tab.press(key) }
  expect water(tab) == "" and trees(tab) == "A1 K1 F4 A7 K7" and roses(tab) == "Ada"
  expect tab.attribute("Roses", "aria-pressed") == "true"
  tab.click("Verse 1")
  for key in ["w", "e", "r"] { tab.press(key) }
  expect tab.attribute("Lane", "aria-pressed") == "true"
}

test "a square of grass still shows with water all round it" {
  tab = open_set("")
  use_tool(tab, "Water", "B2 D2 D4 B4 B3")
  expect squares_of(tab, ".islet") == "C3"
}
