import test_tabs { css, open_tab, wait }

import ./playing { open_saved }
import ./samples { brook, brook_code, planned_save }

with test_tabs

test "the first verse's land is drawn" {
  tab = open_tab("/")
  expect tab.count(css(".tree:not(.far)")) == 10
  expect tab.count(css(".ripple")) == 5
}

test "whoever lives there already has a cottage, which shows their notes" {
  tab = open_tab("/")
  expect tab.texts(css(".cottage text")) == ["Ada", "do", "mi"]
  expect tab.attribute(css(".cottage"), "transform") == "translate(360 280)"
}

test "the help opens and closes" {
  tab = open_tab("/")
  tab.click("How to play")
  expect tab.is_visible("How the village sings") and tab.is_visible("Going round again")
  tab.press("escape")
  expect not tab.is_visible("How the village sings")
}

// This uses the real speaker, so it would also catch a mistake in setting up the browser's sound.
test "every verse can be sung in turn, and the last leads to the green" {
  set_time_limit(180s)
  tab = open_saved(planned_save(1))
  tab.set_frame_rate(2)
  for notes in [6, 11, 14, 22, 24, 27, 30] {
    expect tab.count(css(".score li")) == notes
    tab.click("Sing")
    wait(17s)
    tab.click(css(".applause .primary"))
  }

  expect tab.texts(css("aside h2")) == ["The Green"] and tab.count(css(".star")) == 7
}

test "clicking and typing at random never breaks the page" {
  set_time_limit(120s)
  open_saved(planned_save(each(1, 7))).run_random_steps(60)
}

test "clicking and typing at random under Set, or in a friend's verse, never breaks the page" {
  set_time_limit(120s)
  tab = open_saved(brook())
  tab.click("Set")
  if each(true, false) { tab.visit("/#verse-{brook_code()}") }
  tab.run_random_steps(60)
}
