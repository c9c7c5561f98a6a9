// A song that goes round, as the page plays it. song.tests has who sings each time through.
import test_tabs { BrowserTab, css, open_tab, wait }

import ./playing {
  Ear, heard, house, open_saved, read_save, saved_text, singers_heard, squares_of, start_singing,
  stroke, voices, write_save,
}
import ./progress { Progress }
import ./samples { brook, brook_code, green_save, planned_save, received }
import ./speaker { Speaker }
import ./verses { green, verses }

with test_tabs, Speaker = Ear {}

// Follows a song of 440 ms notes from the note that's due now, looking just after each one begins
// and just before it ends. A gap is "-".
fn follow(tab: BrowserTab, count: Int) -> Text {
  var seen = List<Text>()
  for _ in 0..count {
    wait(10ms)
    (lit, marked) = (tab.texts(css(".lit .name")), tab.texts(css(".now .voice")))
    expect lit == marked or (lit.is_empty() and marked == ["gap"])
    wait(420ms)
    expect tab.texts(css(".lit .name")) == lit and tab.is_visible("Stop")
    seen.push(lit.first() else "-")
    wait(10ms)
  }

  seen.join(" ")
}

test "with Repeat on, The Brook goes round on the beat until it's stopped" {
  tab = open_saved(brook())
  save = saved_text(tab)
  expect not tab.is_checked("Repeat")
  tab.click("Repeat")
  wait(1s)
  expect Speaker.play.calls.is_empty() and tab.is_visible("Sing") and tab.is_disabled("Undo")
  expect saved_text(tab) == save

  start_singing(tab)
  expect follow(tab, 8) == "Hugo Ada Hugo Dov Hugo Ada Hugo Dov"
  wait(10ms)
  expect squares_of(tab, ".lit") == "F3" and tab.count(css(".now:first-child")) == 1
  wait(1470ms)
  tab.click("Stop")
  wait(3s)
  expect singers_heard() == "Hugo Ada Hugo Dov Hugo Ada Hugo Dov Hugo Ada Hugo Dov"
  expect Speaker.play.calls.all(call => call.args.delay == 190ms)
  expect Speaker.wake.calls.size == 1 and Speaker.hush.calls.size == 1
  expect tab.count(css(".lit")) == 0 and tab.is_checked("Repeat")
}

test "P sends a song round, and P again lets it finish the time through that it's on" {
  tab = open_saved(brook())
  start_singing(tab)
  wait(600ms)
  tab.press("p")
  wait(1800ms)
  tab.press("p")
  wait(1110ms)
  expect tab.is_visible("Stop")
  wait(20ms)
  expect tab.is_visible("Sing")
  wait(2s)
  expect singers_heard() == "Hugo Ada Hugo Dov Hugo Ada Hugo Dov" and Speaker.hush.calls.is_empty()
}

test "Repeat counts as it stands when the last note ends, however late it's switched" {
  (was_on, presses) = (each(true, false), each(1, 2, 3))
  tab = open_saved(brook())
  if was_on { tab.click("Repeat") }
  start_singing(tab)
  wait(1760ms - 40ms * (presses + 1))
  for _ in 0..presses {
    wait(40ms)
    tab.press("p")
  }

  wait(30ms)
  expect squares_of(tab, ".lit") == "H3"
  wait(20ms)
  is_on = was_on == (presses == 2)
  expect tab.is_checked("Repeat") == is_on and tab.is_visible(if is_on { "Stop" } else { "Sing" })
  expect squares_of(tab, ".lit") == (if is_on { "F3" } else { "" })
    and Speaker.hush.calls.is_empty()
  expect Speaker.play.calls.size - Speaker.take_back_voice.calls.size == (if is_on { 5 } else { 4 })
}

test "if the next time would begin with a gap, switching Repeat off late takes no voice back" {
  tab = open_saved(green_save(".a", "5 3"))
  tab.click("Repeat")
  start_singing(tab)
  wait(800ms)
  tab.click("Repeat")
  wait(90ms)
  expect tab.is_visible("Sing") and Speaker.take_back_voice.calls.is_empty()
}

test "with Repeat on, a gap comes round with the song" {
  tab = open_saved(green_save(".a+b", "3 5 2"))
  tab.click("Repeat")
  start_singing(tab)
  always(
    () => tab.texts(css(".tally")) == ["1 gap in 3 notes"],
    () => { expect follow(tab, 6) == "Ada - Bram Ada - Bram" },
  )

  expect singers_heard() == "Ada Bram Ada Bram Ada"
}

test "Repeat is only this tab's, lasts from verse to verse, and leaves the bells alone" {
  tab = open_saved(brook())
  tab.click("Repeat")
  start_singing(tab)
  wait(2s)
  stroke(tab, "J6")
  expect tab.is_visible("Sing") and tab.is_checked("Repeat")
  tab.click("Hear the tune")
  wait(4s)
  expect heard().ends_with("Hugo:do:440 do do sol mi") and tab.count(css(".now")) == 0

  for (desk, field) in [("Compose", "Words"), ("Set", "Title")] {
    tab.click(desk)
    tab.press_in(field, "p")
    expect tab.value(field).contains("p") and tab.is_checked("Repeat")
  }

  tab.click("Verse 1")
  expect tab.is_checked("Repeat") and not open_tab("/").is_checked("Repeat")
  tab.reload()
  expect not tab.is_checked("Repeat")
}

test "the keys work while the Repeat switch has the focus" {
  tab = open_saved(brook())
  tab.click("Repeat")
  expect tab.is_focused("Repeat")
  tab.press("p")
  tab.press("s")
  expect not tab.is_checked("Repeat") and tab.is_visible("Stop")
}

test "the first time through finishes a verse, and its applause ends the song" {
  tab = open_tab("/#verse-{brook_code()}")
  house(tab, "Hugo", "B5")
  stroke(tab, "B4")
  tab.click("Repeat")
  start_singing(tab)
  wait(1750ms)
  expect tab.count(css(".applause")) == 0
  wait(2s)
  expect tab.has_text(css(".applause"), "This verse has its star")
  expect singers_heard() == "Hugo Ada Hugo Ada"

  tab.click("Stay here")
  start_singing(tab)
  expect follow(tab, 9) == "Hugo Ada Hugo Ada Hugo Ada Hugo Ada Hugo"
  expect tab.count(css(".applause")) == 0
}

test "if another tab wins the applause during the last note, the song goes round" {
  tab = open_saved(planned_save(1))
  tab.click("Repeat")
  start_singing(tab)
  wait(3450ms)
  var elsewhere = read_save(tab)
  elsewhere.records[verses[0].id] = 2
  write_save(tab, elsewhere)
  wait(80ms)
  expect singers_heard() == "Ada Bram Ada Cleo Bram Ada Cleo" and tab.count(css(".applause")) == 0
}

test "if another tab loses the record during the last note, applause ends the song after all" {
  var save = planned_save(1)
  save.records[verses[0].id] = 2
  tab = open_saved(save)
  tab.click("Repeat")
  start_singing(tab)
  wait(3450ms)
  write_save(tab, planned_save(1))
  wait(80ms)
  expect tab.count(css(".applause")) == 1 and tab.count(css(".lit")) == 0
  expect singers_heard() == "Ada Bram Ada Cleo Bram Ada Cleo"
    and Speaker.take_back_voice.calls.size == 1
}

test "where Ada ends the song, Cleo begins it again, and the score and the lanes show that" {
  tab = open_saved(planned_save(1))
  tab.click("Sing")
  wait(4s)
  tab.click("Stay here")
  tab.click("Repeat")
  start_singing(tab)

  // The tune is on its way from Ada, at E4, while her note is still marked.
  wait(3450ms)
  expect (tab.attribute(css(".trail"), "d") else "").starts_with("M 360 280 ")
  expect tab.texts(css(".now .word")) == ["sing."] and voices(tab) == "Ada Bram Ada Cleo Bram Ada"
  wait(70ms)
  expect follow(tab, 2) == "Cleo Bram" and voices(tab) == "Cleo Bram Ada Cleo Bram Ada"
  expect singers_heard().ends_with("Bram Ada Cleo Bram Ada Cleo Bram Ada")
  tab.click("Stop")
  expect voices(tab) == "Ada Bram Ada Cleo Bram Ada"
}

test "a gap that comes of going round is counted and explained until the song ends" {
  (row, melody, chain, reason) = each(
    (".a+b", "3 2 3", "Bram Ada", "Ada has just sung, and needs a breath."),
    (".a+b+g", "3 1 4", "Bram Greta", "Ada can’t hear Greta, who has the tune."),
  )

  // It's a verse that has been sung already, whose panel has no gap to explain at first.
  theirs = green_save(row, melody)
  var save = Progress {}
  id = save.shelve(received(theirs))
  save.maps[id] = theirs.maps[green.id]
  save.records[id] = 1
  save.last_opened = id

  tab = open_saved(save)
  tab.click("Repeat")
  start_singing(tab)
  expect follow(tab, 8) == "Ada {chain} - {chain} - Bram"
  expect tab.texts(css(".tally")) == ["1 gap in 3 notes"]
    and tab.texts(css(".missing li"))[0] == reason
  expect tab.is_visible("To the shelf")
  tab.press("p")
  wait(1s)
  expect tab.texts(css(".tally")) == ["No gaps!"] and tab.count(css(".missing")) == 0
}

test "a later time through is sung so as to spare the next its gaps" {
  set_time_limit(120s)
  tab = open_saved(green_save("", "5 3 5 5 5 6 6"))
  for (name, square) in [("Dov", "C2"), ("Finn", "E2"), ("Lark", "B4"), ("Edie", "E4")] {
    house(tab, name, square)
  }

  stroke(tab, "D2 D4 C4")
  tab.click("Repeat")
  start_singing(tab)
  expect follow(tab, 14) == "Finn Dov Finn Dov Finn Edie Lark - - - - - Lark Edie"
  expect follow(tab, 14) == "Finn Dov Finn Dov Finn Edie Finn Dov - Dov Finn Dov Finn Edie"
}

test "an arch that brings the tune back to the first singer rings, and echoes" {
  tab = open_saved(green_save(".a*b", "3 2"))
  tab.click("Repeat")
  start_singing(tab)
  wait(10ms)
  expect squares_of(tab, ".ringing") == ""
  wait(880ms)
  expect squares_of(tab, ".ringing") == "C3" and squares_of(tab, ".lit") == "B3"
  expect Speaker.play.calls.map(call => call.args.sound is :voice(it) and it.echoes)
    == [false, true, true]
}

test "a full tune slides back to its first note, and is still on the beat ten times later" {
  set_time_limit(300s)
  tab = open_saved(green_save(".a+b", "3 2 ".repeat(32)))
  tab.resize(390, 700)
  tab.click("Repeat")
  start_singing(tab)
  tab.set_frame_rate(1)
  wait(28150ms)
  for (count, time) in [(65, 253420ms), (641, 0s)] {
    expect tab.texts(css(".lit .name")) == ["Bram"] and tab.count(css(".now:last-child")) == 1
    expect tab.bounding_box(css(".score li:first-child")).x < 0.0
    wait(20ms)
    expect tab.texts(css(".lit .name")) == ["Ada"] and Speaker.play.calls.size == count
    expect tab.bounding_box(css(".now:first-child")).x >= 0.0
    wait(time)
  }

  expect Speaker.play.calls.all(call => call.args.delay == 190ms)
}
