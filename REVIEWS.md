# Reviews

Each is of the page as it was then. The bugs in both have since been fixed, and README.md has the
owner's answers to their questions.

## 2027-01-09, of ec9258d, after Repeat

One bug was found. Everything here was seen in the built page, in Chromium.

### Bug: a repeating song keeps gaps that looking one time ahead would spare

README.md says, under Repeat: "Among chains that are as good, the village looks one more time ahead
to spare a gap there." In some villages it doesn't, and the needless gaps come round for ever.

**Input.** On a fresh green, house Dov at C2, Finn at E2, Lark at B4 and Edie at E4. Lay D2, D3, C4
and D4. Write sol, mi, sol, sol, sol, la, la. Switch on Repeat and press Sing. A dash is a gap.

| Time | The page sings | The right answer |
|-|-|-|
| 1 | Finn Dov Finn Dov Finn Edie Lark | the same |
| 2 | – – – – – Lark Edie | the same |
| 3 | Finn Dov Finn Dov Finn Edie **Lark** | Finn Dov Finn Dov Finn Edie **Finn** |
| 4 | – – – – – Lark Edie (**5 gaps**) | Dov – Dov Finn Dov Finn Edie (**1 gap**) |

**Why.** Both third times have no gaps, so they're as good, and the one that ends with Finn spares
four gaps in the next. The page goes on alternating no gaps with five, where it should be one.

**Another input,** where it goes wrong at the first join. House Edie at D1, Lark at B2, Ivy at E3,
Kit at B4 and Greta at D5. Lay D2, B3, C3, D3 and D4, and write re, mi, ti, fa, fa. After Lark, Kit,
Ivy, Edie, Greta, the page sings "– – Ivy Edie Greta" every time, with two gaps. The second time
should be "– – Ivy Greta Edie", which is as good, and lets every later one be "Greta – Ivy Greta
Edie", with one.

It's rare: a model of the page found it in about 1 of 10,000 small random songs. Rules 1 to 3 hold
in these songs, and each time through has the fewest gaps that it can, so no claim is false.

### For the owner to decide

- **May a whole song keep a gap for ever, when its village could go round with none?** House Dov at
  F1, Ada at D2, Hugo at G3 and Finn at D4. Lay E1, E2, D3, E3 and F3, and write la, do, mi. They
  sing Finn, Ada, Dov, and then "– Ada Dov" for ever. Finn, Hugo, Ada would go round whole, and one
  extra gap in the second time would lead to it. This follows README.md, which chooses one time
  through at a time, so mending the bug won't change it.
- **Should Words say when it cuts a paste short?** Of 690 letters it keeps the first 600, and
  doesn't say that the rest went. An emoji counts as two, so 400 of them become 300.

### What else was tried, and held

- 224 random villages and tunes, each five times through, against a separate model of earshot and
  the chain, which looks ahead as the page does. The score, the marked note and the number of
  syllables over the roofs agreed at every note.
- 2,300 random clicks, drags, keys, links, removals, Undos and Redos with Repeat on, against a plain
  list of the greens that there had been.
- The beat in real time: with twelve singers, 64 notes, a full shelf and 1,100 steps behind it, while
  typing and removing a verse, and in a hidden tab. With Chromium muted, a hidden tab slows to a
  note a second, which nobody hears.
- Our seven plans going round at 390 by 700, applause with Repeat on, a change from a second tab in
  mid-song, and keys in fields, in dialogs and on the switch. Holding P down flips it again and again.
- Markup, emoji, right-to-left text and one long word in Words and Title, sent as a verse and opened.
- Full storage, which the page reports and plays on through. A save cut short starts a fresh game,
  and its text is kept in storage.

Not tried: other browsers, a real phone, wireless headphones, and listening by ear.

## 2027-01-09, of 6d1867d, a second look

This one looked where the last didn't: fingers, other screens, the keyboard alone, and tabs that act
at once. Two bugs were found, both in the built page, in Chromium. Touch and screens were emulated.

### Bug: of two friends' verses that open at once, one is lost, and its tab shows the other

**Input.** Send two verses with different titles, and put their links on another page, as in a mail.
Let the game's script take two seconds to download, as on a slow line. Ctrl+click one link, and the
other 0.7 s later.

**The right answer.** Both are on the shelf, and each tab shows its own. README.md says that "a link
adds its verse and opens it", and that opening one never changes another friend's verse.

**What the page did.** The shelf has only one, and both tabs show that one. Neither says that
anything went wrong, and the lost link is gone from its tab's address. This happened in 10 tries of
10, and with three links, two were lost in 10 of 10. It's the same with a quick download if the tabs
are opened together, and then five links leave one verse. With a quick download and 0.1 s between
the clicks, both were kept. What was saved earlier isn't harmed, and opening the lost link again
from the mail adds its verse.

### Bug: on a tall phone or a tablet, the map jumps in mid-drag, and lane goes on the wrong squares

**Input.** At 390 by 844, in a fresh verse 1, house Bram at E2 and Cleo at G3. Tap a gap in the song,
which scrolls to who is missing. Drag a finger straight across from the middle of E3 to that of F3.

**The right answer.** Lane at E3 and F3, which earns the star. That's what the same drag lays if the
gap isn't tapped first.

**What the page did.** As F3 fills the last gap, the map drops by 37 pixels under the finger, and
lane is laid at F2 too. Sung through, the verse says "You’ve laid 3 squares of lane", and gives no
star. A longer drag goes on in the wrong row: with Bram at G3 and Cleo at G5, one from F4 to I4 lays
F4, G4, H3 and I3. That was also seen at 412 by 840, 768 by 1024 and 820 by 1100, and with a mouse at
800 by 1000. Scrolling to the bottom by hand brings it on too, and the green has it at the last three
sizes. It wasn't seen at 390 by 700 or in a wide window. Undo takes back the whole drag.

### For the owner to decide

- **Should Ctrl+Y be Redo?** Many Windows users will try it, and today it can end Redo. Under
  Compose, type " oops" in Words and press Ctrl+Z there. Lay C3, press Ctrl+Z, and then Ctrl+Y. The
  browser puts " oops" back in Words, and the lane can no longer be redone.
- **Must the page work on a phone that's held sideways?** At 800 by 280, scrolled down to the map, it
  fills the screen but for 8 pixels at each side. A swipe on the woods then does nothing, and one on
  the grass lays lane, so it's hard to scroll on to the singers or Sing. At 844 by 340 there's room.

### What else was tried, and held

- All seven verses by the keyboard alone, building what Hint chalks. Each gave its star.
- Applause that opens while a finger or the mouse is down on the map, a card dragged by finger, a
  second finger and a cancelled touch. A pinch on the map lays lane, and doesn't zoom.
- Twelve screens from 320 by 568 to 2560 by 1300, where nothing scrolls sideways but the score.
- Ctrl+Z in dialogs, after its button goes dim, with Caps Lock and on a Russian layout. Chinese typed
  through an input method, past Title's limit.
- Going Back to the page after another tab changed the green, and a frozen tab whose verse was
  removed. Storage that's blocked, which the page reports and plays on through.
- A link with punctuation stuck to its end, which is refused as damaged.
- The longest and shortest notes mixed, on a processor slowed six times. Each was due within 12 ms of
  its beat.

Still not tried: other browsers, a real phone, a screen reader, and listening by ear.
