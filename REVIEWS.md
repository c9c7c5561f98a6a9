# Reviews

## 2027-01-09, of ec9258d, after Repeat

One bug was found. Everything here was seen in the built page, in Chromium.

### Bug: a repeating song keeps gaps that looking one time ahead would spare

README.md says, under Repeat: "Among chains that are as good, the village looks one more time ahead
to spare a gap there." In some villages it doesn't, and the needless gaps come round for ever.

**Input.** On a fresh green, house Dov at C2, Finn at E2, Lark at B4 and Edie at E4. Lay D2, D3, C4
and D4. Write sol, mi, sol, sol, sol, la, la. Switch on Repeat and press Sing. A dash is a gap.

| Time | The page sings | The right answer |
|-|-|-|
| 1 | Finn Dov Finn Dov Finn Edie Lark | the same |
| 2 | – – – – – Lark Edie | the same |
| 3 | Finn Dov Finn Dov Finn Edie **Lark** | Finn Dov Finn Dov Finn Edie **Finn** |
| 4 | – – – – – Lark Edie (**5 gaps**) | Dov – Dov Finn Dov Finn Edie (**1 gap**) |

**Why.** Both third times have no gaps, so they're as good, and the one that ends with Finn spares
four gaps in the next. The page goes on alternating no gaps with five, where it should be one.

**Another input,** where it goes wrong at the first join. House Edie at D1, Lark at B2, Ivy at E3,
Kit at B4 and Greta at D5. Lay D2, B3, C3, D3 and D4, and write re, mi, ti, fa, fa. After Lark, Kit,
Ivy, Edie, Greta, the page sings "– – Ivy Edie Greta" every time, with two gaps. The second time
should be "– – Ivy Greta Edie", which is as good, and lets every later one be "Greta – Ivy Greta
Edie", with one.

It's rare: a model of the page found it in about 1 of 10,000 small random songs. Rules 1 to 3 hold
in these songs, and each time through has the fewest gaps that it can, so no claim is false.

### For the owner to decide

- **May a whole song keep a gap for ever, when its village could go round with none?** House Dov at
  F1, Ada at D2, Hugo at G3 and Finn at D4. Lay E1, E2, D3, E3 and F3, and write la, do, mi. They
  sing Finn, Ada, Dov, and then "– Ada Dov" for ever. Finn, Hugo, Ada would go round whole, and one
  extra gap in the second time would lead to it. This follows README.md, which chooses one time
  through at a time, so mending the bug won't change it.
- **Should Words say when it cuts a paste short?** Of 690 letters it keeps the first 600, and
  doesn't say that the rest went. An emoji counts as two, so 400 of them become 300.

### What else was tried, and held

- 224 random villages and tunes, each five times through, against a separate model of earshot and
  the chain, which looks ahead as the page does. The score, the marked note and the number of
  syllables over the roofs agreed at every note.
- 2,300 random clicks, drags, keys, links, removals, Undos and Redos with Repeat on, against a plain
  list of the greens that there had been.
- The beat in real time: with twelve singers, 64 notes, a full shelf and 1,100 steps behind it, while
  typing and removing a verse, and in a hidden tab. With Chromium muted, a hidden tab slows to a
  note a second, which nobody hears.
- Our seven plans going round at 390 by 700, applause with Repeat on, a change from a second tab in
  mid-song, and keys in fields, in dialogs and on the switch. Holding P down flips it again and again.
- Markup, emoji, right-to-left text and one long word in Words and Title, sent as a verse and opened.
- Full storage, which the page reports and plays on through. A save cut short starts a fresh game,
  and its text is kept in storage.

Not tried: other browsers, a real phone, wireless headphones, and listening by ear.
