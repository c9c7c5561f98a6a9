#!/usr/bin/env node
// Records the built page through its real speaker, and checks what a player would hear.
import assert from "node:assert/strict";

import { runTests } from "./support/chromium.mjs";
import { halfBeat, lead, record } from "./support/recording.mjs";

// The first note waits for a sleeping device until this many milliseconds after the click.
const patience = 2000;

const sing = ".sing";
const bells = ".controls .small";

// Ada, Bram, Ada, a gap, Bram, Ada, and a gap since Ada has just sung.
const duet = { map: ".a+b", melody: "3 2 1:4 6 2:1 1:1 3" };
const duetHeard = "mi mi re re do do do do - - re do - -";

// The note that's heard in each half beat, once the last one has had time to fade.
function transcribe(recording, start, halfBeats, octave = 0) {
  const starts = Array.from({ length: halfBeats }, (_, at) => start + at * halfBeat);
  return starts.map((from) => recording.note(from + 60, from + halfBeat - 10, octave)).join(" ");
}

// A voice swells for about 10 ms before it counts as begun.
function assertBegins(recording, due) {
  const onset = recording.onset(due - 150);
  assert(due <= onset && onset <= due + 25, `a note that was due at ${due} ms began at ${onset}`);
}

function singThrough(open, green) {
  return record(open, green, async ({ click, wait }) => {
    await click(sing);
    await wait(3600);
  });
}

// Lays a lane across the map, in this many moves that are `pause` apart.
function dragAcross(open, moves, pause) {
  return record(open, { map: "", melody: "1" }, async ({ click, mouse, wait }) => {
    // This wakes the device.
    await click(bells);
    await click(bells);
    await wait(200);
    await mouse("mousePressed", "#map", 0.1);
    for (let move = 1; move <= moves; move++) {
      await mouse("mouseMoved", "#map", 0.1 + (0.8 * move) / moves);
      await wait(pause);
    }
    await wait(400);
  });
}

const tests = {
  async "each note sounds when it's due, at its pitch and for its length, and gaps are silent"(open) {
    const recording = await singThrough(open, duet);
    assert.equal(transcribe(recording, lead, 14), duetHeard);
    assertBegins(recording, lead);
    assertBegins(recording, lead + 10 * halfBeat);
  },

  async "the bells ring every note, an octave up, in an empty village"(open) {
    const recording = await record(open, { map: "", melody: "3:1 2:1 1:1 6:1 5:1" }, async ({ click, wait }) => {
      await click(bells);
      await wait(1400);
    });
    assert.equal(transcribe(recording, lead, 5, 1), "mi re do la sol");
    assertBegins(recording, lead);
  },

  async "the bells ring a repeated note each time, however short it is"(open) {
    const recording = await record(open, { map: "", melody: "3:1 3:1 3:1 3:1" }, async ({ click, wait }) => {
      await click(bells);
      await wait(1200);
    });
    for (const due of [1, 2, 3].map((at) => lead + at * halfBeat)) {
      assert(recording.level(due + 10, due + 50) > recording.level(due - 50, due - 10), `at ${due} ms`);
    }
  },

  async "Stop cuts off the note that's sounding"(open) {
    const recording = await record(open, { map: ".a+b", melody: "3:8 2" }, async ({ click, wait }) => {
      await click(sing);
      await wait(lead + 2 * halfBeat);
      await click(sing);
      await wait(2000);
    });
    assert.equal(transcribe(recording, lead, 10), "mi mi - - - - - - - -");
  },

  async "Stop silences a note that was on its way, and the village can sing again"(open) {
    const recording = await record(open, duet, async ({ click, wait }) => {
      for (const time of [40, 960, 3600]) {
        await click(sing);
        await wait(time);
      }
    });
    assert(recording.onset(0, 0.001) > 1000 + lead, "something was heard after Stop");
    assert.equal(transcribe(recording, 1000 + lead, 14), duetHeard);
  },

  async "starting over cuts off the note that's sounding"(open) {
    const recording = await record(open, { map: ".a+b", melody: "3:8" }, async ({ click, wait }) => {
      await click(sing);
      await wait(lead + 2 * halfBeat);
      await click("[aria-label='Start over']");
      await wait(1400);
    });
    assert.equal(transcribe(recording, lead, 8), "mi mi - - - - - -");
  },

  async "if the page is held up, the rest of the song comes late and not all at once"(open) {
    const recording = await record(open, duet, async ({ click, wait, freeze }) => {
      await click(sing);
      await wait(300);
      await freeze(1700);
      await wait(2800);
    });
    assert.equal(transcribe(recording, lead, 8), "mi mi - - - - - -");
    assert.equal(transcribe(recording, 2000, 12), "re re do do do do - - re do - -");
  },

  async "a song that's held up while the browser refuses sound still comes to its end"(open) {
    for (const button of [sing, bells]) {
      await record(open, duet, async ({ click, wait, freeze, evaluate }) => {
        const isPlaying = () => evaluate(`!!document.querySelector(".now")`);
        await evaluate("studio.refuseSound(), studio.slowDown()");
        await click(button);
        await wait(patience + 110);
        await freeze(1700);
        await wait(100);
        assert(await isPlaying());
        await wait(2800);
        assert(!(await isPlaying()));
        assert.equal(await evaluate(`document.querySelector("${sing}").textContent`), "Sing");
      });
    }
  },

  async "a device that takes a second to wake doesn't sound the first notes as a chord"(open) {
    const recording = await record(open, duet, async ({ click, wait, evaluate }) => {
      await evaluate("studio.wakeSlowly(1000)");
      await click(sing);
      await wait(4600);
    });
    assert.equal(transcribe(recording, recording.onset(0), 14), duetHeard);
  },

  async "however slowly the device wakes, a note sounds while its doorway is lit, or not at all"(open) {
    const heardAfter = new Map([100, 240, 400, 700, 1900].map((time) => [time, duetHeard]));
    heardAfter.set(2600, "- - - - do do do do - - re do - -");
    heardAfter.set(3600, "- - - - - - - - - - re do - -");
    for (const [time, heard] of heardAfter) {
      let firstLit = 0;
      const recording = await record(open, duet, async ({ click, wait, evaluate }) => {
        await evaluate(`studio.wakeSlowly(${time})`);
        await click(sing);
        for (; firstLit < 3000 && !(await evaluate(`!!document.querySelector(".lit")`)); firstLit += 20) {
          await wait(20);
        }
        await wait(3400);
      });
      assert.equal(transcribe(recording, firstLit, 14), heard, `when waking takes ${time} ms`);
    }
  },

  async "Stop ends a song that's waiting for the device"(open) {
    const recording = await record(open, duet, async ({ click, wait, evaluate }) => {
      await evaluate("studio.wakeSlowly(1000)");
      for (const time of [400, 2400]) {
        await click(sing);
        await wait(time);
      }
      assert.equal(await evaluate(`document.querySelectorAll(".now").length`), 0);
    });
    assert.equal(recording.peak(), 0);
  },

  async "sounds that were asked for while the device slept don't all come when it wakes"(open) {
    for (const target of [".score button", "#map"]) {
      const clickOften = (times) =>
        record(open, duet, async ({ click, wait, evaluate }) => {
          await evaluate("studio.wakeSlowly(1600)");
          for (let count = 0; count < times; count++) {
            await click(target);
            await wait(200);
          }
          await wait(2000);
        });
      const [once, often] = [(await clickOften(1)).peak(), (await clickOften(7)).peak()];
      assert(once > 0.1 && often < 1.1 * once, `${target} peaked at ${once} once, and ${often} often`);
    }
  },

  async "building is heard as a knock"(open) {
    const recording = await record(open, duet, async ({ click, wait }) => {
      await wait(200);
      await click("#map");
      await wait(200);
    });
    assertBegins(recording, 200);
  },

  async "a lane that's laid with one flick doesn't bang"(open) {
    const peak = (await dragAcross(open, 1, 0)).peak();
    assert(0.1 < peak && peak < 0.3, `the sound peaked at ${peak}`);
  },

  async "however fast the player drags or repeats a note, it's heard and doesn't clip"(open) {
    const peaks = {};
    for (const [moves, pause] of [[2, 16], [4, 8], [10, 4], [10, 60]]) {
      peaks[`${moves} moves, ${pause} ms apart`] = (await dragAcross(open, moves, pause)).peak();
    }

    // A key that's held repeats about every 32 ms, and low do's bell is in step with itself at 100 and 200.
    for (const pause of [32, 100, 200]) {
      const recording = await record(open, { map: "", melody: "1" }, async ({ click, wait }) => {
        for (let count = 0; count < 12; count++) {
          await click(".score button");
          await wait(pause);
        }
      });
      peaks[`notes ${pause} ms apart`] = recording.peak();
    }
    assert.deepEqual(Object.entries(peaks).filter(([, peak]) => peak < 0.1 || peak > 0.8), []);
  },

  async "a voice comes from its cottage's side of the map"(open) {
    const west = await singThrough(open, { map: "a", melody: "3" });
    const east = await singThrough(open, { map: "..........a", melody: "3" });
    assert(west.level(250, 600, "left") > 2 * west.level(250, 600, "right"));
    assert(east.level(250, 600, "right") > 2 * east.level(250, 600, "left"));
  },

  async "an arch adds a quiet echo to the note that it brings, and the two don't clip"(open) {
    const plain = await singThrough(open, { map: "a+d", melody: "1 5:4" });
    const arched = await singThrough(open, { map: "a*d", melody: "1 5:4" });
    const echo = arched.minus(plain);
    const delay = echo.onset(0, 0.001) - (lead + 2 * halfBeat);
    assert(100 < delay && delay < halfBeat, `the echo came after ${delay} ms`);
    const share = echo.level(900, 1400) / plain.level(900, 1400);
    assert(0.1 < share && share < 0.4, `the echo was ${share} as loud as the voice`);
    assert(arched.peak() < 0.8, `the sound peaked at ${arched.peak()}`);
  },

  async "an echo isn't cut short when the browser collects garbage"(open) {
    const singWith = (work) =>
      record(open, { map: "a*b", melody: "3:1 2:1 ".repeat(4) }, async ({ click, wait, evaluate }) => {
        await click(sing);
        for (let count = 0; count < 36; count++) {
          await wait(60);
          await evaluate(work);
        }
      });
    const busy = await singWith("for (let count = 0; count < 6; count++) void new ArrayBuffer(5e7)");
    assert.equal(busy.minus(await singWith("")).onset(0, 0.001), Infinity);
  },

  async "no note is heard in the shortest gap after an echo"(open) {
    const recording = await singThrough(open, { map: "a*d", melody: "1 5 5:1 1" });
    assert.equal(transcribe(recording, lead, 7), "do do sol sol - do do");
  },

  async "no note is heard in the shortest gap after an echoed la, at which the walls ring loudest"(open) {
    const recording = await singThrough(open, { map: "...a*f", melody: "1 6 6:1 1" });
    assert.equal(transcribe(recording, lead, 7), "do do la la - do do");
  },

  async "a bell that was rung just before a song isn't heard in its first gap"(open) {
    const recording = await record(open, { map: "a", melody: "6:1 1" }, async ({ click, wait }) => {
      await click(".score button");
      await wait(40);
      await click(sing);
      await wait(1000);
    });
    assert.equal(transcribe(recording, 40 + lead, 3), "- do do");
  },

  async "Stop silences an echo that was on its way"(open) {
    const stopBeforeSecondNote = async ({ click, wait }) => {
      await click(sing);
      await wait(2 * halfBeat + 40);
      await click(sing);
      await wait(1000);
    };
    const plain = await record(open, { map: "a+d", melody: "1 5:4" }, stopBeforeSecondNote);
    const arched = await record(open, { map: "a*d", melody: "1 5:4" }, stopBeforeSecondNote);
    assert.equal(arched.minus(plain).onset(0, 0.001), Infinity);
  },
};

await runTests(tests);
