#!/usr/bin/env node
// Records repeating songs through the real speaker. Each has to sound, sample for sample, as its
// tune does when it's written out that many times and sung with Repeat off.
import assert from "node:assert/strict";

import { runTests } from "./support/chromium.mjs";
import { halfBeat, lead, record } from "./support/recording.mjs";

const sing = ".sing";
const repeat = ".repeat input";

// Ada and Bram, with an arch between them. The song first goes round at `join`.
const duet = { map: "a*b", melody: "3 2" };
const join = lead + 4 * halfBeat;

// Each step is a time, and then what to click or how long to hold the page up.
function play(open, green, steps, end) {
  return record(open, green, async ({ click, wait, freeze, evaluate }) => {
    const waitUntil = async (time) => wait(time - (await evaluate("performance.now()")));
    for (const [time, step] of steps) {
      await waitUntil(time);
      await (typeof step === "number" ? freeze(step) : click(step));
    }
    await waitUntil(end);
  });
}

async function assertWrittenOut(open, green, times, steps, end = 3000) {
  const heard = await play(open, green, [[0, sing], ...steps], end);
  const written = { ...green, melody: `${green.melody} `.repeat(times) };
  const wanted = await play(open, written, [[0, sing], ...steps.filter(([, step]) => step !== repeat)], end);
  assert(wanted.peak() > 0.1, "nothing was sung");
  assert.equal(heard.minus(wanted).onset(0, 0.001), Infinity, `with ${JSON.stringify(steps)}`);
}

const tests = {
  async "32 times through the shortest notes, with an echo, neither drift nor pile up"(open) {
    const lastTime = lead + 62 * halfBeat;
    await assertWrittenOut(open, { ...duet, melody: "3:1 2:1" }, 32, [[0, repeat], [lastTime + 100, repeat]], 15000);
  },

  async "a lone singer takes a breath at the join"(open) {
    await assertWrittenOut(open, { map: "a", melody: "3" }, 5, [[0, repeat], [2000, repeat]]);
  },

  async "with Repeat turned off at the last moment, the last note is whole and nothing follows it"(open) {
    for (const early of [150, 10]) await assertWrittenOut(open, duet, 1, [[0, repeat], [join - early, repeat]]);
  },

  async "with Repeat turned on at the last moment, or off and on again, the first note comes once and on the beat"(open) {
    for (const times of [[join - 10], [0, join - 150, join - 110], [join - 150, join - 110, join - 70]]) {
      await assertWrittenOut(open, duet, 2, [...times, join + 100].map((time) => [time, repeat]));
    }
  },

  async "Stop silences a first note that was on its way"(open) {
    await assertWrittenOut(open, duet, 2, [[0, repeat], [join - 150, sing]]);
  },

  async "if the page is held up over a join, the rest comes late and not all at once"(open) {
    for (const early of [300, 100]) {
      await assertWrittenOut(open, duet, 8, [[0, repeat], [join - early, 2000]], 5000);
    }
  },
};

await runTests(tests);
