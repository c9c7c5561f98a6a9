#!/usr/bin/env node
// Records the shortest gap after every pitch at every length, with an echo and without. The walls
// ring more at some pitches than at others, so no one note can stand for the rest.
import assert from "node:assert/strict";

import { withChromium } from "./support/chromium.mjs";
import { halfBeat, lead, record } from "./support/recording.mjs";

// Everyone who knows each step of the scale, by their marks on a map.
const choirs = { 1: "abh", 2: "bcgl", 3: "acdk", 4: "egk", 5: "dfhj", 6: "efil", 7: "ijk", 8: "il" };
const lengths = [1, 2, 3, 4, 5, 6, 7, 8];
const vowels = ["ee", "oo", "eh", "oh", "ah"];

// The choir lives in a row and takes turns, so the gaps come after each of them.
async function findFilledGaps(open, step, between) {
  const isUnknown = (other) => [...choirs[other]].every((mark) => !choirs[step].includes(mark));
  const gap = `${Object.keys(choirs).find(isUnknown)}:1`;

  // After the notes alone come some that follow the same pitch, while the walls still ring with it.
  const phrases = [...lengths.map((length) => [length]), [1, 1], [2, 1], [2, 2], [1, 1, 1, 1]];
  const green = {
    map: `..${[...choirs[step]].join(between)}`,
    melody: phrases.map((phrase) => `${phrase.map((length) => `${step}:${length}`).join(" ")} ${gap}`).join(" "),
    words: Array.from({ length: 64 }, (_, at) => vowels[at % vowels.length]).join(" "),
  };
  let end = lead;
  const gapStarts = phrases.map((phrase) => (end += phrase.reduce((sum, length) => sum + length, 1) * halfBeat) - halfBeat);
  const recording = await record(open, green, async ({ click, wait }) => {
    await click(".sing");
    await wait(end);
  });

  // This hears both ears, and is measured against the first note, so neither the panning nor the
  // volume can hide anything.
  const power = (from, to) => Math.hypot(recording.level(from, to, "left"), recording.level(from, to, "right"));
  const share = (from, to) => power(from, to) / power(lead + 60, lead + 160);

  return gapStarts.flatMap((start, at) => {
    assert.notEqual(recording.note(start - 160, start - 10), "-", "the note before a gap wasn't sung");
    const heard = recording.note(start + 60, start + 210);
    const [whole, last] = [share(start + 60, start + 210), share(start + 170, start + 210)];
    if (heard === "-" && whole < 1 / 4 && last < 1 / 8) return [];
    const levels = `${whole.toFixed(2)} as loud as a note, and ${last.toFixed(2)} at its end`;
    return [`in ${green.map}, after step ${step} for ${phrases[at]} half beats: heard "${heard}", ${levels}`];
  });
}

await withChromium(async (open) => {
  const filled = [];
  for (const step of Object.keys(choirs)) {
    filled.push(...(await Promise.all(["*", "+"].map((between) => findFilledGaps(open, step, between)))).flat());
  }
  assert(filled.length === 0, `${filled.length} gaps were filled:\n${filled.join("\n")}`);
  console.log("ok: the shortest gap is heard as a gap, and what came before dies away in it");
});
