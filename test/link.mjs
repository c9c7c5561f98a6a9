#!/usr/bin/env node
// The largest verse is sent from a browser that won't copy it, and takes the last place on a shelf.
import assert from "node:assert/strict";
import { withChromium } from "./support/chromium.mjs";

// Twelve singers, 30 squares of lane and five arches.
const map = ["...........", "a+b+c+d+e+f", "++*+*+*+*+*", "g+h+i+j+k+l", "+".repeat(14)].join("").padEnd(77, ".");
const composed = (title) => ({ melody: "1 ".repeat(64), words: "歌 ".repeat(300), title });
const saving = (progress) => `localStorage.progress = ${JSON.stringify(JSON.stringify(progress))};`;

await withChromium(async (open) => {
  const title = "歌".repeat(30);
  const green = { last_opened: "The Green", maps: { "The Green": map }, composition: composed(title) };
  const setter = await open(`${saving(green)} navigator.clipboard.writeText = () => Promise.reject(new Error("no"));`);
  await setter.click("[role=tab]:last-child");
  await setter.click(".setter button");
  await setter.waitFor(`document.querySelector("dialog input")`);
  const link = await setter.evaluate(`document.querySelector("dialog input").value`);

  const codes = {};
  for (let number = 1; number <= 19; number++) {
    const card = JSON.stringify({ map, composition: composed(`Verse ${number}`) });
    codes[`friend ${number}`] = Buffer.from(card).toString("base64url");
  }

  const friend = await open(saving({ shelf: { codes, last_number: 19 } }));
  await friend.evaluate(`location.href = ${JSON.stringify(link)}`);
  await friend.waitFor(`document.querySelector("aside h2").textContent === "${title}"`);
  assert.deepEqual(await friend.texts(".tally, .tool small"), ["64 gaps in 64 notes", "34 left", "5 left"]);
  await friend.click(".to-shelf");
  await friend.waitFor(`document.querySelector(".shelf")`);
  assert.deepEqual((await friend.texts(".shelf b")).slice(18), ["Verse 19", title]);
  console.log(`ok: the largest verse travels in a link of ${link.length} letters`);
});
