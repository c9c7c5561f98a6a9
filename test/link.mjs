#!/usr/bin/env node
// Links are sent from a browser that refuses the clipboard, which a page test can't do.
import assert from "node:assert/strict";

import { runTests } from "./support/chromium.mjs";
import { brook, greenSave, mapOf, shelfSave, storing } from "./support/saves.mjs";

// Twelve singers, 30 squares of lane, five arches, and as many notes and words as there can be.
const largest = (title) => ({
  map: mapOf(". a+b+c+d+e+f ++*+*+*+*+* g+h+i+j+k+l +++++++++++ +++"),
  melody: "1 ".repeat(64),
  words: "歌 ".repeat(300),
  title,
});

const refusingClipboard = `navigator.clipboard.writeText = () => Promise.reject(new Error("no"));`;

async function openSet(open, green) {
  const page = await open(storing(greenSave(green)) + refusingClipboard);
  await page.click("[role=tab]:last-child");
  return page;
}

// The link that a button offers to be copied by hand.
async function linkFrom(page, button) {
  await page.click(button);
  await page.waitFor(`document.querySelector("dialog input")`);
  return page.evaluate(`document.querySelector("dialog input").value`);
}

const share = ".actions > :nth-child(2)";
const send = ".setter button";

await runTests({
  async "Share and Send as a verse show their links, and don't say that they were copied"(open) {
    const page = await openSet(open, brook());
    for (const [button, label, mark] of [
      [share, "Copy this link to share your green", "#green-"],
      [send, "Copy this link to send your verse", "#verse-"],
    ]) {
      assert(new URL(await linkFrom(page, button)).hash.startsWith(mark));
      assert.deepEqual(await page.texts("dialog label, dialog footer button, .toast"), [label, "Done"]);
      await page.click("dialog footer button");
      await page.waitFor(`!document.querySelector("dialog input")`);
    }
  },

  async "the largest verse travels in a link, and takes the last place on a shelf"(open) {
    const title = "歌".repeat(30);
    const link = await linkFrom(await openSet(open, largest(title)), send);

    const earlier = Array.from({ length: 19 }, (_, at) => largest(`Verse ${at + 1}`));
    const friend = await open(storing(shelfSave(earlier)));
    await friend.evaluate(`location.href = ${JSON.stringify(link)}`);
    await friend.waitFor(`document.querySelector("aside h2").textContent === "${title}"`);
    assert.deepEqual(await friend.texts(".tally, .tool small"), ["64 gaps in 64 notes", "34 left", "5 left"]);
    await friend.click(".to-shelf");
    await friend.waitFor(`document.querySelector(".shelf")`);
    assert.deepEqual((await friend.texts(".shelf b")).slice(18), ["Verse 19", title]);
  },
});
