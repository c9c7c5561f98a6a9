#!/usr/bin/env node
// Friends' links open at once, in real tabs, each of which has its own copy of the browser's storage.
import assert from "node:assert/strict";
import { setTimeout as sleep } from "node:timers/promises";
import { withChromium } from "./support/chromium.mjs";
import { brook, codeOf, shelfSave, storing } from "./support/saves.mjs";

const verseLink = (title) => `#verse-${codeOf(brook(title))}`;

const fullMessage = "The shelf is full. Remove one of your friends’ verses, and open the link again.";

// Toasts fade, so they're noted as they come.
const notingToasts = `
  window.told = new Set();
  new MutationObserver(() => {
    for (const toast of document.querySelectorAll(".toast")) told.add(toast.textContent.replace("×", ""));
  }).observe(document, { childList: true, subtree: true });`;

// A page that isn't served by https has no locks.
const withoutLocks = "delete Navigator.prototype.locks;";

// Each click saves which verse is open, along with all else that the tab believes is saved.
const savingAllTheWhile = `window.clicking = setInterval(() => {
  document.querySelector("nav button:enabled[aria-current=false]").click();
}, 20);`;

// Opens a link for each title in a fresh profile that has `kept` verses on its shelf.
async function openTogether(newProfile, options) {
  const { titles, kept = 0, download = 0, apart = 0, hasLocks = true, isBusy = false } = options;
  const profile = await newProfile();
  const earlier = Array.from({ length: kept }, (_, at) => `Earlier ${at + 1}`);
  let player;
  if (kept > 0 || isBusy) {
    player = await profile.newTab(storing(shelfSave(earlier.map((title) => brook(title)))));
    await player.visit("");
  }

  const tabs = await Promise.all(titles.map(() => profile.newTab(notingToasts + (hasLocks ? "" : withoutLocks))));
  if (isBusy) await player.evaluate(savingAllTheWhile);
  profile.slowDownload(download);
  await Promise.all(
    tabs.map(async (tab, at) => {
      await sleep(at * apart);
      await tab.visit(verseLink(titles[at]));
      await tab.waitFor(`location.hash === ""`);
    }),
  );

  if (isBusy) await player.evaluate("clearInterval(clicking)");
  await eventually(() => checkOutcome(tabs, titles, earlier, hasLocks));
  for (const tab of tabs) {
    const shown = await headingOf(tab);
    await tab.reload();
    assert.equal(await headingOf(tab), shown, "a reload shows the same verse");
  }

  await profile.close();
}

// As many verses are added as there's room for, once each. A tab shows its own, or else says why not.
async function checkOutcome(tabs, titles, earlier, hasLocks) {
  const shelf = await shelfOf(tabs[0]);
  const added = shelf.slice(earlier.length);
  assert.deepEqual(shelf.slice(0, earlier.length), earlier);
  assert.equal(added.length, Math.min(new Set(titles).size, 20 - earlier.length), `${titles} added ${added}`);
  assert.equal(new Set(added).size, added.length, `${titles} added ${added}`);
  for (const [at, tab] of tabs.entries()) {
    const told = await tab.evaluate("[...told]");

    // Without locks, a verse that was refused may come back in another tab's save, and take a place.
    if (added.includes(titles[at]) && (hasLocks || shelf.length < 20 || told.length === 0)) {
      assert.deepEqual([await headingOf(tab), told], [titles[at], []]);
    } else {
      assert.deepEqual(told, [fullMessage]);
    }
  }
}

const headingOf = async (tab) => (await tab.texts("aside h2"))[0];

async function shelfOf(tab) {
  await tab.evaluate(`document.querySelector(".to-shelf").click()`);
  await tab.waitFor(`document.querySelector(".shelf")`);
  return tab.texts(".shelf li b");
}

// Tabs hear of one another's saves a moment late.
async function eventually(check) {
  for (let tries = 0; tries < 50; tries++) {
    try {
      return await check();
    } catch {
      await sleep(200);
    }
  }

  await check();
}

async function shareAmongVerses(newProfile) {
  const profile = await newProfile();
  const links = [verseLink("A"), `#green-${codeOf(brook("Ours"))}`, verseLink("B")];
  const tabs = await Promise.all(links.map(() => profile.newTab()));
  profile.slowDownload(300);
  await Promise.all(tabs.map((tab, at) => tab.visit(links[at])));
  await eventually(async () => {
    assert.deepEqual(await Promise.all(tabs.map(headingOf)), ["A", "The Green", "B"]);
    assert.deepEqual((await shelfOf(tabs[1])).sort(), ["A", "B"]);
    assert.deepEqual(await tabs[1].texts(".score .voice"), ["Hugo", "Ada", "Hugo", "Dov"]);
  });
  await profile.close();
}

// One tab never ends its turn, and another is sent a second link while its first is waiting.
async function waitBehindStuckTab(newProfile) {
  const profile = await newProfile();
  const [stuck, tab] = [await profile.newTab(), await profile.newTab()];
  await stuck.visit("");
  await stuck.evaluate(`new Promise((held) => navigator.locks.request("links", () => new Promise(() => held())))`);
  await tab.visit(verseLink("A"));
  await tab.waitFor(`navigator.locks.query().then(({ pending }) => pending.length === 1)`);
  assert.equal(await tab.evaluate("location.hash"), verseLink("A"));
  await tab.visit(verseLink("B"));
  await tab.waitFor(`location.hash === ""`);
  assert.deepEqual([await headingOf(tab), await shelfOf(tab)], ["B", ["A", "B"]]);
  await profile.close();
}

await withChromium(async (_, newProfile) => {
  await openTogether(newProfile, { titles: ["A", "B"], download: 2000, apart: 700 });
  await openTogether(newProfile, { titles: ["A", "B", "C", "D", "E"] });
  await openTogether(newProfile, { titles: ["A", "A"] });
  await openTogether(newProfile, { titles: ["A", "B"], kept: 19 });

  for (const hasLocks of [true, false]) {
    for (const isBusy of [true, false]) {
      await openTogether(newProfile, { titles: ["A", "B", "A", "C"], download: 300, hasLocks, isBusy });
    }

    await openTogether(newProfile, { titles: ["A", "B", "C", "D"], kept: 18, download: 300, hasLocks });
  }

  await shareAmongVerses(newProfile);
  await waitBehindStuckTab(newProfile);
  console.log("ok: links that open at once each add their verse, or say that the shelf is full");
});
