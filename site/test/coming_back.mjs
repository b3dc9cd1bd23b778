#!/usr/bin/env node
// Leaves the built page and comes back to it. Chromium keeps such a page alive and doesn't load it
// again, which the page tests can't do.
import assert from "node:assert/strict";
import { describe, test } from "node:test";
import { setTimeout as sleep } from "node:timers/promises";
import { withPage } from "./support/browser.mjs";
import { setClock } from "./support/clock.mjs";
import { plantOldLogbook, tryOf107 } from "./support/tries.mjs";

async function openEvening8(page, query = "") {
  await page.navigateBy("Page.navigate", { url: `${await page.run(() => location.origin)}/${query}` });
  await page.waitForText("Evening 8 · tonight's harbor");
}

// This runs in the page. A transaction waits for all those before it, so an empty one outlasts them.
async function isStorageIdle() {
  for (const { name } of await indexedDB.databases()) {
    const opening = indexedDB.open(name);
    await new Promise((done) => (opening.onsuccess = done));
    const database = opening.result;
    await new Promise((done) => (database.transaction(database.objectStoreNames, "readwrite").oncomplete = done));
    database.close();
  }
  const { held, pending } = await navigator.locks.query();
  return held.length + pending.length === 0;
}

// The page's storage works in steps, so finding it idle once isn't enough.
async function settle(page) {
  for (let look = 0; look < 5; look++) {
    await sleep(100);
    await page.until("the storage to be idle", isStorageIdle);
  }
}

async function leaveAtOnceAndComeBack(page, days, meanwhile = () => {}) {
  await page.run((it) => {
    addEventListener("pagehide", () => (sessionStorage.daysPassed = it));
    addEventListener("pageshow", () => (window.wasKeptAlive = true));
  }, days);
  await page.navigateBy("Page.navigate", { url: "data:text/html,Another site" });
  await page.waitForText("Another site");
  await meanwhile();
  await page.send("Page.bringToFront");
  const { entries, currentIndex } = await page.send("Page.getNavigationHistory");
  await page.navigateBy("Page.navigateToHistoryEntry", { entryId: entries[currentIndex - 1].id });
  await page.waitFor(".prompt");
  await settle(page);
}

// Chromium may drop a page that's left while it's using storage, and coming back is then a plain load.
async function leaveAndComeBack(page, days, meanwhile) {
  await settle(page);
  await leaveAtOnceAndComeBack(page, days, meanwhile);
  assert.ok(await page.run(() => window.wasKeptAlive), "Chromium didn't keep the page alive.");
}

// The heading, and the turn or whatever is in its place.
const whatShows = (page) => page.texts("#evening, .prompt .eyebrow");

describe("coming back after midnight", () => {
  test("gives the new evening, if no die was placed", () =>
    withPage(async (page) => {
      await openEvening8(page);
      await leaveAndComeBack(page, 1);
      assert.deepEqual(await whatShows(page), ["Evening 9 · tonight's harbor", "Turn 1 of 12"]);
    }, setClock));

  test("gives the game that was under way, and doesn't call it tonight's", () =>
    withPage(async (page) => {
      await openEvening8(page);
      await page.place(5, "puffin");
      await leaveAndComeBack(page, 1);
      assert.deepEqual(await whatShows(page), ["Evening 8", "Turn 2 of 12"]);
    }, setClock));
});

// Opens evening 8 with this many dice.
async function openAfter(page, dice, query) {
  const taken = { boats: 17, coins: 107 };
  const best = dice === 12 ? { best: { taken, target: taken } } : {};
  await plantOldLogbook(page, 8, { moves: tryOf107.slice(0, dice), ...best });
  await openEvening8(page, query);
}

// Each sets up a tab that's about to be left, and may give what happens while it's away.
const situations = {
  "a finished evening": (page) => openAfter(page, 12),
  "a broken link": (page) => openAfter(page, 0, "?evening=x"),
  "a best try": (page) => openBestTry(page),
  "a linked evening's best try": (page) => openBestTry(page, "?evening=8"),
  "a game that another tab begins": (page, browser) => playedElsewhere(page, browser, 0),
  "a game that another tab finishes": (page, browser) => playedElsewhere(page, browser, 11),
};

async function openBestTry(page, query) {
  await openAfter(page, 12, query);
  await page.run(() => void (location.hash = "best"));
  await page.waitForText("From your logbook");
}

async function playedElsewhere(page, browser, dice) {
  await openAfter(page, dice);
  return async () => {
    const other = await browser.openTab("?evening=8");
    await other.place(tryOf107[dice].face, tryOf107[dice].buoy);
  };
}

describe("coming back after midnight shows just what a reload does", () => {
  for (const [situation, setUp] of Object.entries(situations)) {
    test(`with ${situation}`, () =>
      withPage(async (page, browser) => {
        await leaveAndComeBack(page, 1, await setUp(page, browser));
        const shown = await whatShows(page);
        await page.navigateBy("Page.reload");
        await page.until("the reload", () => !window.wasKeptAlive && !!document.querySelector(".prompt"));
        await settle(page);
        assert.deepEqual(shown, await whatShows(page));
      }, setClock));
  }
});

test("coming back the same day gives the same evening, even if it's finished", () =>
  withPage(async (page) => {
    await openAfter(page, 12);
    await leaveAndComeBack(page, 0);
    assert.deepEqual(await whatShows(page), ["Evening 8 · tonight's harbor", "Your rank tonight"]);
  }, setClock));

// Whether this page is kept alive is up to Chromium. The player gets the same game either way.
test("leaving just as the page opens loses no die, and holds up no other tab", () =>
  withPage(async (page, browser) => {
    await leaveAtOnceAndComeBack(page, 0, await playedElsewhere(page, browser, 4));
    assert.deepEqual(await whatShows(page), ["Evening 8 · tonight's harbor", "Turn 6 of 12"]);
  }, setClock));
