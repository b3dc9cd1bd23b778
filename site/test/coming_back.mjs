#!/usr/bin/env node
// Leaves the built page and comes back to it. Chromium keeps such a page alive and doesn't load it
// again, which the page tests can't do.
import assert from "node:assert/strict";
import { describe, test } from "node:test";
import { setTimeout as sleep } from "node:timers/promises";
import { withPage } from "./support/browser.mjs";

// This runs in the page. It's noon on January 8, 2027, until the page is told that a day has passed.
function setClock() {
  const realNow = Date.now;
  const shift = new Date(2027, 0, 8, 12) - realNow();
  window.daysPassed = 0;
  Date.now = () => realNow() + shift + window.daysPassed * 86_400_000;
}

async function openWithNoNumber(page) {
  await page.send("Page.navigate", { url: await page.run(() => `${location.origin}/`) });
  await page.waitForText("Evening 8 · tonight's harbor");
}

async function leaveAndComeBack(page, days, meanwhile = () => {}) {
  await page.run((it) => {
    addEventListener("pagehide", () => (window.daysPassed = it));
    addEventListener("pageshow", () => (window.wasKeptAlive = true));
  }, days);
  await page.send("Page.navigate", { url: "data:text/html,Another site" });
  await page.waitForText("Another site");
  await meanwhile();
  await page.send("Page.bringToFront");
  const { entries, currentIndex } = await page.send("Page.getNavigationHistory");
  await page.send("Page.navigateToHistoryEntry", { entryId: entries[currentIndex - 1].id });
  await sleep(1000);
  await page.until("the same page to come back", () => window.wasKeptAlive);
}

// The heading, and the turn or whatever is in its place.
const whatShows = (page) => page.texts("#evening, .prompt .eyebrow");

describe("coming back after midnight", () => {
  test("gives the new evening, if no die was placed", () =>
    withPage(async (page) => {
      await openWithNoNumber(page);
      await leaveAndComeBack(page, 1);
      assert.deepEqual(await whatShows(page), ["Evening 9 · tonight's harbor", "Turn 1 of 12"]);
    }, setClock));

  test("gives the game that was under way, and doesn't call it tonight's", () =>
    withPage(async (page) => {
      await openWithNoNumber(page);
      await page.place(5, "puffin");
      await leaveAndComeBack(page, 1);
      assert.deepEqual(await whatShows(page), ["Evening 8", "Turn 2 of 12"]);
    }, setClock));
});
