#!/usr/bin/env node
// Moves the built page's date while its timers stand still, as a device's sleep does. A page test's
// clock can't jump.
import assert from "node:assert/strict";
import { test } from "node:test";
import { setTimeout as sleep } from "node:timers/promises";
import { withPage } from "./support/browser.mjs";
import { setClock } from "./support/clock.mjs";

// A tab's address on January 8, the days that pass while it's frozen, and its heading afterward.
const cases = [
  ["/", 1, "Evening 8"],
  ["/", -1, "Evening 8"],
  ["?evening=7", -1, "Evening 7 · tonight's harbor"],
  ["?evening=48", 40, "Evening 48 · tonight's harbor"],
];

test("within a minute of waking, just the new date's evening is called tonight's", () =>
  withPage(async (_, browser) => {
    const tabs = [];
    for (const [address, days, heading] of cases) {
      const page = await browser.openTab(address);
      assert.notDeepEqual(await page.texts("#evening"), [heading]);
      await page.run((it) => {
        document.addEventListener("freeze", () => (sessionStorage.daysPassed = it));
      }, days);
      await page.send("Page.setWebLifecycleState", { state: "frozen" });
      await sleep(500);
      await page.send("Page.setWebLifecycleState", { state: "active" });
      tabs.push([page, heading]);
    }

    // `until` gives up after a minute.
    const hasHeading = (it) => document.querySelector("#evening").textContent === it;
    await Promise.all(tabs.map(([page, heading]) => page.until(heading, hasHeading, heading)));
  }, setClock));
