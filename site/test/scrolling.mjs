#!/usr/bin/env node
// Sees where the built page's chart comes to rest on a phone. The page tests turn its smooth
// scrolling off, so they can't catch one glide that outlasts the next.
import assert from "node:assert/strict";
import { test } from "node:test";
import { setTimeout as sleep } from "node:timers/promises";
import { withPage } from "./support/browser.mjs";
import { openAfter95And37, playBestTry } from "./support/tries.mjs";

// This runs in the page.
function isInView(selector) {
  const box = (it) => document.querySelector(it)?.getBoundingClientRect();
  const mark = box(selector);
  return mark?.left >= box(".ruler .chart-head").right - 0.5 && mark.right <= box("#chart").right;
}

async function expectRestOn(page, selector) {
  await page.until(`${selector} to come into view`, isInView, selector);
  await sleep(1500);
  assert.ok(await page.run(isInView, selector), `${selector} didn't stay in view`);
}

test("at 360 wide, the chart glides to the costliest turn and stays there", () =>
  withPage(async (page) => {
    await page.send("Emulation.setDeviceMetricsOverride", {
      width: 360, height: 1000, deviceScaleFactor: 1, mobile: false,
    });
    await page.send("Emulation.setEmulatedMedia", { features: [] });
    const [turn4, turn12] = [".cost:nth-child(2)", ".cost:last-child"];
    await openAfter95And37(page);
    assert.deepEqual(await page.texts(`${turn4} b`), ["Turn 4 cost 35"]);
    await expectRestOn(page, turn4);

    for (const playedMs of [0, 30, 200]) {
      await page.click("[aria-label='Play the chimes']");
      await sleep(playedMs);
      await page.click("[aria-label='Stop the chimes']");
      await expectRestOn(page, turn4);
    }

    await playBestTry(page);
    await page.click("[aria-label='Stop the chimes']");
    assert.deepEqual(await page.texts(`${turn12} b`), ["Turn 12 cost 11"]);
    await expectRestOn(page, turn12);

    await page.run(() => document.querySelector(".cost button").click());
    await page.waitForText("Turn 5 of");
    await expectRestOn(page, ".this-turn");
  }));
