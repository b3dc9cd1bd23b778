#!/usr/bin/env node
// Kills the browser at the end of each visit, and sees what the built page has at the next.
import assert from "node:assert/strict";
import { describe, test } from "node:test";
import { setTimeout as sleep } from "node:timers/promises";
import { withProfile } from "./support/browser.mjs";
import { openAfter95And37, plantOldLogbook, play, playBestTry, tryOf106 } from "./support/tries.mjs";

// Leaves what an earlier version saved after a 4 on Whale, safely on the disk.
async function saveOldLogbook(page, browser) {
  await page.send("Page.navigate", { url: await page.run(() => `${location.origin}/policy.txt`) });
  await page.until("the game to be left", () => location.pathname === "/policy.txt");
  await plantOldLogbook(page, 1, { moves: tryOf106.slice(0, 1) });
  await browser.quit();
}

// This runs in the page, and notes whether it makes any sound.
function listen() {
  window.hasSounded = false;
  window.AudioContext = class extends AudioContext {
    constructor(options) {
      super(options);
      window.hasSounded = true;
    }
  };
}

// This runs in the page. What the kill took can't come back until the disk is woken.
function stallDisk() {
  const { promise, resolve } = Promise.withResolvers();
  const open = IDBFactory.prototype.open;
  window.wakeDisk = resolve;
  IDBFactory.prototype.open = function (name, ...rest) {
    const request = open.call(this, name, ...rest);
    if (!name.includes("unsent")) return request;
    request.addEventListener("success", (event) => {
      event.stopImmediatePropagation();
      promise.then(() => setTimeout(() => request.dispatchEvent(new Event("success"))));
    }, { once: true });
    return request;
  };

  // What a kill takes is a matter of timing. At worst it leaves only the old logbook.
  for (const key of Object.keys(localStorage)) if (key !== "logbook") localStorage.removeItem(key);
}

async function begin(page, face, buoy) {
  await page.pickUp(face);
  await page.click(`#lane-${buoy}`);
}

describe("a killed browser", { concurrency: true }, () => {
  test("has the evening that was finished five seconds before, and brings it back silently", () =>
    withProfile(async (visit) => {
      await visit(saveOldLogbook);
      await visit(async (page) => {
        await play(page, tryOf106.slice(1, 11));
        await begin(page, tryOf106[11].face, tryOf106[11].buoy);
        await sleep(5000);
      });
      await visit(async (page) => {
        await page.waitForText("You took 106 coins");
        await sleep(2500);
        assert.deepEqual(await page.texts("#coins, #boats"), ["106", "16/16"]);
        assert.equal(await page.run(() => window.hasSounded), false);
        await page.click("[aria-label='Logbook']");
        await page.waitFor("tbody td");
        const line = await page.texts("tbody td");
        assert.deepEqual(line, ["No. 1", "Harbormaster", "16/16", "106", "106", ""]);

        await page.click("[aria-label='Play your best try at evening 1']");
        await page.until("the best try's chimes", () => window.hasSounded);
      }, listen);
    }));

  test("has a regatta's moves from one tab, and an evening that went back in another", () =>
    withProfile(async (visit) => {
      await visit(saveOldLogbook);
      await visit(async (page, browser) => {
        await play(page, tryOf106.slice(1));
        await browser.quit();
      });
      await visit(async (evening, browser) => {
        const regatta = await browser.openTab("?regatta=1");
        await regatta.place(1, "tern");
        await regatta.place(2, "whale");
        await evening.send("Page.bringToFront");
        await evening.click(".cost button");
        await sleep(5000);
      });
      await visit(async (page) => {
        await page.waitForText("Turn 5 of");
        await page.click("[aria-label='Logbook']");
        await page.waitForText("Still on turn 3");
        assert.deepEqual(await page.texts("tbody td"), [
          "No. 1", "Harbormaster", "16/16", "106", "106", "",
          "Regatta 1", "Still on turn 3", "", "", "", "",
        ]);
        await page.click("[aria-label='Play your best try at evening 1']");
        await page.waitForText("It took 106 coins");
        await page.until("the best try's chimes", () => window.hasSounded);
        await page.click(".ways a");
        await page.waitForText("Turn 3 of");
      }, listen);
    }));

  test("has the turn that one of two tabs went back to from the best try", () =>
    withProfile(async (visit) => {
      const expectTurn12 = async (page) => {
        await page.send("Page.bringToFront");
        await page.waitForText("Turn 12 of");
        assert.deepEqual(await page.texts("#coins, #boats"), ["95", "15/16"]);
      };
      await visit(async (ending, browser) => {
        await openAfter95And37(ending);
        const best = await browser.openTab("?evening=1");
        await playBestTry(best);
        await best.click(".cost:last-child button");
        await expectTurn12(best);
        await expectTurn12(ending);
        await sleep(5000);
      });
      await visit(async (page) => {
        await expectTurn12(page);
        await page.click("[aria-label='Logbook']");
        await page.waitFor("tbody td");
        const line = await page.texts("tbody td");
        assert.deepEqual(line, ["No. 1", "Lightkeeper", "15/16", "95", "106", ""]);
      });
    }));

  test("drops a going back that's still waiting when the player leaves the best try", () =>
    withProfile((visit) => visit(async (page) => {
      await openAfter95And37(page);
      await playBestTry(page);
      await page.click(".cost button");
      await page.click(".way-back");
      await page.waitForText("You took 37 coins");
      await page.run(() => window.wakeDisk());
      await sleep(1000);
      assert.deepEqual(await page.texts("#coins"), ["37"]);

      await playBestTry(page);
      await page.click(".cost button");
      await page.waitForText("Turn 5 of");
    }, stallDisk)));

  test("answers a second going back while the first is waiting, but saves only the first", () =>
    withProfile((visit) => visit(async (page) => {
      await openAfter95And37(page);
      await playBestTry(page);
      await page.click(".cost button");
      await page.click("[aria-label='Play the chimes']");
      await page.waitFor("[aria-label='Stop the chimes']");
      await page.click(".cost:last-child button");
      assert.equal((await page.texts("[aria-label='Play the chimes']")).length, 1);
      await page.run(() => window.wakeDisk());
      await page.waitForText("Turn 5 of");
    }, stallDisk)));

  test("keeps newer play from the old logbook, and from a move that's made before it's back", () =>
    withProfile(async (visit) => {
      await visit(saveOldLogbook);

      // Nothing is coming back this time, so the early move counts.
      await visit(async (page) => {
        await page.waitForText("Turn 2 of");
        await begin(page, 3, "puffin");
        await page.run(() => window.wakeDisk());
        await page.waitForText("Turn 3 of");
        await begin(page, 3, "seal");
        await sleep(5000);
      }, stallDisk);

      const expectNewerPlay = async (page) => {
        await page.waitForText("Turn 4 of");
        assert.deepEqual(await page.texts("#lane-gull .dot"), []);
        assert.deepEqual(await page.texts("#coins, #boats"), ["14", "3/16"]);
      };
      await visit(async (page) => {
        await page.waitForText("Turn 2 of");
        await begin(page, 1, "gull");
        await sleep(1000);
        await page.run(() => window.wakeDisk());
        await expectNewerPlay(page);
      }, stallDisk);
      await visit(expectNewerPlay);
    }));
});
