#!/usr/bin/env node
// Times the built page, with years of evenings and regattas in its logbook. It counts the time
// that the page's thread was at work, and not what it spent waiting for other programs.
import assert from "node:assert/strict";
import { test } from "node:test";
import { withPage } from "./support/browser.mjs";
import { regattaTryOf24, tryOf95 } from "./support/tries.mjs";

const limitMs = 500;

// This runs in the page. A line with a best score has to be dealt, to see if it has chimes.
function fillLogbooks(moves, regattaMoves) {
  const best = { taken: { boats: 15, coins: 95 }, target: { boats: 16, coins: 106 } };
  const entries = Array.from({ length: 1000 }, (_, i) => [i + 1, { moves, best, best_moves: moves }]);

  // Regatta 1 has a real best try, and is the first line of the logbook.
  const bestOf24 = { taken: { boats: 6, coins: 24 }, target: { boats: 23, coins: 75 } };
  const regattas = [...entries.slice(1), [1, { moves, best: bestOf24, best_moves: regattaMoves }]];
  for (const key of Object.keys(localStorage)) {
    if (key.endsWith("logbook")) localStorage.setItem(key, JSON.stringify({ entries }));
    if (key.endsWith("regattas")) localStorage.setItem(key, JSON.stringify({ entries: regattas }));
  }
}

// How long each thing takes to open, the first time that it's asked for in a new browser.
async function timeEverything() {
  const times = {};
  await withPage(async (page) => {
    await page.place(4, "whale");
    await page.click(".ways a");
    await page.waitFor(".roll");
    await page.place(1, "tern");
    await page.run(fillLogbooks, tryOf95, regattaTryOf24);
    await page.reopen();
    await page.waitForText("Turn 2 of");
    await page.send("Performance.enable", { timeDomain: "threadTicks" });
    const busyMs = async () => {
      const { metrics } = await page.send("Performance.getMetrics");
      return 1000 * metrics.find((it) => it.name === "TaskDuration").value;
    };

    const time = async (what, control, text) => {
      await page.hover(control);
      const before = await busyMs();
      await page.click(control);
      await page.waitForText(text);
      await page.run(() => new Promise((done) => requestAnimationFrame(() => setTimeout(done))));
      times[what] = Math.round((await busyMs()) - before);
    };
    const closeLogbook = () => page.run(() => document.querySelector("dialog .primary").click());

    await time("a page of regattas", "[aria-label='Logbook']", "Regatta 977");
    await page.run(() => document.querySelector("[aria-label='Next page']").scrollIntoView());
    await time("the next page", "[aria-label='Next page']", "Regatta 952");
    await closeLogbook();
    await time("an ending", ".ways a", "These rolls allowed 108");
    await time("a page of evenings", "[aria-label='Logbook']", "No. 976");
    await closeLogbook();
    await time("a regatta", ".ways a", "Turn 2 of");
    await page.click("[aria-label='Logbook']");
    const playBest = "[aria-label='Play your best try at regatta 1']";
    await page.waitFor(playBest);
    await page.run((it) => document.querySelector(it).scrollIntoView({ block: "center" }), playBest);
    await time("a best try", playBest, "These rolls allowed 75");
    await time("the question", ".cost:last-child button", "still on turn 2");
    await time("going back", "dialog .primary", "Turn 10 of");
  });
  return times;
}

// The limit is for a desktop that isn't busy. The other scripts run beside this one and slow it
// down, so it has a few goes.
test("a regatta, an ending, a best try and a page of the logbook each open in under half a second", async () => {
  let slowest = Infinity;
  for (let go = 0; go < 5 && slowest >= limitMs; go++) {
    const times = await timeEverything();
    console.log(JSON.stringify(times));
    slowest = Math.max(...Object.values(times));
  }
  assert.ok(slowest < limitMs, `the slowest took ${slowest} ms`);
});
