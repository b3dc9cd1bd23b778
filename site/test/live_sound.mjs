#!/usr/bin/env node
// Listens to the built page in real time. A recording can't be muted or suspended, and a page
// test's clock never misses a timer.
import assert from "node:assert/strict";
import { test } from "node:test";
import { setTimeout as sleep } from "node:timers/promises";
import { withPage } from "./support/browser.mjs";

// This runs in the page. It puts a meter in front of the speakers, and notes when chimes start.
function attachMeter() {
  const meters = [];
  window.AudioContext = class extends AudioContext {
    #meter = new AnalyserNode(this, { fftSize: 32_768 });

    constructor(options) {
      super(options);
      this.#meter.connect(super.destination);
      meters.push(this.#meter);
    }

    get destination() {
      return this.#meter;
    }
  };

  window.isSounding = () => meters.some((meter) => {
    const samples = new Float32Array(meter.fftSize);
    meter.getFloatTimeDomainData(samples);
    return meter.context.state === "running" && samples.some((sample) => sample > 0.02);
  });
  window.isRunning = () => meters.some((meter) => meter.context.state === "running");
  window.lockPhone = () => meters.at(-1).context.suspend();

  // Each chime has one wash of water, which is the only sound that comes from a buffer.
  window.chimeTimes = [];
  window.AudioBufferSourceNode = class extends AudioBufferSourceNode {
    start(when) {
      window.chimeTimes.push(performance.now());
      window.dispatchEvent(new Event("chime"));
      super.start(when);
    }
  };
}

test("the sound stops when it's muted or a phone is locked, and comes back", () =>
  withPage(async (page) => {
    const hearTurn = (face, buoy) => Promise.all([
      page.place(face, buoy), page.until(`the sound of ${buoy}`, () => window.isSounding()),
    ]);

    await hearTurn(1, "whale");
    await page.click("[aria-label='Mute']");
    await page.until("the sound to be cut off", () => !window.isRunning());
    await page.place(1, "seal");
    assert.equal(await page.run(() => window.isRunning()), false);

    await page.click("[aria-label='Mute']");
    await hearTurn(1, "puffin");

    await page.run(() => window.lockPhone());
    assert.equal(await page.run(() => window.isRunning()), false);
    await hearTurn(2, "gull");
  }, attachMeter));

test("the swells that were due during a long gap don't all sound at once", () =>
  withPage(async (page) => {
    await page.run(() => {
      const freeze = () => {
        const end = performance.now() + 2500;
        while (performance.now() < end);
      };
      window.addEventListener("chime", () => setTimeout(freeze), { once: true });
    });
    await page.place(1, "whale");

    // The shortest rest is 450 ms. A slow machine can only make it longer.
    const [first, second, third] = await page.run(() => window.chimeTimes);
    assert.ok(second - first >= 2500, "The gap should come after the first swell.");
    assert.ok(third - second >= 440, `The last two swells were ${third - second} ms apart.`);
  }, attachMeter));

test("a swell that's slightly late is made up for, so the beat doesn't drift", () =>
  withPage(async (page) => {
    await page.run(() => {
      const onTime = window.setTimeout;
      window.rests = [];
      window.setTimeout = (wake, ms, ...args) => {
        const isRest = 100 < ms && ms <= 600;
        if (isRest) window.rests.push(ms);
        return onTime(wake, isRest ? ms + 80 : ms, ...args);
      };
    });
    await page.place(1, "whale");

    // A slow machine can only make a swell later, and so the rest after it shorter.
    const rests = await page.run(() => window.rests.slice(-2));
    assert.ok(rests.length === 2 && rests.every((ms) => ms <= 525), `The rests were ${rests} ms.`);
  }));

// This runs in the page. During a call a phone suspends the sound, and puts off resuming it.
function addPhone() {
  let context, call;
  window.AudioContext = class extends AudioContext {
    constructor(options) {
      super(options);
      context = this;
      if (call) this.suspend();
    }

    get state() {
      return call ? "interrupted" : super.state;
    }

    async resume() {
      await call?.promise;
      return super.resume();
    }
  };

  window.lockPhone = () => context?.suspend();
  window.takeCall = () => {
    call = Promise.withResolvers();
    return window.lockPhone();
  };
  window.hangUp = () => {
    call.resolve();
    call = null;
    return context.resume();
  };

  // When each chime is to start, by the sound's own clock, which stops while it's suspended.
  window.chimes = [];
  window.AudioBufferSourceNode = class extends AudioBufferSourceNode {
    start(when) {
      window.chimes.push({ when, state: this.context.state });
      super.start(when);
    }
  };
}

test("the swells that pass during a phone call don't all sound at once after it", () =>
  withPage(async (page) => {
    await page.place(1, "whale");
    await page.run(() => window.takeCall());
    await page.place(1, "seal");
    await page.run(() => window.hangUp());
    await page.place(1, "puffin");

    const starts = await page.run(() => window.chimes.map((chime) => chime.when));
    assert.deepEqual(starts, [...new Set(starts)]);
  }, addPhone));

test("a chime is played in its own swell or not at all, whenever the sound is held back", () =>
  withPage(async (page) => {
    const newChimes = () => page.run(() => window.chimes.splice(0).map((chime) => chime.state));
    const muteAndUnmute = async () => {
      for (const _ of [1, 2]) await page.click("[aria-label='Mute']");
    };

    // The call comes before there's any sound, after there has been, and as it's started afresh.
    const calls = [
      { during: [1, "whale"], after: [1, "seal"] },
      { during: [1, "puffin"], after: [2, "gull"] },
      { first: muteAndUnmute, during: [2, "tern"], after: [2, "whale"] },
    ];
    for (const { first, during, after } of calls) {
      await page.run(() => window.takeCall());
      await first?.();
      await page.place(...during);
      await sleep(500);
      await page.run(() => window.hangUp());
      assert.deepEqual(await newChimes(), []);

      await page.place(...after);
      assert.deepEqual(await newChimes(), ["running", "running", "running"]);
    }

    // Sound that resumes as soon as it's asked to loses no chime.
    await page.run(() => window.lockPhone());
    await page.place(1, "seal");
    assert.deepEqual(await newChimes(), ["running", "running", "running"]);
  }, addPhone));
