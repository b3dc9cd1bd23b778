#!/usr/bin/env node
// Records what the built page sends to the speakers, and picks the notes out of the samples.
import assert from "node:assert/strict";
import { test } from "node:test";
import { withPage } from "./support/browser.mjs";

const note = (semitonesAboveA4) => 440 * 2 ** (semitonesAboveA4 / 12);
const bells = { T: note(7), G: note(2), P: note(0), S: note(-7), W: note(-14) }; // E5 B4 A4 D4 G3
const horns = [note(-26), note(-29), note(-21), note(-19)]; // G2 E2 C3 D3, a turn each

// This runs in the page, and gives it a tape in place of the speakers. The tape winds on after
// each chime, far enough for that one to die away, so a slow machine makes the same recording.
function loadTape() {
  const [sampleRate, secondsApart, mostChimes] = [16_000, 6, 20];
  window.AudioContext = class extends OfflineAudioContext {
    #chimes = 0;
    #winding;

    constructor() {
      super(2, mostChimes * secondsApart * sampleRate, sampleRate);
      window.tape = this;
    }

    get state() {
      return "running";
    }

    get currentTime() {
      clearTimeout(this.#winding);
      this.#winding = setTimeout(() => this.#chimes++);
      return (this.#chimes + 1) * secondsApart;
    }

    // The first second of each chime, as its left and right samples.
    async play() {
      const sound = await this.startRendering();
      const chimes = Array.from({ length: this.#chimes }, (_, i) => [0, 1].map((side) => {
        const start = (i + 1) * secondsApart * sampleRate;
        return [...sound.getChannelData(side).subarray(start, start + sampleRate)];
      }));
      return { sampleRate, chimes };
    }
  };
}

// The amplitude of one frequency between two times, with the ends of that span faded out.
function levelOf(frequency, [left, right], sampleRate, [from, to]) {
  const [start, size] = [from, to - from].map((seconds) => Math.round(seconds * sampleRate));
  let [x, y] = [0, 0];
  for (let i = 0; i < size; i++) {
    const sample = (left[start + i] + right[start + i]) * Math.sin((Math.PI * i) / size) ** 2;
    const angle = (2 * Math.PI * frequency * i) / sampleRate;
    x += sample * Math.cos(angle);
    y += sample * Math.sin(angle);
  }
  return (2 * Math.hypot(x, y)) / size;
}

// Writes a chime as its swell, the initials of its bells, and "!" for a horn.
function notation(swell, samples, sampleRate) {
  // Bells are struck before a horn has swelled. One measures over 0.1, and the rest under 0.01.
  const struck = Object.entries(bells).map(([initial, pitch]) => {
    const level = levelOf(pitch, samples, sampleRate, [0.02, 0.12]);
    return level > 0.06 ? initial : level > 0.02 ? "?" : "";
  });

  // A horn has a root and a fifth. Two bells may hum those same notes, but only at about 0.02.
  const root = horns[Math.floor((swell - 1) / 3) % horns.length];
  const reeds = [root, 1.5 * root].map((pitch) => levelOf(pitch, samples, sampleRate, [0.1, 0.8]));
  const hasHorn = Math.min(...reeds) > 0.008 && Math.max(...reeds) > 0.025;
  return `${swell}${struck.join("")}${hasHorn ? "!" : ""}`;
}

test("what's heard on each swell is its bells, and a horn for a boat that's served", () =>
  withPage(async (page) => {
    await page.place(1, "whale");
    await page.place(3, "puffin");
    await page.place(3, "seal");
    await page.place(2, "gull");
    await page.place(5, "tern");
    await page.place(6, "puffin");
    const { sampleRate, chimes } = await page.run(() => window.tape.play());

    // A boat passes on swell 16 too, but doesn't hear Whale.
    assert.equal(
      chimes.map((samples, i) => notation(i + 1, samples, sampleRate)).join(" "),
      "1W! 2W 3W 4PW 5W! 6W 7PSW! 8W 9W 10GPSW! 11W 12GW 13TPS! 14G 15 16GPS 17 18TG",
    );

    // The water is heard even when no bell rings, and four bells with a horn don't clip.
    for (const [i, samples] of chimes.entries()) {
      const peak = samples.flat().reduce((most, sample) => Math.max(most, Math.abs(sample)), 0);
      assert.ok(0.03 < peak && peak < 1, `Swell ${i + 1} peaks at ${peak}.`);
    }
  }, loadTape));
