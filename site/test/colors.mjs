#!/usr/bin/env node
// Reads the chart from screenshots, as a player would, and not from its class names.
import assert from "node:assert/strict";
import { test } from "node:test";
import { middle, withPage } from "./support/browser.mjs";

const swells = Array.from({ length: 36 }, (_, i) => i + 1);
const boats = [1, 5, 7, 10, 13, 16, 19, 21, 22, 23, 25, 26, 28, 29, 33, 34];

// For each box, the red, green and blue of every pixel in it.
async function pixelsIn(page, boxes) {
  const { data } = await page.send("Page.captureScreenshot");
  return page.run(async (png, boxes) => {
    const bytes = Uint8Array.from(atob(png), (char) => char.charCodeAt(0));
    const picture = await createImageBitmap(new Blob([bytes]));
    const pen = new OffscreenCanvas(picture.width, picture.height).getContext("2d");
    pen.drawImage(picture, 0, 0);
    return boxes.map(({ x, y, width, height }) => {
      const { data } = pen.getImageData(...[x, y, width, height].map(Math.round));
      return Array.from({ length: data.length / 4 }, (_, i) => [...data.slice(4 * i, 4 * i + 3)]);
    });
  }, data, boxes);
}

// The names are broad, so that any shade that a player would take for gold counts as gold.
function nameOf([red, green, blue]) {
  if (red - blue > 40) return green - blue > (red - blue) / 3 ? "gold" : "red";
  if (Math.min(red, green, blue) > 245) return "white";
  return green > 170 ? "pale" : green > 90 ? "gray" : "dark";
}

// The boats' swells, by the color of their sails, which are the brightest part of each drawing.
async function boatsByColor(page) {
  const lookAt = async (part) => pixelsIn(page,
    await Promise.all(boats.map((swell) => page.box(`.passage[data-swell='${swell}'] ${part}`))));
  const [drawings, fares] = [await lookAt("svg"), await lookAt(".fare")];
  const brightness = ([red, green, blue]) => red + green + blue;
  const found = {};
  for (const [i, swell] of boats.entries()) {
    const sail = nameOf(drawings[i].reduce((a, b) => (brightness(b) > brightness(a) ? b : a)));
    for (const pixels of [drawings[i], fares[i]]) {
      const hasGold = pixels.some((pixel) => nameOf(pixel) === "gold");
      assert.equal(hasGold, sail === "gold", `The boat on swell ${swell} is only partly gold.`);
    }
    (found[sail] ??= []).push(swell);
  }
  return found;
}

// Any boat that isn't listed has to be pale, which is the color of one that's waiting.
async function expectBoats(page, colors) {
  const pale = boats.filter((swell) => !Object.values(colors).flat().includes(swell));
  assert.deepEqual(await boatsByColor(page), { pale, ...colors });
}

function dashedFares(page) {
  return page.run(() => [...document.querySelectorAll(".fare")]
    .filter((fare) => getComputedStyle(fare).borderStyle === "dashed")
    .map((fare) => Number(fare.closest("[data-swell]").dataset.swell)));
}

// The swells on which a buoy's lane is filled with the color of its name.
async function dotsOf(page, buoy) {
  const style = await page.run((it) => getComputedStyle(document.querySelector(it)).color,
    `#lane-${buoy} b`);
  const isBuoys = (pixel) => `rgb(${pixel.join(", ")})` === style;
  const { y } = middle(await page.box(`#lane-${buoy}`));
  const spots = await pixelsIn(page, await Promise.all(swells.map(async (swell) => {
    const { x } = middle(await page.box(`.ruler .chart-track :nth-child(${swell})`));
    return { x: x - 7, y: y - 7, width: 14, height: 14 };
  })));
  return swells.filter((_, i) => spots[i].filter(isBuoys).length > spots[i].length / 2);
}

test("a boat is gold only once placed dice serve it", () => withPage(async (page) => {
  await expectBoats(page, {});

  await page.pickUp(4);
  await page.hover("#lane-whale");
  await page.waitFor("#lane-whale.aimed");
  await expectBoats(page, { white: [1, 5] });
  assert.deepEqual(await dashedFares(page), [1, 5]);

  // The first of these has passed, and the second is still to come.
  await page.place(4, "whale");
  await expectBoats(page, { gold: [1, 5] });

  // The boat on swell 13 would then hear two of its three bells.
  await page.place(3, "puffin");
  await page.pickUp(6);
  await page.hover("#lane-seal");
  await page.waitFor("#lane-seal.aimed");
  await expectBoats(page, { gold: [1, 5], white: [7], red: [10, 16] });
  assert.deepEqual(await dashedFares(page), [7, 10, 16]);

  await page.place(6, "seal");
  await expectBoats(page, { gold: [1, 5, 7], gray: [10, 16] });
  assert.deepEqual(await dashedFares(page), []);

  // The boat on swell 10 passes without being served.
  await page.place(6, "gull");
  await expectBoats(page, { gold: [1, 5, 7], gray: [10, 16] });
}));

test("a lane shows a dot on just the swells that a placed die rings", () => withPage(async (page) => {
  await page.place(4, "whale");
  await page.pickUp(3);
  await page.hover("#lane-puffin");
  await page.waitFor("#lane-puffin.aimed");
  assert.deepEqual(await dotsOf(page, "whale"), [1, 5, 9]);
  assert.deepEqual(await dotsOf(page, "puffin"), []);
  assert.deepEqual(await dotsOf(page, "seal"), []);

  await page.place(3, "puffin");
  assert.deepEqual(await dotsOf(page, "puffin"), [4, 7, 10, 13]);
}));

// The sunset behind these boats is gold too, so this asks how each sail is painted.
test("a boat in the picture turns gold only as it pays", () => withPage(async (page) => {
  const goldSails = async () => {
    const fills = await page.run((swells) => swells.map((swell) =>
      getComputedStyle(document.querySelector(`.vessel[data-swell='${swell}'] .sail`)).fill), boats);
    return boats.filter((_, i) => nameOf(fills[i].match(/\d+/g).map(Number)) === "gold");
  };

  await page.place(4, "whale");
  assert.deepEqual(await goldSails(), [1]);

  // The boat on swell 7 is missed.
  await page.place(3, "tern");
  await page.place(3, "gull");
  assert.deepEqual(await goldSails(), [1, 5]);
}));
