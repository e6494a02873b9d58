#!/usr/bin/env node
// In high contrast, which takes the colors away, the chosen night and the tour's map can be read.
import assert from "node:assert/strict";
import { setTimeout as sleep } from "node:timers/promises";
import { withBrowser } from "./helpers/browser.mjs";

// This runs in the page. It gives the share of each match that stands out from its panel by being
// much lighter or darker, so a difference of color alone counts for nothing.
async function measureInk(screenshot, selector) {
  const picture = await createImageBitmap(new Blob([Uint8Array.from(atob(screenshot), (c) => c.charCodeAt(0))]));
  const pen = new OffscreenCanvas(picture.width, picture.height).getContext("2d");
  pen.drawImage(picture, 0, 0);
  const lightness = (x, y, width, height) => {
    const { data } = pen.getImageData(x, y, width, height);
    return Array.from({ length: data.length / 4 }, (_, i) =>
      0.3 * data[4 * i] + 0.59 * data[4 * i + 1] + 0.11 * data[4 * i + 2]);
  };

  return [...document.querySelectorAll(selector)].map((part) => {
    const [box, panel] = [part, part.closest(".panel")].map((it) => it.getBoundingClientRect());
    const [paper] = lightness(panel.x + 5, panel.y + panel.height / 2, 1, 1);
    const pixels = lightness(...[box.x, box.y, box.width, box.height].map(Math.round));
    return pixels.filter((pixel) => Math.abs(pixel - paper) > 80).length / pixels.length;
  });
}

async function inkOf(page, selector) {
  await sleep(600); // The highlight of the last tap has to fade.
  return page.run(measureInk, (await page.send("Page.captureScreenshot")).data, selector);
}

// Returns how much ink each night's tile has, once the focus has left this one.
async function choose(page, night) {
  await page.tap(night);
  await page.run(() => document.querySelector(".gilt").focus());
  return inkOf(page, ".nights label");
}

// `current` and `others` are the positions of the decorated balconies.
async function expectMap(page, current, others) {
  const ink = await inkOf(page, "nav button");
  const bare = ink.filter((_, i) => i !== current && !others.includes(i));
  const decorated = others.map((i) => ink[i]);
  assert.equal(ink.length, 14);
  assert.ok(Math.min(...bare) > 0.05, "a bare balcony can't be seen");
  assert.ok(Math.min(...decorated) > Math.max(...bare) + 0.15, "a decorated balcony looks bare");
  assert.ok(ink[current] > Math.max(...decorated) + 0.15, "the current balcony looks like another");
}

// Each night in turn gains a mark, and no other has one.
async function tryNights(page) {
  const nights = ["Friday", "Saturday", "Sunday", "Lundi Gras", "Mardi Gras"];
  const inks = [];
  for (const night of nights) inks.push(await choose(page, night));
  for (const [i, night] of nights.entries()) {
    const unchosen = inks.filter((_, chosen) => chosen !== i).map((ink) => ink[i]);
    assert.ok(Math.max(...unchosen) - Math.min(...unchosen) < 0.005, `${night} changes with another`);
    assert.ok(inks[i][i] > unchosen[0] + 0.03, `${night} has no mark`);
  }
}

async function tryMap(page) {
  await page.tap("Sunday");
  await page.startRide();
  await page.throwAt(670, 365);
  await page.throwAt(910, 155);
  await page.tap("Pause");
  await page.skipToEnd();
  await page.tap("Stroll back down the street");
  assert.deepEqual(await page.texts(".guide h2"), ["Hotel Magnolia"]);
  await expectMap(page, 1, [0]);

  // A finger leaves what it has tapped hovered, as a mouse does.
  await page.tap("Café Lagniappe");
  await expectMap(page, 0, [1]);
  await page.run(() => document.querySelector("[aria-label='Next balcony']").click());
  await expectMap(page, 1, [0]);
}

await withBrowser(async (visit) => {
  for (const contrast of ["light", "dark"]) {
    for (const steps of [tryNights, tryMap]) await visit({ width: 1000, height: 760, contrast }, steps);
  }
});
