#!/usr/bin/env node
// A finger can play a whole ride on a phone with large text, and on one that's zoomed.
import assert from "node:assert/strict";
import { withBrowser } from "./helpers/browser.mjs";
import { checkLayout } from "./helpers/layout.mjs";

async function playByFinger(page, ringers) {
  await checkLayout(page, "title");
  await page.tap("Mardi Gras");
  await page.startRide();
  await page.pass(2);
  for (let i = 0; i < ringers; i++) await page.throwAt(i < 6 ? 670 : 1090, i < 6 ? 365 : 155);
  await page.pass(3);
  assert.deepEqual(await page.texts(".hud .score dd"), [(100 * ringers).toLocaleString("en-US")]);
  await checkLayout(page, "ride");
  await page.tap("Pause");
  await checkLayout(page, "pause");
  await page.skipToEnd();
  assert.deepEqual(await page.texts("dialog .night"), ["Mardi Gras"]);
  await checkLayout(page, "results");
  await page.tap("Stroll back down the street");
  await checkLayout(page, "tour");
  await page.tap("Ride again");
  assert.deepEqual(await page.texts(".hud dd"), ["0", "36", "0"]);
}

await withBrowser(async (visit) => {
  for (const [width, height, font] of [[390, 800, 24], [360, 740, 24], [800, 390, 24], [260, 533, 16]]) {
    for (const ringers of [1, 10]) {
      await visit({ width, height, font }, (page) => playByFinger(page, ringers));
    }
  }
});
