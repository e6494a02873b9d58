#!/usr/bin/env node
// Every screen fits every window and font size that README.md allows. Set WINDOWS to try more.
import assert from "node:assert/strict";
import { withBrowser } from "./helpers/browser.mjs";
import { checkLayout } from "./helpers/layout.mjs";

// The smallest windows that README.md allows, and others from there up. Most are near those limits.
function drawWindows(count) {
  let seed = 1;
  const draw = () => (seed = (seed * 48271) % 2147483647) / 2147483647;
  const windows = [[260, 533, 16], [533, 260, 16], [360, 740, 24], [740, 360, 24]];
  while (windows.length < count) {
    const font = draw() < 0.4 ? 16 : 12 + Math.floor(13 * draw());
    const [short, long] = (font === 16 ? [260, 533] : [360, 740])
      .map((least) => least + Math.floor(700 * draw() ** 3));
    windows.push(draw() < 0.5 ? [short, long, font] : [long, short, font]);
  }

  return windows;
}

async function checkEverywhere(page, screen) {
  const { width, height, font } = page;
  for (const size of drawWindows(Number(process.env.WINDOWS ?? 80))) {
    await page.resize(...size);
    await checkLayout(page, screen);
  }

  await page.resize(width, height, font);
}

// Each screen has its longest words: records, a score in the thousands, and the longest name.
async function tryEveryScreen(page) {
  assert.deepEqual(await page.texts(".nights small"), Array(5).fill("14 wishes 4,800 points"));
  await page.tap("Lundi Gras");

  // The title's line about the keys only shows without a touch screen.
  await page.send("Emulation.setTouchEmulationEnabled", { enabled: false });
  await checkEverywhere(page, "title");
  await page.send("Emulation.setTouchEmulationEnabled", { enabled: true });
  await page.startRide();
  await page.pass(20);
  for (let i = 0; i < 10; i++) await page.throwAt(2040, 155);
  await page.throwAt(1920, 155);
  await page.pass(3);
  assert.deepEqual(await page.texts(".hud .score dd"), ["1,025"]);
  assert.match((await page.texts(".advice"))[0], /^Draped over the rail at The Blue Cornet, top floor/);
  await checkEverywhere(page, "ride");
  await page.tap("Pause");
  await checkEverywhere(page, "pause");
  await page.skipToEnd();
  await checkEverywhere(page, "results");
  await page.tap("Stroll back down the street");
  await checkEverywhere(page, "tour");
}

const record = { wishes: 14, score: 4800 };
const nights = ["friday", "saturday", "sunday", "lundi_gras", "mardi_gras"];
const records = JSON.stringify({ by_night: nights.map((night) => [night, record]) });
const stored = { "best-score": "4800", "night-records": records };
await withBrowser((visit) => visit({ width: 1000, height: 760, stored }, tryEveryScreen));
