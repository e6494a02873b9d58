#!/usr/bin/env node
// Every control and figure is whole, inside the window and clear of the others, with large text too.
import assert from "node:assert/strict";
import { withBrowser } from "./browser.mjs";

// This runs in the page, and says what's wrong with the screen that's in front.
function findFaults() {
  const screen = document.querySelector("dialog") ?? document.querySelector("main");
  const parts = [...screen.querySelectorAll("button, label, h1, h2, p, li, legend, dt, dd")]
    .filter((part) => part.checkVisibility());
  const name = (part) => `"${part.ariaLabel ?? part.textContent}"`;
  const faults = [];

  // Layout is rounded to a small part of a pixel.
  const below = (a, b) => a < b - 0.05;
  const isAcross = (box, outer) => !below(box.left, outer.left) && !below(outer.right, box.right);
  const isDown = (box, outer) => !below(box.top, outer.top) && !below(outer.bottom, box.bottom);
  const view = new DOMRect(0, 0, innerWidth, innerHeight);

  for (const panel of document.querySelectorAll(".panel")) {
    const box = panel.getBoundingClientRect();
    if (!isAcross(box, view) || !isDown(box, view)) faults.push("a panel is off the window");
    if (panel.scrollWidth > panel.clientWidth) faults.push("a panel scrolls sideways");
  }

  for (const part of parts) {
    const box = part.getBoundingClientRect();
    const words = document.createRange();
    words.selectNodeContents(part);
    if (![...words.getClientRects()].every((line) => isAcross(line, box))) {
      faults.push(`${name(part)} spills out of its place`);
    }

    const panel = part.closest(".panel");
    const frame = panel?.getBoundingClientRect() ?? view;
    const scrolls = panel && getComputedStyle(panel).overflowY === "auto";
    const reach = scrolls
      ? new DOMRect(frame.x, frame.y - panel.scrollTop, frame.width, panel.scrollHeight + 2)
      : frame;
    if (!isAcross(box, reach) || !isDown(box, reach) || below(frame.height, box.height)) {
      faults.push(`${name(part)} is cut off`);
    }
  }

  // What's outside a panel has to keep clear of the whole of it.
  const boxes = [...parts, ...screen.querySelectorAll(".panel, .hud dl")];
  for (const [i, first] of boxes.entries()) {
    for (const second of boxes.slice(0, i)) {
      const [a, b] = [first.getBoundingClientRect(), second.getBoundingClientRect()];
      const overlaps = below(a.left, b.right) && below(b.left, a.right)
        && below(a.top, b.bottom) && below(b.top, a.bottom);
      if (overlaps && !first.contains(second) && !second.contains(first)) {
        faults.push(`${name(first)} overlaps ${name(second)}`);
      }
    }
  }

  return faults;
}

async function check(page, screen) {
  for (const fault of await page.run(findFaults)) {
    console.error(`${page.width} by ${page.height}, font ${page.font}, ${screen}: ${fault}`);
    process.exitCode = 1;
  }
}

async function playByFinger(page, ringers) {
  await check(page, "title");
  await page.tap("Mardi Gras");
  await page.startRide();
  await page.pass(2);
  for (let i = 0; i < ringers; i++) await page.throwAt(i < 6 ? 670 : 1090, i < 6 ? 365 : 155);
  await page.pass(3);
  assert.deepEqual(await page.texts(".hud .score dd"), [(100 * ringers).toLocaleString("en-US")]);
  await check(page, "ride");
  await page.tap("Pause");
  await check(page, "pause");
  await page.skipToEnd();
  assert.deepEqual(await page.texts("dialog .night"), ["Mardi Gras"]);
  await check(page, "results");
  await page.tap("Stroll back down the street");
  await check(page, "tour");
  await page.tap("Ride again");
  assert.deepEqual(await page.texts(".hud dd"), ["0", "36", "0"]);
}

// The smallest windows that README.md allows, and others from there up. Most are near those limits.
function drawWindows(count) {
  let seed = 1;
  const draw = () => (seed = (seed * 48271) % 2147483647) / 2147483647;
  const windows = [[260, 533, 16], [533, 260, 16], [360, 740, 24], [740, 360, 24]];
  while (windows.length < count) {
    const font = draw() < 0.4 ? 16 : 12 + Math.floor(13 * draw());
    const [short, long] = (font === 16 ? [260, 533] : [360, 740])
      .map((least) => least + Math.floor(700 * draw() ** 3));
    windows.push(draw() < 0.5 ? [short, long, font] : [long, short, font]);
  }

  return windows;
}

async function checkEverywhere(page, screen) {
  const { width, height, font } = page;
  for (const size of drawWindows(Number(process.env.WINDOWS ?? 80))) {
    await page.resize(...size);
    await check(page, screen);
  }

  await page.resize(width, height, font);
}

// Each screen has its longest words: records, a score in the thousands, and the longest name.
async function tryEveryWindow(open) {
  const record = { wishes: 14, score: 4800 };
  const nights = ["friday", "saturday", "sunday", "lundi_gras", "mardi_gras"];
  const records = JSON.stringify({ by_night: nights.map((night) => [night, record]) });
  const stored = { "best-score": "4800", "night-records": records };
  const page = await open({ width: 1000, height: 760, stored });
  assert.deepEqual(await page.texts(".nights small"), Array(5).fill("14 wishes 4,800 points"));
  await page.tap("Lundi Gras");

  // The title's line about the keys only shows without a touch screen.
  await page.send("Emulation.setTouchEmulationEnabled", { enabled: false });
  await checkEverywhere(page, "title");
  await page.send("Emulation.setTouchEmulationEnabled", { enabled: true });
  await page.startRide();
  await page.pass(20);
  for (let i = 0; i < 10; i++) await page.throwAt(2040, 155);
  await page.throwAt(1920, 155);
  await page.pass(3);
  assert.deepEqual(await page.texts(".hud .score dd"), ["1,025"]);
  assert.match((await page.texts(".advice"))[0], /^Draped over the rail at The Blue Cornet, top floor/);
  await checkEverywhere(page, "ride");
  await page.tap("Pause");
  await checkEverywhere(page, "pause");
  await page.skipToEnd();
  await checkEverywhere(page, "results");
  await page.tap("Stroll back down the street");
  await checkEverywhere(page, "tour");
  await page.close();
}

await withBrowser(async (open) => {
  await tryEveryWindow(open);
  for (const [width, height, font] of [[390, 800, 24], [360, 740, 24], [800, 390, 24], [260, 533, 16]]) {
    for (const ringers of [1, 10]) {
      const page = await open({ width, height, font });
      await playByFinger(page, ringers).catch((error) => {
        console.error(`${width} by ${height}, font ${font}: ${error.message}`);
        process.exitCode = 1;
      });

      await page.close();
    }
  }
});
