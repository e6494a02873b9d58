#!/usr/bin/env node
// The callouts are inside the window, and nothing on top of the street hides them.
import assert from "node:assert/strict";
import { withBrowser } from "./helpers/browser.mjs";

// This runs in the page. After each frame, it compares the words that were painted with the page.
function watchWords() {
  const { strokeText } = CanvasRenderingContext2D.prototype;
  let painted = [];
  CanvasRenderingContext2D.prototype.strokeText = function (text, x, y) {
    const [ink, edge, matrix] = [this.measureText(text), this.lineWidth / 2, this.getTransform()];
    const from = matrix.transformPoint({
      x: x - ink.actualBoundingBoxLeft - edge,
      y: y - ink.actualBoundingBoxAscent - edge,
    });
    const to = matrix.transformPoint({
      x: x + ink.actualBoundingBoxRight + edge,
      y: y + ink.actualBoundingBoxDescent + edge,
    });

    painted.push({ text, left: from.x, top: from.y, right: to.x, bottom: to.y });
    strokeText.call(this, text, x, y);
  };

  const overlap = (a, b) => a.left < b.right && b.left < a.right && a.top < b.bottom && b.top < a.bottom;
  const isSeeThrough = (part) => getComputedStyle(part).backgroundColor === "rgba(0, 0, 0, 0)";
  const playFrame = nextFrame;
  window.seen = { frames: {}, faults: [] };
  window.nextFrame = async () => {
    painted = [];
    await playFrame();
    const covers = [...document.querySelectorAll("main :not(canvas)")]
      .filter((part) => part.childElementCount === 0 || !isSeeThrough(part));
    for (const [i, words] of painted.entries()) {
      const fault = (what) => seen.faults.push(`"${words.text}" ${what}`);
      seen.frames[words.text] = (seen.frames[words.text] ?? 0) + 1;
      if (words.left < 0 || words.top < 0 || words.right > innerWidth || words.bottom > innerHeight) {
        fault("is off the window");
      }

      if (painted.slice(0, i).some((other) => overlap(words, other))) fault("overlaps other words");
      const cover = covers.find((part) => overlap(words, part.getBoundingClientRect()));
      if (cover) fault(`is behind <${cover.localName}> "${cover.ariaLabel ?? cover.textContent}"`);
    }
  };
}

// Starts a ride and plays it. Returns how many frames each callout was painted in.
async function watchRide(page, play) {
  await page.startRide();
  await page.run(watchWords);
  await play();
  const { frames, faults } = await page.run(() => seen);
  for (const fault of new Set(faults)) page.report(fault);
  return frames;
}

async function ringBehindScore(page) {
  const frames = await watchRide(page, async () => {
    await page.pass(12);
    await page.throwAt(910, 155);
    await page.pass(5);
  });

  assert.deepEqual(await page.texts(".hud .score dd"), ["100"]);
  assert.match((await page.texts(".advice"))[0], /^A ringer at Hotel Magnolia/);

  // A callout lasts for 1.8 seconds, and this one doesn't go early.
  assert.deepEqual(frames, { "Ringer! +100": 18 });
}

async function drapeRail(page) {
  const frames = await watchRide(page, async () => {
    await page.pass(1);
    await page.throwAt(620, 365);
    await page.pass(5);
  });

  assert.deepEqual(await page.texts(".hud .score dd"), ["25"]);
  assert.deepEqual(frames, { "Drape +25": 18 });
}

// A wish is granted, and then throws go all over the window while the advice comes and goes.
async function throwAllOver(page) {
  const frames = await watchRide(page, async () => {
    await page.pass(2);
    for (const x of [470, 570, 670]) await page.throwAt(x, 365);
    for (let i = 0; i < 20; i++) {
      const [across, down] = [[0.99, 0.4, 0.9, 0.1, 0.7][i % 5], [0.2, 0.48, 0.2, 0.8][i % 4]];
      await page.throwInWindow({ x: across * page.width, y: down * page.height });
    }

    await page.pass(4);
  });

  for (const callout of ["Ringer! +100", "Wish granted!", "Miss"]) assert.ok(frames[callout], callout);
}

await withBrowser(async (visit) => {
  await visit({ width: 800, height: 390 }, ringBehindScore);
  await visit({ width: 1000, height: 760 }, drapeRail);
  for (const [width, height, font] of [[800, 390, 16], [533, 260, 16], [740, 360, 24], [360, 740, 24]]) {
    await visit({ width, height, font }, throwAllOver);
  }
});
