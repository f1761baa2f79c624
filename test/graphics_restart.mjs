#!/usr/bin/env node
// Chromium wipes every accelerated canvas when its graphics process crashes, and then restores it.
import assert from "node:assert/strict";
import { test } from "node:test";

import { withPage } from "./chromium.mjs";
import { lemonOpened, lemonStrikes } from "./games.mjs";

const flags = [
  "--enable-gpu", "--use-gl=angle", "--use-angle=swiftshader", "--enable-unsafe-swiftshader",
  "--ignore-gpu-blocklist", "--enable-gpu-rasterization", "--disable-gpu-process-crash-limit",
];

// Every frame gets the same time, so that the picture stands still and can be compared.
function stopTime() {
  const [request, now] = [window.requestAnimationFrame, performance.now()];
  window.requestAnimationFrame = (draw) => request(() => draw(now));
}

async function looks(page) {
  await page.settle();
  return page.run(() =>
    [...document.querySelectorAll("canvas")].map((it) => [it.className, it.toDataURL()]),
  );
}

// This runs in the page. It counts the pixels that differ by more than one level in 255.
async function countChangedPixels(...pngs) {
  const [one, other] = await Promise.all(pngs.map(async (src) => {
    const image = Object.assign(new Image(), { src });
    await image.decode();
    const canvas = new OffscreenCanvas(image.width, image.height);
    const pen = canvas.getContext("2d", { willReadFrequently: true });
    pen.drawImage(image, 0, 0);
    return pen.getImageData(0, 0, image.width, image.height).data;
  }));
  if (one.length !== other.length) return Math.max(one.length, other.length) / 4;
  let changed = 0;
  for (let at = 0; at < one.length; at += 4) {
    if ([0, 1, 2, 3].some((i) => Math.abs(one[at + i] - other[at + i]) > 1)) changed++;
  }

  return changed;
}

// Given the very same drawing calls, a busy Chromium sometimes smooths the backdrop's edges
// differently, which changes 48 of its 3,456,000 pixels. Every other canvas has to be identical.
async function assertLooksAs(page, before, screen) {
  const after = await looks(page);
  assert.deepEqual(after.map(([name]) => name), before.map(([name]) => name), screen);
  for (const [i, [name, png]] of after.entries()) {
    if (png === before[i][1]) continue;
    assert.ok(name === "backdrop", `${screen}: a ${name} canvas has changed`);
    const changed = await page.run(countChangedPixels, before[i][1], png);
    assert.ok(changed <= 100, `${screen}: ${changed} of the backdrop's pixels have changed`);
  }
}

async function restartGraphics(page) {
  await page.run(() => {
    window.unrestored = new Set(document.querySelectorAll("canvas"));
    for (const canvas of unrestored) {
      canvas.addEventListener("contextrestored", () => unrestored.delete(canvas));
    }
  });
  await page.sendToBrowser("Browser.crashGpuProcess");
  await page.until(() => unrestored.size === 0);
}

for (const pixelRatio of [1, 2]) {
  test(`a paused game comes back by itself, at a pixel ratio of ${pixelRatio}`, () =>
    withPage({ flags }, async (page) => {
      await page.resize(1366, 768, pixelRatio);
      await page.continueGame(lemonStrikes, lemonOpened);
      await page.run(stopTime);
      const before = await looks(page);
      assert.equal(before.length, 7);
      await restartGraphics(page);
      await assertLooksAs(page, before, "a paused game");
      assert.equal(await page.text("#fungus, .play"), "184 | Play");
    }));
}

// Each screen is reached from the one before, and the game comes twice so that its cards do.
const screens = [
  ["the title screen", (page) => page.click('[aria-label="Title screen"]')],
  ["a game", (page) => page.click(".title > .primary")],
  ["the same game", () => {}],
  ["the flight", (page) => page.click(".adviser button")],
];

test("on every screen, every canvas comes back as it was each time, and nothing else changes", () =>
  withPage({ flags }, async (page) => {
    await page.resize(1366, 768, 2);
    await page.continueGame(139 * 24, [[960, "order", "queen"]]);
    await page.run(stopTime);
    const words = async () => [
      await page.run(() => [document.querySelector("aside").innerText, localStorage.progress]),
      await page.text("header, .stage"),
    ];
    for (const [screen, bringUp] of screens) {
      await bringUp(page);
      const [looksBefore, wordsBefore] = [await looks(page), await words()];
      await restartGraphics(page);
      await assertLooksAs(page, looksBefore, screen);
      assert.deepEqual(await words(), wordsBefore, screen);
    }

    assert.equal(await page.text("#verdict"), "Too few take wing");
  }));
