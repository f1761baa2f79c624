#!/usr/bin/env node
// Chromium wipes every accelerated canvas when its graphics process crashes, and then restores it.
import assert from "node:assert/strict";
import { createHash } from "node:crypto";
import { test } from "node:test";

import { withPage } from "./chromium.mjs";
import { lemonOpened, lemonStrikes } from "./games.mjs";

const flags = [
  "--enable-gpu", "--use-gl=angle", "--use-angle=swiftshader", "--enable-unsafe-swiftshader",
  "--ignore-gpu-blocklist", "--enable-gpu-rasterization", "--disable-gpu-process-crash-limit",
];

// Every frame gets the same time, so that the picture stands still and can be compared.
function stopTime() {
  const [request, now] = [window.requestAnimationFrame, performance.now()];
  window.requestAnimationFrame = (draw) => request(() => draw(now));
}

async function looks(page) {
  await page.settle();
  const canvases = await page.run(() =>
    [...document.querySelectorAll("canvas")].map((it) => [it.className, it.toDataURL()]),
  );
  return canvases.map(([name, png]) => `${name} ${createHash("sha1").update(png).digest("hex")}`);
}

async function restartGraphics(page) {
  await page.run(() => {
    window.unrestored = new Set(document.querySelectorAll("canvas"));
    for (const canvas of unrestored) {
      canvas.addEventListener("contextrestored", () => unrestored.delete(canvas));
    }
  });
  await page.sendToBrowser("Browser.crashGpuProcess");
  await page.until(() => unrestored.size === 0);
}

for (const pixelRatio of [1, 2]) {
  test(`a paused game comes back by itself, at a pixel ratio of ${pixelRatio}`, () =>
    withPage({ flags }, async (page) => {
      await page.resize(1366, 768, pixelRatio);
      await page.continueGame(lemonStrikes, lemonOpened);
      await page.run(stopTime);
      const before = await looks(page);
      assert.equal(before.length, 7);
      await restartGraphics(page);
      assert.deepEqual(await looks(page), before);
      assert.equal(await page.text("#fungus, .play"), "184 | Play");
    }));
}

// Each screen is reached from the one before, and the game comes twice so that its cards do.
const screens = [
  ["the title screen", (page) => page.click('[aria-label="Title screen"]')],
  ["a game", (page) => page.click(".title > .primary")],
  ["the same game", () => {}],
  ["the flight", (page) => page.click(".adviser button")],
];

test("on every screen, every canvas comes back as it was each time, and nothing else changes", () =>
  withPage({ flags }, async (page) => {
    await page.resize(1366, 768, 2);
    await page.continueGame(139 * 24, [[960, "order", "queen"]]);
    await page.run(stopTime);
    const seen = async () => [
      await looks(page),
      await page.run(() => [document.querySelector("aside").innerText, localStorage.progress]),
      await page.text("header, .stage"),
    ];
    for (const [screen, bringUp] of screens) {
      await bringUp(page);
      const before = await seen();
      await restartGraphics(page);
      assert.deepEqual(await seen(), before, screen);
    }

    assert.equal(await page.text("#verdict"), "Too few take wing");
  }));
