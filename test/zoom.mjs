#!/usr/bin/env node
// Zooming by the buttons at other font sizes, and by Ctrl and the wheel, which is also what a pinch
// on a trackpad sends.
import assert from "node:assert/strict";
import { test } from "node:test";

import { withPage } from "./chromium.mjs";
import { bothBitterSampled, cecropiaStrikes, lemonOpened, lemonStrikes } from "./games.mjs";

const scaleOf = (page) =>
  page.run(() => {
    const widthOf = (selector) => document.querySelector(selector).getBoundingClientRect().width;
    return Math.round(widthOf(".life") / widthOf(".picture"));
  });

async function zoomIn(page) {
  assert.equal(await scaleOf(page), 1);
  await page.click('[aria-label="Zoom in"]');
  assert.equal(await scaleOf(page), 2);
}

async function zoomInAndShowAll(page) {
  await zoomIn(page);
  await page.click('[aria-label="Show all"]');
}

test("with very large text, Zoom in opens no trail", () =>
  withPage({ fontSize: 24 }, async (page) => {
    await page.resize(1366, 768);
    await page.continueGame(0, [[0, "sample", "cecropia"]]);
    await zoomInAndShowAll(page);
    assert.equal(await page.text("#cecropia :is(span, button)"), "Sample: 0 of 3 in | Open trail");
  }));

test("with very large text, Zoom in gives up on no plant", () =>
  withPage({ fontSize: 24 }, async (page) => {
    await page.resize(1280, 720);
    await page.continueGame(cecropiaStrikes, bothBitterSampled);
    await zoomInAndShowAll(page);
    assert.equal(await page.text("#cecropia :is(span, button)"), "Harmful: −15 | Give up");
  }));

for (const [fontSize, width, height] of [[16, 390, 800], [24, 1366, 768]]) {
  test(`tags below the picture stay, and work, while it's zoomed in, at size ${fontSize}`, () =>
    withPage({ fontSize }, async (page) => {
      await page.resize(width, height);
      await page.continueGame(0, []);
      await zoomIn(page);
      const tags = await page.text(".picture li b");
      assert.equal(tags, "Cecropia | Guava | Hibiscus | Cassava | Lemon | Fig");
      await page.click('[aria-label="Sample Fig"]');
      assert.equal(await page.text("#fig span"), "Sample: 0 of 3 in");
      assert.equal(await scaleOf(page), 2);
    }));
}

const lemonsTag = (page) => page.text("#lemon :is(span, button)");

function withHarmfulLemon(steps) {
  return withPage({}, async (page) => {
    await page.resize(1366, 768);
    await page.continueGame(lemonStrikes, lemonOpened);
    await steps(page);
  });
}

// A negative step zooms in. Each is waited for, so that the browser can't merge them.
async function turnWheel(page, steps) {
  const wheel = { type: "mouseWheel", modifiers: 2, deltaX: 0, ...(await page.middleOf(".picture")) };
  for (const deltaY of steps) await page.send("Input.dispatchMouseEvent", { ...wheel, deltaY });
  await page.settle();
}

test("the tags come back after as many small steps out as in", () =>
  withHarmfulLemon(async (page) => {
    for (const [count, size] of [[4, 3], [5, 7], [7, 5]]) {
      await turnWheel(page, Array(count).fill(-size));
      assert.equal(await lemonsTag(page), "");
      await turnWheel(page, Array(count).fill(size));
      assert.equal(await lemonsTag(page), "Harmful: −24 | Give up", `${count} steps of ${size}`);
    }
  }));

// The steps are drawn from a fixed seed, and go from a hundredth of a pixel up to 30.
test("however it's zoomed, the tags show just while the whole picture does", () =>
  withHarmfulLemon(async (page) => {
    let seed = 1;
    const random = () => (seed = (seed * 48271) % 2147483647) / 2147483647;
    const look = () =>
      page.run(() => {
        const widthOf = (selector) => document.querySelector(selector).getBoundingClientRect().width;
        return {
          cutOff: widthOf(".life") - widthOf(".picture"),
          tags: [...document.querySelectorAll(".picture li")].filter((it) => it.checkVisibility()).length,
          canShowAll: document.querySelector('[aria-label="Show all"]').ariaDisabled !== "true",
        };
      });

    for (let round = 0; round < 40; round++) {
      const largest = [0.02, 0.3, 4, 30][round % 4];
      const steps = Array.from({ length: 1 + (round % 7) }, () => largest * (0.5 + random() / 2));
      await turnWheel(page, steps.map((step) => -step));
      const zoomed = await look();
      if (zoomed.cutOff < 0.5) assert.equal(zoomed.tags, 6, `in by ${steps}`);
      if (zoomed.cutOff > 2) assert.equal(zoomed.tags, 0, `in by ${steps}`);

      // The way back is in even steps, or in the same ones.
      const mean = steps.reduce((sum, step) => sum + step) / steps.length;
      await turnWheel(page, round % 3 === 0 ? steps.map(() => mean) : steps);
      const { tags, canShowAll } = await look();
      assert.deepEqual({ tags, canShowAll }, { tags: 6, canShowAll: false }, `out by ${steps}`);
    }
  }));
