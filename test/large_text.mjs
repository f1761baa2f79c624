#!/usr/bin/env node
// The page with the browser's font size at Large (20) and Very large (24).
import assert from "node:assert/strict";
import { test } from "node:test";

import { withPage } from "./chromium.mjs";

const bothBitter = [[0, "sample", "lemon"], [343, "sample", "cecropia"]];

async function zoomInAndShowAll(page) {
  const widthOfPicture = () => document.querySelector(".life").getBoundingClientRect().width;
  const whole = await page.run(widthOfPicture);
  await page.click('[aria-label="Zoom in"]');
  assert.equal(Math.round((await page.run(widthOfPicture)) / whole), 2);
  await page.click('[aria-label="Show all"]');
}

test("Zoom in opens no trail", () =>
  withPage({ fontSize: 24 }, async (page) => {
    await page.resize(1366, 768);
    await page.continueGame(0, [[0, "sample", "cecropia"]]);
    await zoomInAndShowAll(page);
    assert.equal(await page.text("#cecropia :is(span, button)"), "Sample: 0 of 3 in | Open trail");
  }));

test("Zoom in gives up on no plant", () =>
  withPage({ fontSize: 24 }, async (page) => {
    await page.resize(1280, 720);
    await page.continueGame(703, bothBitter);
    await zoomInAndShowAll(page);
    assert.equal(await page.text("#cecropia :is(span, button)"), "Harmful: −15 | Give up");
  }));

for (const fontSize of [20, 24]) {
  test(`the day, the help button and the tags fit across a phone, at size ${fontSize}`, () =>
    withPage({ fontSize }, async (page) => {
      await page.resize(390, 800);
      await page.continueGame(703, bothBitter);
      const fits = await page.run(() => {
        const { clientWidth, scrollWidth } = document.documentElement;
        const parts = document.querySelectorAll('#day, [aria-label="How to play"], .picture li');
        const ends = [...parts].map((it) => it.getBoundingClientRect().right);
        return [scrollWidth, ...ends].map((end) => end <= clientWidth);
      });
      assert.deepEqual(fits, Array(9).fill(true));
    }));
}
