#!/usr/bin/env node
// Every screen, at each font size that Chromium offers from 16 to 24, and at widths from 360.
import assert from "node:assert/strict";
import { test } from "node:test";

import { withPage } from "./chromium.mjs";
import {
  bothBitterSampled, bothWholesomeSampled, cecropiaStrikes, guavaProvesWholesome, lemonOpened,
  lemonStrikes, lemonStrikesAgain,
} from "./games.mjs";

const fontSizes = [16, 17, 18, 20, 22, 24];

const gardeners = Array(40).fill([lemonStrikesAgain - 1, "order", "gardener"]);
const spentOnGardeners = [...lemonOpened, ...gardeners];

// Between them, these have all that a tag can say.
const screens = {
  "title": (page) => page.load(),
  "first hour": (page) => page.continueGame(0, [[0, "open_trail", "guava"]]),
  "sample": (page) => page.continueGame(lemonStrikes, bothBitterSampled),
  "harm": (page) => page.continueGame(cecropiaStrikes, bothBitterSampled),
  "verdicts": (page) => page.continueGame(guavaProvesWholesome, bothWholesomeSampled),
  "blight to come": (page) => page.continueGame(lemonStrikesAgain, spentOnGardeners),
  "last day": (page) => page.continueGame(139 * 24, spentOnGardeners),
  "report": (page) => page.click(".adviser button"),
  "help": (page) => page.click('[aria-label="How to play"]'),
};

// The picture's size goes by the window's height too. Each screen takes its turn at the sizes.
function windowsFor(turn) {
  const windows = [[360, 740], [860, 768], [1280, 720], [1366, 768]];
  for (let width = 361 + 6 * turn; width < 2200; width += width < 1500 ? 56 : 168) {
    windows.push([width, [720, 900, 1080, 1440][windows.length % 4]]);
  }

  return windows;
}

// This runs in the page.
function measure() {
  const all = (selector) => [...document.querySelectorAll(selector)];
  const nameOf = (it) => it.id || it.ariaLabel || it.className || it.tagName;

  // Words can spill out of their element, so they count too.
  const boxesOf = (element) => {
    const contents = document.createRange();
    contents.selectNodeContents(element);
    return [element.getBoundingClientRect(), contents.getBoundingClientRect()];
  };
  const overlap = (a, b) =>
    a.left < b.right && b.left < a.right && a.top < b.bottom && b.top < a.bottom;

  const faults = [];
  const tags = all(".picture li");
  const zoomButtons = all(".picture button:not(li *)");
  if (zoomButtons.length !== 3) faults.push("the zoom buttons weren't found");
  for (const [i, tag] of tags.entries()) {
    for (const other of [...tags.slice(0, i), ...zoomButtons]) {
      if (boxesOf(tag).some((a) => boxesOf(other).some((b) => overlap(a, b)))) {
        faults.push(`${tag.id} covers ${nameOf(other)}`);
      }
    }
  }

  for (const it of all("html, dialog, header, section, .adviser, .picture li, button")) {
    if (it.scrollWidth > it.clientWidth) faults.push(`${nameOf(it)} holds something too wide`);
  }

  return { faults, textSizes: tags.map((it) => parseFloat(getComputedStyle(it).fontSize)) };
}

// Gives what was measured, by screen and window.
async function tour(page) {
  const seen = new Map();
  for (const [turn, [screen, bringUp]] of Object.entries(screens).entries()) {
    await page.resize(1366, 768);
    await bringUp(page);
    for (const [width, height] of windowsFor(turn)) {
      await page.resize(width, height);
      await page.until((width) => innerWidth === width, width);
      seen.set(`${screen} at ${width} × ${height}`, await page.run(measure));
    }
  }

  return seen;
}

const tours = await Promise.all(fontSizes.map((fontSize) => withPage({ fontSize }, tour)));

for (const [i, fontSize] of fontSizes.entries()) {
  test(`at size ${fontSize}, no tag covers anything, and nothing is too wide`, () => {
    const found = [...tours[i]].flatMap(([where, it]) => it.faults.map((why) => `${where}: ${why}`));
    assert.deepEqual(found, []);
  });

  if (i === 0) continue;
  test(`at size ${fontSize}, the tags' text is larger than at ${fontSizes[i - 1]}`, () => {
    for (const [where, { textSizes }] of tours[i]) {
      const smaller = tours[i - 1].get(where).textSizes;
      assert.equal(textSizes.length, where.startsWith("title") ? 0 : 6, where);
      assert.ok(textSizes.every((size, tag) => size > smaller[tag]), where);
    }
  });
}

for (const fontSize of [20, 24]) {
  test(`the day, the help button and the tags fit across a phone, at size ${fontSize}`, () =>
    withPage({ fontSize }, async (page) => {
      await page.resize(390, 800);
      await page.continueGame(cecropiaStrikes, bothBitterSampled);
      const fits = await page.run(() => {
        const { clientWidth, scrollWidth } = document.documentElement;
        const parts = document.querySelectorAll('#day, [aria-label="How to play"], .picture li');
        const ends = [...parts].map((it) => it.getBoundingClientRect().right);
        return [scrollWidth, ...ends].map((end) => end <= clientWidth);
      });
      assert.deepEqual(fits, Array(9).fill(true));
    }));
}
