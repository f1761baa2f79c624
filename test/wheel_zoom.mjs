#!/usr/bin/env node
// Zooming by Ctrl and the wheel, which is also what a pinch on a trackpad sends.
import assert from "node:assert/strict";
import { test } from "node:test";

import { withPage } from "./chromium.mjs";

const lemonsTag = (page) => page.text("#lemon :is(span, button)");

function withHarmfulLemon(steps) {
  return withPage({}, async (page) => {
    await page.resize(1366, 768);
    await page.continueGame(343, [[0, "open_trail", "lemon"]]);
    await steps(page);
  });
}

// A negative step zooms in. Each is waited for, so that the browser can't merge them.
async function turnWheel(page, steps) {
  const wheel = { type: "mouseWheel", modifiers: 2, deltaX: 0, ...(await page.middleOf(".picture")) };
  for (const deltaY of steps) await page.send("Input.dispatchMouseEvent", { ...wheel, deltaY });
  await page.settle();
}

test("the tags come back after as many small steps out as in", () =>
  withHarmfulLemon(async (page) => {
    for (const [count, size] of [[4, 3], [5, 7], [7, 5]]) {
      await turnWheel(page, Array(count).fill(-size));
      assert.equal(await lemonsTag(page), "");
      await turnWheel(page, Array(count).fill(size));
      assert.equal(await lemonsTag(page), "Harmful: −24 | Give up", `${count} steps of ${size}`);
    }
  }));
