#!/usr/bin/env node
// Tests drags with each of the mouse's buttons. A page test can drag only with the main one.
import assert from "node:assert/strict";
import { test } from "node:test";
import { withPage } from "./lib/chromium.mjs";
import { drag, marks, placeOf } from "./lib/playing.mjs";

await withPage(process.env.SITE, async (page) => {
  async function marksAfterDrag(button, from, to) {
    await drag(page, await placeOf(page, from), await placeOf(page, to), { button });
    return marks(page);
  }

  await test("the right button drags with the other tool, and a drag that changes nothing is no step", async () => {
    const crosses = ["0 cross down", "4 cross down"];
    const withArrows = [...crosses, "1 arrow left", "2 arrow left"].sort();
    await page.open({}, "manor-1");
    await page.click(".toolbar [aria-pressed=false]");
    assert.deepEqual(await marksAfterDrag("left", "the Duke", "Odo"), crosses);
    assert.deepEqual(await marksAfterDrag("right", "Piers", "Odo"), withArrows);
    assert.deepEqual(await marksAfterDrag("middle", "Edith", "Joan"), withArrows);
    assert.deepEqual(await marksAfterDrag("right", "Piers", "Odo"), withArrows);
    await page.click("[aria-label='Undo']");
    assert.deepEqual(await marks(page), crosses);
  });
});
