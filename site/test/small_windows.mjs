#!/usr/bin/env node
// Tests that there's a board with large text or a high zoom. A page test can't change the font size.
import assert from "node:assert/strict";
import { test } from "node:test";
import { withPage } from "./lib/chromium.mjs";
import { arrow, drag, marks, middle, placeOf, tap } from "./lib/playing.mjs";

await withPage(process.env.SITE, async (page) => {
  async function scrollTo(selector) {
    await page.run((it) => document.querySelector(it).scrollIntoView({ block: "center" }), selector);
    await page.settle();
    return page.box(selector);
  }

  // The third is 1280 by 800, zoomed to 400%.
  for (const [width, height, font, touch] of [[360, 560, 24, true], [740, 360, 24, true], [320, 200, 16], [360, 360, 16, true]]) {
    await test(`at ${width} by ${height} with a font of ${font}, a drag draws and Hint can be pressed`, async () => {
      await page.setFontSize(font);
      await page.resize(width, height, { touch });
      await page.open({}, "empire-3");
      const board = await scrollTo("#board");
      assert.ok(board.width >= 180, `the board is ${board.width} wide`);
      await drag(page, await placeOf(page, "Ida"), await placeOf(page, "Tancred"));
      assert.deepEqual(await marks(page), [await arrow(page, "Ida", "Tancred")]);
      await tap(page, middle(await scrollTo("button.hint")));
      assert.ok(await page.text("#counsel .primary"));
    });
  }

  await test("with the usual font, a phone's board keeps its size", async () => {
    await page.setFontSize(16);
    for (const [width, height, expected] of [[360, 560, 298], [740, 360, 330]]) {
      await page.resize(width, height, { touch: true });
      await page.open({}, "empire-3");
      assert.equal(Math.round((await page.box("#board")).width), expected);
    }
  });
});
