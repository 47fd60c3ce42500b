#!/usr/bin/env node
// Tests the layout with large text, a high zoom or scroll bars, none of which a page test has.
import assert from "node:assert/strict";
import { test } from "node:test";
import { withPage } from "./lib/chromium.mjs";
import { arrow, crowns, drag, marks, middle, placeOf, saveInAnotherTab, tap } from "./lib/playing.mjs";

// Runs in the page, and lists what would keep someone from playing there.
function obstacles(width, height) {
  const found = [];
  const all = (selector) => [...document.querySelectorAll(selector)];
  const box = (element) => element.getBoundingClientRect();
  const name = (element) => element.id || element.ariaLabel || element.className || element.textContent;

  const board = box(document.querySelector("#board"));
  if (Math.min(board.width, board.height) < 180) found.push(`the board is ${board.width} wide`);
  if (document.documentElement.scrollWidth > Math.min(width, document.documentElement.clientWidth)) {
    found.push("the page scrolls sideways");
  }

  for (const element of all("#board, .toolbar button, .endings button, #counsel .row button")) {
    element.scrollIntoView({ block: "center" });
    const { left, right, top, bottom } = box(element);
    if (left < 0 || right > width || top < 0 || bottom > height) found.push(`${name(element)} is out of view`);
    const points = [left + 4, right - 4].flatMap((x) => [top + 4, bottom - 4].map((y) => [x, y]));
    if (!points.every((it) => element.contains(document.elementFromPoint(...it)))) found.push(`${name(element)} is covered`);
  }

  const parts = all("header, .frame, .toolbar, .notice, #supposition, #counsel, .hall");
  for (const [index, part] of parts.entries()) {
    if (part.scrollWidth > part.clientWidth + 1) found.push(`${name(part)} is too narrow for its words`);
    for (const other of parts.slice(0, index)) {
      const [a, b] = [box(part), box(other)];
      const overlaps = a.left < b.right && b.left < a.right && a.top < b.bottom && b.top < a.bottom;
      if (overlaps) found.push(`${name(part)} overlaps ${name(other)}`);
    }
  }
  return found;
}

await withPage(process.env.SITE, async (page) => {
  async function scrollTo(selector) {
    await page.run((it) => document.querySelector(it).scrollIntoView({ block: "center" }), selector);
    await page.settle();
    return page.box(selector);
  }

  // The third is 1280 by 800, zoomed to 400%.
  for (const [width, height, font, touch] of [[360, 560, 24, true], [740, 360, 24, true], [320, 200, 16], [360, 360, 16, true]]) {
    await test(`at ${width} by ${height} with a font of ${font}, a drag draws and Hint can be pressed`, async () => {
      await page.setFontSize(font);
      await page.resize(width, height, { touch });
      await page.open({}, "empire-3");
      const board = await scrollTo("#board");
      assert.ok(board.width >= 180, `the board is ${board.width} wide`);
      await drag(page, await placeOf(page, "Ida"), await placeOf(page, "Tancred"));
      assert.deepEqual(await marks(page), [await arrow(page, "Ida", "Tancred")]);
      await tap(page, middle(await scrollTo("button.hint")));
      assert.ok(await page.text("#counsel .primary"));
    });
  }

  await test("with the usual font, a phone's board keeps its size", async () => {
    await page.setFontSize(16);
    for (const [width, height, expected] of [[360, 560, 298], [740, 360, 330]]) {
      await page.resize(width, height, { touch: true });
      await page.open({}, "empire-3");
      assert.equal(Math.round((await page.box("#board")).width), expected);
    }
  });

  // In this window, a supposition pushes a hint past the bottom.
  await test("the board stays put when the panels bring a scroll bar", async () => {
    await page.setFontSize(16);
    await page.resize(1280, 620);
    await page.open({}, "manor-1");
    const scrolls = () => page.run(() => document.documentElement.scrollHeight > innerHeight);
    const before = await page.box(".frame");
    assert.ok(!(await scrolls()));
    await page.click("button.suppose");
    await page.click("button.hint");
    await page.waitFor(".objection");
    assert.ok(await scrolls());
    assert.deepEqual(await page.box(".frame"), before);
  });

  async function openCrowded() {
    await page.open({}, "empire-1000000");
    await saveInAnotherTab(page, "damaged");
    await page.waitFor(".notice");
    await saveInAnotherTab(page, JSON.stringify({ solved: crowns }));
    await page.waitFor("header small");
    for (const selector of ["button.suppose", "button.hint", "#counsel .primary", "button.hint"]) await page.click(selector);
  }

  for (const font of [16, 20, 24]) {
    await test(`with a font of ${font}, any window from 320 by 200 has a board and tools that nothing covers`, async () => {
      // These are on either side of each change of layout.
      const edges = (...rems) => rems.flatMap((rem) => [rem * font - 1, rem * font + 1]);
      await page.setFontSize(font);
      for (const [touch, open] of [[false, () => page.open({}, "empire-3")], [false, openCrowded], [true, openCrowded]]) {
        await page.resize(320, 200, { touch });
        await open();
        for (const width of [320, ...edges(26, 32, 48), 1920]) {
          for (const height of [200, 360, ...edges(35, 48)]) {
            await page.resize(width, height, { touch });
            const found = await page.run(obstacles, width, height);
            assert.ok(found.length === 0, `at ${width} by ${height}, ${found.join(", and ")}`);
            assert.equal(await page.run(() => getComputedStyle(document.documentElement).fontSize), `${font}px`);
          }
        }
      }
    });
  }
});
