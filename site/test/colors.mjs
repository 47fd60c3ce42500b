#!/usr/bin/env node
// Tests the rules that the style sheets keep. A page test sees an element's classes, but not its color.
import assert from "node:assert/strict";
import { test } from "node:test";
import { withPage } from "./lib/chromium.mjs";
import { brightness, differ, isGold, isRedOrOrange } from "./lib/colors.mjs";

// Marks on the first court, which is drawn at the top of playing.tests.
const [up, right, down, left] = ["up", "right", "down", "left"].map((arrow) => ({ arrow }));
const marks = [
  down, { crossed: ["left"] }, down, down,
  down, down,                  {},   up,
  {},   right,                 {},   left,
  up,   {},                    left, {},
];

// A courtier of each kind, with an arrow and no number.
const wearers = { circling: 3, unsettled: 2, queen: 14, duke: 12, bishop: 11 };

await withPage(process.env.SITE, async (page) => {
  const robe = (cell) => page.color(`#seat-${cell} .robe`, 0.6, 0.55);
  const tile = (cell) => page.color(`#seat-${cell} .tile`, 0.85, 0.12);
  const arrow = (cell) => page.color(`.marks[data-cell='${cell}'] .arrow`);
  const shield = (standing) => page.color(`#board .shield.${standing} path`, 0.12, 0.15);

  async function pulses(cell) {
    const seen = [];
    while (seen.length < 40) {
      const now = await arrow(cell);
      if (seen.some((earlier) => differ(earlier, now, 20))) return true;
      seen.push(now);
    }
    return false;
  }

  async function expectHighlighted(cell) {
    assert.ok(isRedOrOrange(await robe(cell)), `the robe in cell ${cell}`);
    assert.ok(isRedOrOrange(await arrow(cell)), `the arrow in cell ${cell}`);
  }

  await page.open({ begun: { "manor-1": marks } });

  await test("a circle is red and orange, and only its arrows pulse", async () => {
    await page.setReducedMotion(false);
    for (const cell of [3, 7]) {
      await expectHighlighted(cell);
      assert.ok(await pulses(cell), `the arrow in cell ${cell} is still`);
    }
    assert.ok(!(await pulses(wearers.unsettled)));
  });

  await test("with reduced motion, a circle is still but keeps its colors", async () => {
    await page.setReducedMotion(true);
    await expectHighlighted(wearers.circling);
    assert.ok(!(await pulses(wearers.circling)));
  });

  await test("each house, a circle and the unsettled have their own robes, arrows and tiles", async () => {
    // A tile is only tinted.
    for (const [part, least] of [[robe, 40], [arrow, 40], [tile, 15]]) {
      const seen = new Map();
      for (const [kind, cell] of Object.entries(wearers)) {
        const color = await part(cell);
        for (const [other, its] of seen) assert.ok(differ(color, its, least), `${part.name}s: ${kind}, ${other}`);
        seen.set(kind, color);
      }
    }
  });

  await test("a throne's bearers wear the same robes in the hall as on the floor", async () => {
    for (const rival of ["queen", "duke", "bishop"]) {
      // A bearer's first piece of robe is their raised sleeves.
      const inHall = await page.color(`.tower.${rival} .bearer .robe ~ .robe`, 0.5, 0.8);
      assert.ok(!differ(inHall, await robe(wearers[rival])), rival);
    }
  });

  await test("a shield is gold when it's met, red when it's wrong, and otherwise neither", async () => {
    for (const standing of ["unfinished", "met", "too_large", "too_small"]) {
      const color = await shield(standing);
      assert.equal(isGold(color), standing === "met", standing);
      assert.equal(isRedOrOrange(color), standing.startsWith("too_"), standing);
    }
  });

  await test("a cross stands out from its tile", async () => {
    assert.ok(differ(await page.color(".marks .cross"), await tile(1), 100));
  });

  // Wat backs the Duke, who is above him. Only an arrow's head is this far from its middle line.
  await test("an arrow's head is at the end that's backed", async () => {
    const wats = `.marks[data-cell='${wearers.duke}'] .arrow`;
    const ink = await arrow(wearers.duke);
    assert.ok(!differ(await page.color(wats, 0.25, 0.38), ink));
    assert.ok(differ(await page.color(wats, 0.25, 0.62), ink));
  });

  // The hint is about Maud's cross.
  await test("a hint dims those whom it doesn't concern", async () => {
    const [maud, wat] = [await tile(1), await tile(12)];
    await page.click("button.hint");
    await page.waitFor(".veil");
    assert.deepEqual(await tile(1), maud);
    assert.ok(brightness(await tile(12)) < brightness(wat) * 0.75);
  });

  // The cursor is painted only while the board has the focus.
  async function cursorShows() {
    await page.focus("button.hint");
    const without = await page.color(".cursor", 0, 0.85);
    await page.focus("#board");
    return differ(await page.color(".cursor", 0, 0.85), without, 60);
  }

  await test("the keyboard's cursor shows on the courtier whom a hint is about", async () => {
    await page.focus("#board");
    await page.press("ArrowRight");
    assert.ok(await cursorShows());
  });

  await test("the cursor shows on every cell, with a hint or without", async () => {
    const ways = { u: "ArrowUp", r: "ArrowRight", d: "ArrowDown", l: "ArrowLeft" };
    for (const key of ["h", "Escape"]) {
      await page.press(key);
      for (const [step, way] of [..."rrdlldrrdllluuur"].entries()) {
        await page.press(ways[way]);
        assert.ok(await cursorShows(), `step ${step} after ${key}`);
      }
    }
  });

  // Hugh's arrow and Maud's cross are firm. Wat's arrow is the premise, and Edith and Isolde circle.
  await test("supposed marks are hollow, and the premise and the frame stand out", async () => {
    const firm = Object.assign(Array(16).fill({}), { 1: { crossed: ["left"] }, 4: down });
    const shown = Object.assign([...firm], { 2: { crossed: ["left"] }, 3: down, 7: up, 12: up });
    const suppositions = { "manor-1": { marks: shown, premise: { cell: 12, way: "up" } } };
    await page.open({ begun: { "manor-1": firm }, suppositions });
    await page.setReducedMotion(false);

    const cross = (cell) => page.color(`.marks[data-cell='${cell}'] .cross`);
    for (const middle of [await arrow(12), await arrow(3), await cross(2)]) assert.ok(brightness(middle) > 720);
    for (const middle of [await arrow(4), await cross(1)]) assert.ok(brightness(middle) < 400);
    assert.ok(!(await pulses(3)), "a circle's pulse fills a hollow arrow");
    assert.ok(differ(await page.color(".halo", 0.15, 0.7), await tile(12), 80));
    assert.ok(!isGold(await page.color(".frame", 0.1, 0.004)));
  });

  // The hint here stars Maud, as in the first of counsel.tests.
  await test("a reason's stars are gold", async () => {
    await page.open({ begun: { "manor-1": [down, left, {}, {}, down, down, ...Array(6).fill({}), up] } });
    await page.click("button.hint");
    await page.waitFor(".star");
    assert.ok(isGold(await page.color(".star")));
  });
});
