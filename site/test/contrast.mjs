#!/usr/bin/env node
// Tests that words can be read in high contrast, where the browser forces its own colors on the page.
import assert from "node:assert/strict";
import { test } from "node:test";
import { withPage } from "./lib/chromium.mjs";
import { differ } from "./lib/colors.mjs";
import { crowns, followHints, middle, openHintAfter, saveInAnotherTab } from "./lib/playing.mjs";

// Runs in the page. For each word in these elements, gives the contrast between the commonest color
// in its box and the one that's least like it, as WCAG reckons that.
async function contrasts(selector, png) {
  const picture = await createImageBitmap(await new Response(Uint8Array.fromBase64(png)).blob());
  const canvas = new OffscreenCanvas(picture.width, picture.height).getContext("2d", { willReadFrequently: true });
  canvas.drawImage(picture, 0, 0);
  const linear = (level) => (level < 11 ? level / 3295 : ((level / 255 + 0.055) / 1.055) ** 2.4);

  function contrastIn({ x, y, width, height }) {
    const { data } = canvas.getImageData(x, y + 1, width, height - 2);
    const counts = new Map();
    for (let at = 0; at < data.length; at += 4) {
      const light = 0.05 + 0.2126 * linear(data[at]) + 0.7152 * linear(data[at + 1]) + 0.0722 * linear(data[at + 2]);
      counts.set(light, (counts.get(light) ?? 0) + 1);
    }
    const [[ground]] = [...counts].sort((a, b) => b[1] - a[1]);
    return Math.max(...[...counts.keys()].map((light) => Math.max(light / ground, ground / light)));
  }

  const found = [];
  for (const element of document.querySelectorAll(selector)) {
    const walker = document.createTreeWalker(element, NodeFilter.SHOW_TEXT);
    for (let node; (node = walker.nextNode()); ) {
      if (!node.parentElement.checkVisibility() || node.parentElement.closest(".sr-only")) continue;
      for (const { 0: word, index } of node.data.matchAll(/\S*\w\S*/g)) {
        const range = new Range();
        range.setStart(node, index);
        range.setEnd(node, index + word.length);
        found.push({ word, contrast: contrastIn(range.getBoundingClientRect()) });
      }
    }
  }
  return found;
}

await withPage(process.env.SITE, async (page) => {
  // Returns the words, once it's seen that each can be read.
  async function read(selector, least = 4.5) {
    await page.run(() => document.getAnimations().forEach((animation) => animation.finish()));
    const { data } = await page.call("Page.captureScreenshot");
    const words = await page.run(contrasts, selector, data);
    const faint = words.filter((it) => it.contrast < least).map((it) => it.word);
    assert.ok(words.length > 0 && faint.length === 0, `in ${selector}, this can't be read: ${faint.join(" ")}`);
    return words.map((it) => it.word).join(" ");
  }

  await page.resize(1280, 1600);

  for (const theme of ["light", "dark"]) {
    await page.forceColors(theme);

    await test(`in a ${theme} theme, a hint's only reason can be read`, async () => {
      await openHintAfter(page, "manor-1", 1);
      assert.equal(await read("#counsel h2"), "Odo must back Hugh.");
      assert.equal(
        await read(".objection"),
        "Why not Maud? Hugh needs 3 followers and has no room to grow elsewhere. That would leave only the starred courtier.",
      );
    });

    await test(`in a ${theme} theme, three reasons can be read, and the chosen one stands out`, async () => {
      await openHintAfter(page, "empire-3", 23);
      const reasons = [1, 2, 3].map((place) => `.objection:nth-of-type(${place})`);
      for (const chosen of reasons) {
        await page.click(chosen);
        assert.match(await read(".objection"), /^Why not Avice\? .* Why not Mabel\? .* Why not Joan\? /);
        const ground = (reason) => page.color(reason, 0.99, 0.5);
        for (const other of reasons.filter((it) => it !== chosen)) {
          assert.ok(differ(await ground(chosen), await ground(other), 100));
        }
      }
    });

    await test(`in a ${theme} theme, every word can be read, whatever the page is showing`, async () => {
      async function readPage(expected) {
        assert.match(await read("header, .tools, .panels"), expected);

        // The board's figures are large and bold, for which WCAG asks less.
        await read("#board", 3);
      }

      await page.open({ solved: crowns }, "manor-1");
      await readPage(/Empire 12 .* Who backs whom\?/);

      await saveInAnotherTab(page, "damaged");
      await page.click("button.suppose");
      await readPage(/couldn't be read.* Rule out/);
      const edge = async (button) => page.color(button, 0.5, 0.5 / (await page.box(button)).height);
      assert.notDeepEqual(await edge("button.suppose"), await edge("button.hint"), "Suppose doesn't look disabled");

      await followHints(page, 3);
      await page.click("button.hint");
      await readPage(/Why not/);

      // Odo and the Duke have too many followers, and Isolde and Joan make a circle.
      const [left, down, up] = ["left", "down", "up"].map((arrow) => ({ arrow }));
      await page.open({ begun: { "manor-1": [down, left, left, left, down, {}, {}, down, {}, {}, {}, up, up] } });
      await readPage(/Trouble at court/);

      await page.click("[aria-label='Start over']");
      assert.match(await read("dialog"), /Clear the board/);
      await page.click("dialog button");

      await page.click("[aria-label='How to play']");
      await page.click("summary");
      assert.match(await read("dialog"), /Backspace.* To court!/);

      await page.open({ solved: [{ rank: "manor", number: 1 }] }, "manor-1");
      await readPage(/The court is settled!/);
    });

    await test(`in a ${theme} theme, a button and its tip can be read under the pointer`, async () => {
      await openHintAfter(page, "manor-1", 1);
      for (const button of [".objection", "#counsel .primary", "#counsel .ghost", ".toolbar [aria-pressed=true]", ".courts button"]) {
        await page.call("Input.dispatchMouseEvent", { type: "mouseMoved", ...middle(await page.box(button)) });
        await read(button);
      }
      await page.waitFor("[role=tooltip]");
      assert.equal(await read("[role=tooltip]"), "4 by 4");
    });
  }
});
