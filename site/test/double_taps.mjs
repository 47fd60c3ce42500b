#!/usr/bin/env node
// Tests that a double tap doesn't go through a dialog. Both taps have to be at one place on the screen.
import assert from "node:assert/strict";
import { test } from "node:test";
import { withPage } from "./lib/chromium.mjs";
import { arrow, followHints, marks, middle, tap } from "./lib/playing.mjs";

const [startOver, help, undo] = ["Start over", "How to play", "Undo"].map((label) => `[aria-label='${label}']`);

await withPage(process.env.SITE, async (page) => {
  await page.setReducedMotion(true);

  // Opens a dialog, and returns the box of one of its buttons.
  async function openDialog(opener, label) {
    await page.click(opener);
    await page.waitFor("dialog[open]");
    return page.run(async (it) => {
      await Promise.allSettled(document.getAnimations().map((animation) => animation.finished));
      const button = [...document.querySelectorAll("dialog button")].find((each) => each.textContent === it);
      button.scrollIntoView({ block: "nearest" });
      return button.getBoundingClientRect().toJSON();
    }, label);
  }

  async function tapTwice(place, gapMs = 150) {
    await tap(page, place, (await tap(page, place)) + gapMs);
    assert.equal(await page.text("dialog"), undefined);
  }

  async function openAfterThreeHints(court) {
    await page.open({}, court);
    await followHints(page, 3);
    return marks(page);
  }

  await test("a double tap on Clear the board leaves it blank, and is one step to undo", async () => {
    await page.resize(390, 800, { touch: true });
    const before = await openAfterThreeHints("manor-1");
    await tapTwice(middle(await openDialog(startOver, "Clear the board")));
    assert.deepEqual(await marks(page), []);
    await page.click(undo);
    assert.deepEqual(await marks(page), before);
  });

  await test("a tap there a second later draws", async () => {
    await openAfterThreeHints("manor-1");
    await tapTwice(middle(await openDialog(startOver, "Clear the board")), 1000);
    assert.deepEqual(await marks(page), [await arrow(page, "Drogo", "Hilda")]);
  });

  await test("a double click on Cancel or To court! leaves the marks as they were", async () => {
    await page.resize(1280, 800);
    const before = await openAfterThreeHints("empire-3");
    await tapTwice(middle(await openDialog(startOver, "Cancel")));
    await tapTwice(middle(await openDialog(help, "To court!")));
    assert.deepEqual(await marks(page), before);
  });
});
