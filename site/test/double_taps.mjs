#!/usr/bin/env node
// Tests that a double tap doesn't go through a dialog. Both taps have to be at one place on the screen.
import assert from "node:assert/strict";
import { test } from "node:test";
import { setTimeout as sleep } from "node:timers/promises";
import { withPage } from "./lib/chromium.mjs";
import { arrow, marks, middle, openAfterHints, openHintAfter, placeOf, tap } from "./lib/playing.mjs";

const [startOver, help, undo] = ["Start over", "How to play", "Undo"].map((label) => `[aria-label='${label}']`);

await withPage(process.env.SITE, async (page) => {
  await page.setReducedMotion(true);

  // Opens a dialog, and returns the box of one of its buttons.
  async function openDialog(opener, label) {
    await page.click(opener);
    await page.waitFor("dialog[open]");
    return page.run(async (it) => {
      await Promise.allSettled(document.getAnimations().map((animation) => animation.finished));
      const button = [...document.querySelectorAll("dialog button")].find((each) => each.textContent === it);
      button.scrollIntoView({ block: "nearest" });
      return button.getBoundingClientRect().toJSON();
    }, label);
  }

  // It pauses first, or Chromium would count these with the taps before.
  async function tapTwice(place, gapMs = 150) {
    await tap(page, place, (await tap(page, place, Date.now() + 450)) + gapMs);
    assert.equal(await page.text("dialog"), undefined);
  }

  await test("a double tap on Clear the board leaves it blank, and is one step to undo", async () => {
    await page.resize(390, 800, { touch: true });
    await openAfterHints(page, "manor-1", 3);
    const before = await marks(page);
    await tapTwice(middle(await openDialog(startOver, "Clear the board")));
    assert.deepEqual(await marks(page), []);
    await page.click(undo);
    assert.deepEqual(await marks(page), before);
  });

  await test("a tap there a second later draws", async () => {
    await openAfterHints(page, "manor-1", 3);
    await tapTwice(middle(await openDialog(startOver, "Clear the board")), 1000);
    assert.deepEqual(await marks(page), [await arrow(page, "Drogo", "Hilda")]);
  });

  await test("a double click on Cancel or To court! leaves the marks as they were", async () => {
    await page.resize(1280, 800);
    await openAfterHints(page, "empire-3", 3);
    const before = await marks(page);
    await tapTwice(middle(await openDialog(startOver, "Cancel")));
    await tapTwice(middle(await openDialog(help, "To court!")));
    assert.deepEqual(await marks(page), before);
  });

  // Now the board, Undo, the endings and the hint's button could each change a mark.
  const openSupposing = () => openHintAfter(page, "manor-1", 3, { supposes: true });

  const saved = () => page.run(() => localStorage.progress);

  for (const [width, height, touch] of [[390, 800, true], [360, 560, true], [740, 360, true], [1280, 800]]) {
    await test(`at ${width} by ${height}, tapping a dialog's button twice does what tapping it once does`, async () => {
      await page.resize(width, height, { touch });
      for (const [opener, label] of [[startOver, "Cancel"], [startOver, "Clear the board"], [help, "To court!"]]) {
        await openSupposing();
        const before = await saved();
        await tap(page, middle(await openDialog(opener, label)));
        const once = await saved();
        for (const share of [0.15, 0.5, 0.85]) {
          if (once !== before) await page.click(undo);
          const box = await openDialog(opener, label);
          await tapTwice({ x: box.x + box.width * share, y: middle(box).y });
          assert.equal(await saved(), once, `${label}, ${share} of the way across`);
        }
      }
    });
  }

  // A click outside the help closes it too, and that can be over anything.
  async function closeHelpAt(place) {
    await openDialog(help, "To court!");
    const time = await tap(page, place);
    assert.equal(await page.text("dialog"), undefined);
    return time;
  }

  await test("a double click that closes the help presses nothing behind it", async () => {
    await page.resize(1900, 1000);
    for (const behind of ["#seat-4 .shadow", "#counsel .primary", ".endings button:last-child"]) {
      await openSupposing();
      const [before, box] = [await saved(), await page.box(behind)];
      const place = { x: box.right - 10, y: middle(box).y };
      const time = await closeHelpAt(place);
      for (const gap of [150, 300]) {
        await tap(page, place, time + gap);
        assert.equal(await saved(), before, behind);
      }
      await tap(page, place, time + 600);
      assert.notEqual(await saved(), before, behind);
    }
  });

  async function belowOdo() {
    await page.open({}, "manor-1");
    const { x, y } = await placeOf(page, "Odo");
    return { x: Math.round(x), y: Math.round(y) + 80 };
  }

  await test("only a press within half a second and 30 pixels makes no mark", async () => {
    for (const [dx, dy, gap, count] of [
      [0, 0, 490, 0], [0, 0, 510, 1], [29, 0, 100, 0], [-31, 0, 100, 1], [-21, 21, 100, 0], [22, 22, 100, 1],
    ]) {
      const place = await belowOdo();
      const time = await closeHelpAt({ x: place.x + dx, y: place.y + dy });
      await tap(page, place, time + gap);
      assert.equal((await marks(page)).length, count, `${dx}, ${dy} away and ${gap} ms later`);
    }
  });

  await test("such a press makes no mark by dragging on, and the keys work meanwhile", async () => {
    const place = await belowOdo();
    await page.pointer("down", place, { time: (await closeHelpAt(place)) + 100 });
    await page.press("h");
    await page.focus("#counsel .primary");
    await page.press(" ");
    const hinted = await marks(page);
    assert.equal(hinted.length, 1);
    await page.pointer("move", await placeOf(page, "Hugh"));
    await sleep(500);
    await page.pointer("up", await placeOf(page, "Hugh"));
    assert.deepEqual(await marks(page), hinted);
  });

  await test("a click that leaves a dialog open holds up no press, once a key has closed it", async () => {
    await page.resize(1280, 800);
    await page.open({}, "manor-1");
    await openDialog(help, "To court!");
    const place = middle(await page.box("#seat-6 .shadow"));
    const time = await tap(page, place);
    assert.ok(await page.text("dialog"));
    await page.call("Input.dispatchKeyEvent", { type: "keyDown", key: "Escape", windowsVirtualKeyCode: 27 });
    await tap(page, place, time + 300);
    assert.equal((await marks(page)).length, 1);
  });
});
