#!/usr/bin/env node
// Tests that the board is still under a drag. A page test's pointer goes wherever the board does,
// and it has no scroll bars.
import assert from "node:assert/strict";
import { test } from "node:test";
import { withPage } from "./lib/chromium.mjs";
import { arrow, crowns, drag, marks, middle, openHintAfter, placeOf, saveInAnotherTab } from "./lib/playing.mjs";

await withPage(process.env.SITE, async (page) => {
  async function expectOneArrow(backer, backed, beforeRelease) {
    const expected = [...(await marks(page)), await arrow(page, backer, backed)].sort();
    await drag(page, await placeOf(page, backer), await placeOf(page, backed), { beforeRelease });
    assert.deepEqual(await marks(page), expected);
  }

  for (const { size, touch, supposes, hints, backer, backed } of [
    { size: [1280, 800], supposes: true, hints: 31, backer: "Agnes", backed: "Odo" },
    { size: [1366, 650], hints: 17, backer: "Cecily", backed: "the Bishop" },
    { size: [390, 800], touch: true, hints: 27, backer: "Isolde", backed: "Ralph" },
  ]) {
    await test(`scrolled down to a hint's reasons, a drag from ${backer} draws just that arrow`, async () => {
      await page.resize(...size, { touch });
      await openHintAfter(page, "empire-3", hints, { supposes });
      assert.ok((await page.scroll(1)) > 0);
      await expectOneArrow(backer, backed);
    });
  }

  await test("on a scrolled phone, a circle is announced during the drag, and the board is still", async () => {
    await page.resize(390, 800, { touch: true });
    await page.open({}, "manor-1");
    await expectOneArrow("Drogo", "Hilda");
    assert.ok((await page.scroll(1)) > 0);
    await expectOneArrow("Hilda", "Drogo", async () => {
      assert.equal(await page.run(() => document.querySelectorAll(".seat.circling").length), 2);
      assert.match(await page.text(".troubles"), /^Drogo and Hilda are going round in circles/);
    });
  });

  await test("a tap on the board presses no button that comes under the finger as the board settles", async () => {
    await page.resize(1024, 600, { touch: true });
    await openHintAfter(page, "empire-3", 9);
    const button = await page.box(".courts button:nth-child(2)");
    await page.scroll(1);
    const tile = await page.box("#seat-6 .tile");
    const place = { x: middle(tile).x, y: tile.y + tile.height * 0.85 };
    assert.ok(button.left < place.x && place.x < button.right && button.top < place.y && place.y < button.bottom);
    const expected = (await marks(page)).map((mark) => mark.replace(/^6 arrow left/, "6 arrow down"));
    await page.pointer("down", place);
    await page.pointer("up", place);
    assert.equal(await page.text(".courts [aria-pressed=true]"), "Empire");
    assert.deepEqual(await marks(page), expected);
  });

  // What may happen while the pointer is down, besides the hint's going and the drag's own troubles.
  const happenings = {
    nothing: async () => {},
    "a supposition opens": () => page.press("s"),
    "another tab wins crowns": () => saveInAnotherTab(page, JSON.stringify({ solved: crowns })),
    "a notice comes": () => saveInAnotherTab(page, "damaged"),
    "the page is scrolled again": () => page.scroll(0.3),
    "Escape is pressed": () => page.press("Escape"),
  };

  // Two courtiers, one above the other, who are as near the top of the screen as any.
  async function pairInView() {
    for (let cell = 0; cell < 12; cell += 4) {
      const [upper, lower] = [await page.box(`#seat-${cell + 3} .tile`), await page.box(`#seat-${cell + 7} .tile`)];
      if (middle(upper).y > 0) return { from: middle(upper), to: middle(lower), mark: `${cell + 3} arrow down` };
    }
  }

  // There's a window for each layout, and in the last two a scroll bar comes and goes.
  for (const [width, height, touch] of [[390, 800, true], [844, 390, true], [1280, 570], [700, 1000], [500, 900]]) {
    await test(`at ${width} by ${height}, the board is still however it's scrolled and whatever happens`, async () => {
      await page.resize(width, height, { touch });
      for (const [name, happen] of Object.entries(happenings)) {
        for (const share of [0, 0.5, 1]) {
          await page.open({}, "manor-1");
          await page.click("button.hint");
          await page.scroll(share);
          const { from, to, mark } = await pairInView();
          const when = `when ${name}, ${share} of the way down`;
          await drag(page, from, to, { beforeRelease: happen }).catch((error) => assert.fail(`${when}: ${error.message}`));
          assert.deepEqual(await marks(page), name === "Escape is pressed" ? [] : [mark], when);

          // Then it's a part of the page again.
          await page.scroll(0);
          const [board, tools] = [await page.box(".frame"), await page.box(".toolbar")];
          assert.ok(board.top >= 0 && (board.bottom <= tools.top || board.right <= tools.left), when);
        }
      }
    });
  }
});
