#!/usr/bin/env node
// Tests that the board is still under a drag. A page test's pointer goes wherever the board does,
// and it has no scroll bars.
import assert from "node:assert/strict";
import { test } from "node:test";
import { withPage } from "./lib/chromium.mjs";
import { arrow, drag, followHints, marks, placeOf } from "./lib/playing.mjs";

await withPage(process.env.SITE, async (page) => {
  async function expectOneArrow(backer, backed, beforeRelease) {
    const expected = [...(await marks(page)), await arrow(page, backer, backed)].sort();
    await drag(page, await placeOf(page, backer), await placeOf(page, backed), beforeRelease);
    assert.deepEqual(await marks(page), expected);
  }

  for (const { size, touch, supposes, hints, backer, backed } of [
    { size: [1280, 800], supposes: true, hints: 31, backer: "Agnes", backed: "Odo" },
    { size: [1366, 650], hints: 17, backer: "Cecily", backed: "the Bishop" },
    { size: [390, 800], touch: true, hints: 27, backer: "Isolde", backed: "Ralph" },
  ]) {
    await test(`scrolled down to a hint's reasons, a drag from ${backer} draws just that arrow`, async () => {
      await page.resize(...size, { touch });
      await page.open({}, "empire-3");
      if (supposes) await page.click("button.suppose");
      await followHints(page, hints);
      await page.click("button.hint");
      assert.ok((await page.scroll(1)) > 0);
      await expectOneArrow(backer, backed);
    });
  }

  await test("on a scrolled phone, a circle is announced during the drag, and the board is still", async () => {
    await page.resize(390, 800, { touch: true });
    await page.open({}, "manor-1");
    await expectOneArrow("Drogo", "Hilda");
    assert.ok((await page.scroll(1)) > 0);
    await expectOneArrow("Hilda", "Drogo", async () => {
      assert.equal(await page.run(() => document.querySelectorAll(".seat.circling").length), 2);
      assert.match(await page.text(".troubles"), /^Drogo and Hilda are going round in circles/);
    });
  });
});
