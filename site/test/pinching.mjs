#!/usr/bin/env node
// Tests that a pinch zooms. A page test can't see the zoom, and loses it when the fingers lift.
import assert from "node:assert/strict";
import { test } from "node:test";
import { withPage } from "./lib/chromium.mjs";
import { arrow, between, drag, marks, openAfterHints, placeOf } from "./lib/playing.mjs";

await withPage(process.env.SITE, async (page) => {
  async function touch(type, ...places) {
    await page.call("Input.dispatchTouchEvent", { type, touchPoints: places.map((it, id) => ({ ...it, id })) });
    await page.settle();
  }

  await test("a pinch on the board zooms and draws nothing, and then one finger still draws", async () => {
    await page.resize(390, 800, { touch: true });
    await openAfterHints(page, "empire-3", 23);
    const before = await marks(page);
    const [maud, odo] = [await placeOf(page, "Maud"), await placeOf(page, "Odo")];
    await touch("touchStart", maud);
    await touch("touchStart", maud, odo);
    for (let step = 1; step <= 8; step++) {
      await touch("touchMove", between(maud, odo, -step / 5), between(odo, maud, -step / 5));
    }
    await touch("touchEnd");
    assert.deepEqual(await marks(page), before);
    assert.ok((await page.run(() => visualViewport.scale)) > 1.5);

    // Chromium takes a finger's place from the corner of what the zoom leaves in view.
    const corner = await page.run(() => ({ x: visualViewport.offsetLeft, y: visualViewport.offsetTop }));
    const inView = ({ x, y }) => ({ x: x - corner.x, y: y - corner.y });
    await drag(page, inView(await placeOf(page, "Agnes")), inView(await placeOf(page, "Odo")));
    assert.deepEqual(await marks(page), [...before, await arrow(page, "Agnes", "Odo")].sort());
  });
});
