// Plays the built site as a person would, by names and by places on the screen.
import assert from "node:assert/strict";
import { setTimeout as sleep } from "node:timers/promises";

export const middle = (box) => ({ x: box.x + box.width / 2, y: box.y + box.height / 2 });

export const between = (from, to, share) => ({
  x: from.x + (to.x - from.x) * share,
  y: from.y + (to.y - from.y) * share,
});

export async function cellOf(page, name) {
  const cell = await page.run((it) => {
    const seats = [...document.querySelectorAll(".seat")];
    return seats.findIndex((seat) => new RegExp(`^${it}\\b`, "i").test(seat.ariaLabel));
  }, name);
  assert.ok(cell >= 0, `nobody is called ${name}`);
  return cell;
}

export async function placeOf(page, name) {
  return middle(await page.box(`#seat-${await cellOf(page, name)} .tile`));
}

// Every mark that's drawn, as in "4 arrow down".
export function marks(page) {
  return page.run(() =>
    [...document.querySelectorAll(".marks path")]
      .map((mark) => {
        const way = ["up", "right", "down", "left"][mark.getAttribute("transform").match(/\d+/)[0] / 90];
        return `${mark.parentNode.dataset.cell} ${mark.classList[0]} ${way}`;
      })
      .sort(),
  );
}

// The mark that `marks` lists when one person backs another.
export async function arrow(page, backer, backed) {
  const [from, to] = [await cellOf(page, backer), await cellOf(page, backed)];
  return `${from} arrow ${{ 1: "right", [-1]: "left" }[to - from] ?? (to > from ? "down" : "up")}`;
}

export async function followHints(page, count) {
  for (let followed = 0; followed < count; followed++) {
    await page.click("button.hint");
    await page.click("#counsel .primary");
  }
}

// Opens a blank court and follows some hints there, in a supposition if it `supposes`.
export async function openAfterHints(page, court, count, { supposes = false } = {}) {
  await page.open({}, court);
  if (supposes) await page.click("button.suppose");
  await followHints(page, count);
}

// The same, and then asks for one more.
export async function openHintAfter(page, court, count, options) {
  await openAfterHints(page, court, count, options);
  await page.click("button.hint");
}

// Drags slowly between two places on the screen, and fails if the board moves before the release.
export async function drag(page, from, to, { button, beforeRelease = async () => {} } = {}) {
  const board = await page.box("#board");
  await page.pointer("down", from, { button });
  try {
    for (const share of [0.4, 0.8, 1]) {
      await page.pointer("move", between(from, to, share), { button });
      assert.deepEqual(await page.box("#board"), board, "the board has moved");
    }
    await beforeRelease();
    await page.settle();
    assert.deepEqual(await page.box("#board"), board, "the board has moved");
  } finally {
    await page.pointer("up", to, { button });
  }
}

// Taps or clicks, and returns the time at which it did.
export async function tap(page, place, time = Date.now()) {
  await sleep(Math.max(0, time - Date.now()));

  // These go together, so that a slow machine doesn't make a long press of them.
  await Promise.all([page.pointer("down", place, { time }), page.pointer("up", place, { time })]);
  return time;
}

export function saveInAnotherTab(page, text) {
  return page.run((newValue) => {
    localStorage.progress = newValue;
    dispatchEvent(new StorageEvent("storage", { key: "progress", newValue, storageArea: localStorage }));
  }, text);
}

// Enough of each size to make the header wrap.
export const crowns = ["manor", "castle", "palace", "empire"].flatMap((rank) =>
  Array.from({ length: 12 }, (_, index) => ({ rank, number: index + 10 })),
);
