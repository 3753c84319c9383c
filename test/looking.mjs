// Looks through the slot as a player would, going by the pixels on the screen.
import assert from "node:assert/strict";
import { middleOf, savePicture } from "./chromium.mjs";
import { drawSheet, grid, likeness, readSheet, readTitles } from "./drawings.mjs";

// What the page means to show at each spot. The page tests hold these marks to the household.
export function listThings(tab) {
  return tab.run(() => {
    // A reflection is drawn first, so the last for each spot is the real thing, if that's drawn.
    const drawn = [...document.querySelectorAll(".peeking [data-spot]")];
    window.things = new Map(drawn.map((thing) => [thing.dataset.spot, thing]));
    return [...things].map(([spot, thing]) => ({
      spot,
      place: `${spot} ${thing.getAttribute("transform")}`,
      clue: thing.querySelector("[data-clue]")?.dataset.clue,
      color: getComputedStyle(thing).color,
      top: thing.getBBox().y,
    }));
  });
}

function onScreen(tab, spot, points) {
  return tab.run((spot, points) => {
    const { a, d, e, f } = things.get(spot).getScreenCTM();
    return points.map(({ x, y }) => ({ x: a * x + e, y: d * y + f }));
  }, spot, points);
}

const clamp = (value, low, high) => Math.min(Math.max(value, low), high);

// Moves the pointer, within the picture, to bring a point of a thing to the middle of the slot.
async function lookAt(tab, view, spot, point) {
  const middle = middleOf(view.slot);
  for (let tries = 0; tries < 5; tries++) {
    const [now] = await onScreen(tab, spot, [point]);
    if (Math.abs(now.x - middle.x) < view.slot.width / 8 && Math.abs(now.y - middle.y) < view.slot.height / 16) return;

    // Things slide about twice as far as the pointer does.
    view.pointer = {
      x: clamp(view.pointer.x + (middle.x - now.x) / 1.8, view.picture.left + 1, view.picture.right - 1),
      y: clamp(view.pointer.y + (middle.y - now.y) / 1.9, view.picture.top + 1, view.picture.bottom - 1),
    };
    await tab.pointer("move", view.pointer);
    await tab.frames(5);
  }
}

// A sketch of a thing, made only from pixels that are inside the slot.
async function pieceTogether(tab, view, { spot, top }) {
  const { slot } = view;
  const rim = slot.height / 20;
  const isInSlot = ({ x, y }) => slot.left + rim < x && x < slot.right - rim && slot.top + rim < y && y < slot.bottom - rim;
  const sketch = grid.map(() => null);
  const height = -Math.max(top, grid[0].y);
  const [foot, head] = await onScreen(tab, spot, [{ x: 0, y: 0 }, { x: 0, y: -height }]);
  const slices = Math.ceil((foot.y - head.y) / (0.75 * slot.height));
  for (let slice = 0; slice < slices; slice++) {
    await lookAt(tab, view, spot, { x: 0, y: -height * (slice + 0.5) / slices });
    const points = await onScreen(tab, spot, grid);
    const seen = [...points.keys()].filter((i) => isInSlot(points[i]));
    const colors = await tab.colorsAt(seen.map((i) => points[i]));
    seen.forEach((i, at) => (sketch[i] = colors[at]));
  }

  return sketch;
}

// A clue has to look like its own drawing and no other, and clutter like none of them.
export async function recognize(tab, where, things) {
  const names = (await readTitles(tab)).map((title) => title.replace(/^A /, "").replace(" ", "_").toLowerCase());
  const drawings = await readSheet(tab, await drawSheet(tab, things[0].color), names.length);
  const view = { picture: await tab.box(".peeking"), slot: await tab.box(".peeking .opening") };
  view.pointer = middleOf(view.picture);
  await tab.pointer(tab.device.mobile ? "down" : "move", view.pointer);
  for (const thing of things) {
    const sketch = await pieceTogether(tab, view, thing);
    const alike = names.filter((_, i) => likeness(drawings[i], sketch) > 0.95);
    if (alike.join() !== (thing.clue ?? "")) {
      const saved = savePicture("unrecognized", await tab.screenshot());
      assert.fail(`${where}: the ${thing.clue ?? "clutter"} at ${thing.spot} looks like [${alike}]. See ${saved}.`);
    }
  }

  if (tab.device.mobile) await tab.pointer("up", view.pointer);
}
