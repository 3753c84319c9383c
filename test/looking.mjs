// Looks through the slot as a player would, going by the pixels on the screen.
import assert from "node:assert/strict";
import { middleOf, savePicture } from "./chromium.mjs";
import { drawSheet, grid, likeness, readSheet, readTitles } from "./drawings.mjs";
import { whileLeaning } from "./playing.mjs";

// From 0 for black to 255.
export function brightness(colors) {
  return colors.reduce((sum, color) => sum + Math.max(...color), 0) / colors.length;
}

// The numbers of the street's dark houses, or else of its lit ones.
export function listDoors(tab, isDark) {
  return tab.run((isDark) => {
    const houses = [...document.querySelectorAll(".house")];
    return houses.filter((house) => house.ariaLabel.includes("dark") === isDark).map((house) => house.textContent);
  }, isDark);
}

function isAtDarkDoor(tab) {
  return tab.run(() => document.querySelector(".directions").textContent.includes("lean in for light"));
}

// The mouse leans where it is. Her one finger, or her pen, has to leave the door for the button.
async function holdPointer(tab, view, action) {
  if (!tab.device.mobile) return tab.pointer(action, view.pointer);
  if (action === "down") {
    await tab.pointer("up", view.pointer);

    // A pen hovers over the door on its way there.
    if (tab.device.hasPen) await tab.pointer("move", { ...view.button, y: view.button.y - 50 });
    return tab.pointer("down", view.button);
  }

  await startAnotherDrag(tab, view, view.button);
}

async function startAnotherDrag(tab, view, from) {
  await tab.pointer("up", from);
  view.pointer = middleOf(view.picture);
  await tab.pointer("down", view.pointer);
}

// What the page means to show at each spot. The page tests hold these marks to the household.
export async function listThings(tab) {
  if (!await isAtDarkDoor(tab)) return readMarks(tab);
  return whileLeaning(tab, () => readMarks(tab));
}

function readMarks(tab) {
  return tab.run(() => {
    // A reflection is drawn first, so the last for each spot is the real thing, if that's drawn.
    const drawn = [...document.querySelectorAll(".peeking [data-spot]")];
    window.things = new Map(drawn.map((thing) => [thing.dataset.spot, thing]));
    return [...things].map(([spot, thing]) => ({
      spot,
      place: `${spot} ${thing.getAttribute("transform")}`,
      clue: thing.querySelector("[data-clue]")?.dataset.clue,
      color: getComputedStyle(thing).color,
      top: thing.getBBox().y,
    }));
  });
}

export function onScreen(tab, spot, points) {
  return tab.run((spot, points) => {
    const { a, d, e, f } = things.get(spot).getScreenCTM();
    return points.map(({ x, y }) => ({ x: a * x + e, y: d * y + f }));
  }, spot, points);
}

const clamp = (value, low, high) => Math.min(Math.max(value, low), high);

// Moves the pointer, within the picture, to bring a point of a thing to the middle of the slot.
export async function lookAt(tab, view, spot, point) {
  const middle = middleOf(view.slot);
  for (let tries = 0; tries < 5; tries++) {
    const [now] = await onScreen(tab, spot, [point]);
    if (Math.abs(now.x - middle.x) < view.slot.width / 8 && Math.abs(now.y - middle.y) < view.slot.height / 16) return;

    // Things slide about twice as far as the pointer does.
    view.pointer = {
      x: clamp(view.pointer.x + (middle.x - now.x) / 1.8, view.picture.left + 1, view.picture.right - 1),
      y: clamp(view.pointer.y + (middle.y - now.y) / 1.9, view.picture.top + 1, view.picture.bottom - 1),
    };
    await tab.pointer("move", view.pointer);
    await tab.frames(5);

    // A finger that has been away to lean may run out of door.
    if (view.isDark && tab.device.mobile && !tab.device.hasPen) await startAnotherDrag(tab, view, view.pointer);
  }
}

// Adds to a thing's sketch, going only by pixels that are inside the slot.
async function sketchSlice(tab, spot, sketch) {
  const slot = await tab.box(".peeking .opening");
  const rim = slot.height / 20;
  const isInSlot = ({ x, y }) => slot.left + rim < x && x < slot.right - rim && slot.top + rim < y && y < slot.bottom - rim;
  const points = await onScreen(tab, spot, grid);
  const seen = [...points.keys()].filter((i) => isInSlot(points[i]));
  const colors = await tab.colorsAt(seen.map((i) => points[i]));
  seen.forEach((i, at) => (sketch[i] = colors[at]));
}

async function pieceTogether(tab, view, { spot, top }) {
  const sketch = grid.map(() => null);
  const look = () => sketchSlice(tab, spot, sketch);
  const height = -Math.max(top, grid[0].y);
  const [foot, head] = await onScreen(tab, spot, [{ x: 0, y: 0 }, { x: 0, y: -height }]);
  const slices = Math.ceil((foot.y - head.y) / (0.75 * view.slot.height));
  for (let slice = 0; slice < slices; slice++) {
    await lookAt(tab, view, spot, { x: 0, y: -height * (slice + 0.5) / slices });
    await (view.isDark ? whileLeaning(tab, look, { hold: (tab, action) => holdPointer(tab, view, action) }) : look());
  }

  return sketch;
}

// Puts the pointer on the middle of the door, and returns where things are on the screen.
export async function takeHold(tab) {
  const view = { picture: await tab.box(".peeking"), slot: await tab.box(".peeking .opening") };
  view.pointer = middleOf(view.picture);
  view.button = middleOf(await tab.box(".lean"));
  view.isDark = await isAtDarkDoor(tab);
  await tab.pointer(tab.device.mobile ? "down" : "move", view.pointer);
  return view;
}

// A clue has to look like its own drawing and no other, and clutter like none of them.
export async function recognize(tab, where, things) {
  const names = (await readTitles(tab)).map((title) => title.replace(/^A /, "").replace(" ", "_").toLowerCase());
  const drawings = await readSheet(tab, await drawSheet(tab, things[0].color), names.length);
  const view = await takeHold(tab);
  for (const thing of things) {
    const sketch = await pieceTogether(tab, view, thing);
    const alike = names.filter((_, i) => likeness(drawings[i], sketch) > 0.95);
    if (alike.join() !== (thing.clue ?? "")) {
      const saved = savePicture("unrecognized", await tab.screenshot());
      assert.fail(`${where}: the ${thing.clue ?? "clutter"} at ${thing.spot} looks like [${alike}]. See ${saved}.`);
    }
  }

  if (tab.device.mobile) await tab.pointer("up", view.pointer);
}

// Thirteen spots, each way round, and fifteen clues.
const placeCount = 26;
const clueCount = 15;

// Goes from town to town until she has made out every clue, and a clue in every place.
export async function seeEveryClue(tab, street, isDark) {
  const places = new Set();
  const clues = new Set();
  for (let town = 1; places.size < placeCount || clues.size < clueCount; town++) {
    assert(town <= 20, `twenty towns had only ${clues.size} clues, in ${places.size} places`);
    await tab.openStreet(street, town);
    for (const door of await listDoors(tab, isDark)) {
      await tab.press(door);
      const fresh = (await listThings(tab)).filter(({ place, clue }) => clue && !(places.has(place) && clues.has(clue)));
      if (fresh.length > 0) await recognize(tab, `town ${town}, ${door}, ${tab.device.width} pixels wide`, fresh);
      for (const { place, clue } of fresh) {
        places.add(place);
        clues.add(clue);
      }
    }

    assert.equal(await tab.run(() => document.querySelector("#bites").textContent), "0 bites");
  }
}
