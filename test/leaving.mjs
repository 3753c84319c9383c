#!/usr/bin/env node
// However she leaves the page, she comes back with nothing held.
import assert from "node:assert/strict";
import { desktop, elsewhere, middleOf, phone, tablet, withTab } from "./chromium.mjs";
import { findEye, goToSlot, isLeaning, playUntil, space, waysOut } from "./playing.mjs";

const rightArrow = (tab, action) => tab.key(action, "ArrowRight", "ArrowRight");

// The page that she lets go on has no door or button to find, so this remembers where it was.
function pointerOn(selector) {
  let place;
  return async (tab, action) => {
    if (action === "down") place = middleOf(await tab.box(selector));
    await tab.pointer(action, place);
  };
}

async function letGoOnThePageBefore(tab, hold) {
  await tab.go(-1);
  await hold(tab, "up");
  await tab.go(1);
  assert.equal((await tab.texts(".peeking")).length, tab.cachesPages ? 1 : 0, "only a cached page is still at the door");
  await tab.press("No. 1");
}

async function leaveWhileLeaning(tab, hold, isGrowling) {
  await tab.open(elsewhere);
  await goToSlot(tab);
  await hold(tab, "down");
  await (isGrowling ? playUntil(tab, "GRRRR") : tab.frames(5));
  await letGoOnThePageBefore(tab, hold);
  await tab.frames(130);
  assert.deepEqual([await tab.texts("#bites"), await isLeaning(tab)], [["0 bites"], false]);
  for (const action of ["down", "up"]) {
    await hold(tab, action);
    assert.equal(await isLeaning(tab), action === "down", "a new press works as usual");
  }
}

async function leaveWhileLookingRight(tab) {
  await tab.open(elsewhere);
  await goToSlot(tab);
  await rightArrow(tab, "down");
  await tab.frames(5);
  await letGoOnThePageBefore(tab, rightArrow);
  await tab.frames(20);
  assert((await findEye(tab)).x < 0.5, "her eye doesn't go on");
}

// She can still see and hear the slot, so its growl goes on.
async function loseTheFocusInMidGrowl(tab) {
  await goToSlot(tab);
  await space(tab, "down");
  const growl = await playUntil(tab, "GRRRR");
  await tab.frames(38, 8);
  await tab.run(() => void dispatchEvent(new Event("blur")));
  await tab.frames(1, 8);
  assert.deepEqual([await tab.texts(".caption"), await isLeaning(tab)], [["GRRRR! Pull back!"], false]);
  assert.equal(await playUntil(tab, "SNAP! It missed you.") - growl, 1000, "the growl has the rest of its second");
  assert.deepEqual(await tab.texts("#bites"), ["0 bites"]);
}

// The door is dark, since only there does it matter whether a pen is down.
async function leaveEveryWay(tab, holds) {
  const stuck = [];
  for (const [holding, hold] of Object.entries(holds)) {
    for (const [way, leave] of Object.entries(waysOut)) {
      await tab.openStreet("crooked_crescent", 1);
      await tab.press("No. 1");
      await hold(tab, "down");
      await tab.frames(2);
      await leave(tab, () => hold(tab, "up"));
      await tab.frames(3);

      const eye = await findEye(tab);
      const door = await tab.box(".peeking");
      if (tab.device.hasPen) await tab.pointer("move", { x: door.x + 20, y: door.y + 20 });
      await tab.frames(3);
      const { x, y } = await findEye(tab);
      if (await isLeaning(tab) || Math.hypot(x - eye.x, y - eye.y) > 0.05) stuck.push(`${holding}, by ${way}`);

      // That's the only way out on which this tab's hand is still down.
      if (way === "another tab") await hold(tab, "up");
    }
  }

  assert.deepEqual(stuck, []);
}

await withTab(desktop, loseTheFocusInMidGrowl);
await withTab(tablet, (tab) => leaveEveryWay(tab, { "a pen on the door": pointerOn(".peeking"), "a pen on the button": pointerOn(".lean") }));
await withTab(phone, (tab) => leaveEveryWay(tab, { "a finger": pointerOn(".lean") }));
await withTab(desktop, (tab) => leaveEveryWay(tab, { "Space": space, "an arrow": rightArrow, "the mouse": pointerOn(".peeking") }));
for (const cachesPages of [false, true]) {
  await withTab(desktop, async (tab) => {
    await leaveWhileLeaning(tab, space, false);
    await leaveWhileLeaning(tab, space, true);
    await leaveWhileLeaning(tab, pointerOn(".peeking"), false);
    await leaveWhileLookingRight(tab);
  }, { cachesPages });
  await withTab(phone, (tab) => leaveWhileLeaning(tab, pointerOn(".lean"), false), { cachesPages });
}
