#!/usr/bin/env node
// However she leaves the page, she comes back with nothing held.
import assert from "node:assert/strict";
import { desktop, elsewhere, middleOf, phone, withTab } from "./chromium.mjs";
import { playUntil } from "./listening.mjs";
import { findEye, isLeaning } from "./playing.mjs";

const space = (tab, action) => tab.key(action, " ", "Space");
const rightArrow = (tab, action) => tab.key(action, "ArrowRight", "ArrowRight");

// The page that she lets go on has no door or button to find, so this remembers where it was.
function pointerOn(selector) {
  let place;
  return async (tab, action) => {
    if (action === "down") place = middleOf(await tab.box(selector));
    await tab.pointer(action, place);
  };
}

async function goToSlot(tab) {
  await tab.open(elsewhere);
  await tab.run(() => sessionStorage.clear());
  await tab.open("/?town=1");
  await tab.press("No. 1");
}

async function letGoOnThePageBefore(tab, hold) {
  await tab.go(-1);
  await hold(tab, "up");
  await tab.go(1);
  assert.equal((await tab.texts(".peeking")).length, tab.cachesPages ? 1 : 0, "only a cached page is still at the door");
  await tab.press("No. 1");
}

async function leaveWhileLeaning(tab, hold, isGrowling) {
  await goToSlot(tab);
  await hold(tab, "down");
  await (isGrowling ? playUntil(tab, "GRRRR") : tab.frames(5));
  await letGoOnThePageBefore(tab, hold);
  await tab.frames(130);
  assert.deepEqual([await tab.texts("#bites"), await isLeaning(tab)], [["0 bites"], false]);
  for (const action of ["down", "up"]) {
    await hold(tab, action);
    assert.equal(await isLeaning(tab), action === "down", "a new press works as usual");
  }
}

async function leaveWhileLookingRight(tab) {
  await goToSlot(tab);
  await rightArrow(tab, "down");
  await tab.frames(5);
  await letGoOnThePageBefore(tab, rightArrow);
  await tab.frames(20);
  assert((await findEye(tab)).x < 0.5, "her eye doesn't go on");
}

for (const cachesPages of [false, true]) {
  await withTab(desktop, async (tab) => {
    await leaveWhileLeaning(tab, space, false);
    await leaveWhileLeaning(tab, space, true);
    await leaveWhileLeaning(tab, pointerOn(".peeking"), false);
    await leaveWhileLookingRight(tab);
  }, { cachesPages });
  await withTab(phone, (tab) => leaveWhileLeaning(tab, pointerOn(".lean"), false), { cachesPages });
}
