#!/usr/bin/env node
// Every clue can be seen, and none is false, going by the pixels on the screen. As a player would,
// this moves her eye over each thing, pieces together the slices that show through the slot, and
// looks for the result in the notebook.
import assert from "node:assert/strict";
import { desktop, middleOf, phone, withTab } from "./chromium.mjs";
import { listThings, recognize } from "./looking.mjs";

// Thirteen spots, each way round, and fifteen clues.
const placeCount = 26;
const clueCount = 15;

// Goes from town to town until she has made out every clue, and a clue in every place.
async function seeEveryClue(tab) {
  const places = new Set();
  const clues = new Set();
  for (let town = 1; places.size < placeCount || clues.size < clueCount; town++) {
    assert(town <= 20, `twenty towns had only ${clues.size} clues, in ${places.size} places`);
    await tab.visit(`/?town=${town}`);
    for (const door of ["No. 1", "No. 3", "No. 5"]) {
      await tab.press(door);
      const fresh = (await listThings(tab)).filter(({ place, clue }) => clue && !(places.has(place) && clues.has(clue)));
      if (fresh.length > 0) await recognize(tab, `town ${town}, ${door}, ${tab.device.width} pixels wide`, fresh);
      for (const { place, clue } of fresh) {
        places.add(place);
        clues.add(clue);
      }
    }
  }
}

async function seeAWholeHallwayAfterABite(tab) {
  await tab.visit("/?town=1");
  await tab.press("No. 1");
  const button = middleOf(await tab.box(".lean"));
  await tab.pointer("down", button);
  await tab.frames(58);
  await tab.pointer("up", button);
  await tab.frames(30);
  assert.equal(await tab.run(() => document.querySelector("#bites").textContent), "1 bite");
  await recognize(tab, "after a bite", await listThings(tab));
}

// Each gets to close its browser, even if another fails.
const outcomes = await Promise.allSettled([
  withTab(desktop, seeEveryClue),
  withTab(phone, seeEveryClue),
  withTab(desktop, seeAWholeHallwayAfterABite),
]);
for (const { status, reason } of outcomes) if (status === "rejected") throw reason;
