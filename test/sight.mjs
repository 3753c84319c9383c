#!/usr/bin/env node
// Every clue can be seen, and none is false, going by the pixels on the screen. As a player would,
// this moves her eye over each thing, pieces together the slices that show through the slot, and
// looks for the result in the notebook.
import assert from "node:assert/strict";
import { desktop, middleOf, phone, withTab } from "./chromium.mjs";
import { listThings, recognize, seeEveryClue } from "./looking.mjs";

async function seeAWholeHallwayAfterABite(tab) {
  await tab.visit("/?town=1");
  await tab.press("No. 1");
  const button = middleOf(await tab.box(".lean"));
  await tab.pointer("down", button);
  await tab.frames(58);
  await tab.pointer("up", button);
  await tab.frames(30);
  assert.equal(await tab.run(() => document.querySelector("#bites").textContent), "1 bite");
  await recognize(tab, "after a bite", await listThings(tab));
}

// Each gets to close its browser, even if another fails.
const outcomes = await Promise.allSettled([
  withTab(desktop, (tab) => seeEveryClue(tab, "mildew_mews", false)),
  withTab(phone, (tab) => seeEveryClue(tab, "mildew_mews", false)),
  withTab(desktop, seeAWholeHallwayAfterABite),
]);
for (const { status, reason } of outcomes) if (status === "rejected") throw reason;
