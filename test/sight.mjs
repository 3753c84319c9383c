#!/usr/bin/env node
// Every clue can be seen, and none is false, going by the pixels on the screen. As a player would,
// this moves her eye over each thing, pieces together the slices that show through the slot, and
// looks for the result in the notebook.
import assert from "node:assert/strict";
import { allFinish, desktop, phone, withTab } from "./chromium.mjs";
import { listThings, recognize, seeEveryClue } from "./looking.mjs";
import { goToSlot, leanButton } from "./playing.mjs";

async function seeAWholeHallwayAfterABite(tab) {
  await goToSlot(tab);
  await leanButton(tab, "down");
  await tab.frames(58);
  await leanButton(tab, "up");
  await tab.frames(30);
  assert.equal(await tab.run(() => document.querySelector("#bites").textContent), "1 bite");
  await recognize(tab, "after a bite", await listThings(tab));
}

await allFinish([
  withTab(desktop, (tab) => seeEveryClue(tab, "mildew_mews", false)),
  withTab(phone, (tab) => seeEveryClue(tab, "mildew_mews", false)),
  withTab(desktop, seeAWholeHallwayAfterABite),
]);
