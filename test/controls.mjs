#!/usr/bin/env node
// Her eye and her lean follow her hands, with input that a page test can't send.
import assert from "node:assert/strict";
import { middleOf, tablet, withTab } from "./chromium.mjs";

async function goToSlot(tab) {
  await tab.visit("/?town=1");
  await tab.press("No. 1");
}

function isLeaning(tab) {
  return tab.run(() => document.querySelector(".lean").ariaPressed === "true");
}

async function lookAboutWithAPen(tab) {
  await goToSlot(tab);
  const middle = middleOf(await tab.box(".peeking"));
  await tab.pointer("down", middle);
  await tab.pointer("move", { ...middle, x: middle.x + 100 });
  assert(!await isLeaning(tab), "dragging a pen on the door doesn't lean");
  await tab.frames(60);
  assert.equal(await tab.run(() => document.querySelector("#bites").textContent), "0 bites");
}

await withTab(tablet, lookAboutWithAPen);
