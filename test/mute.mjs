#!/usr/bin/env node
// Turning the sound off silences the game at once, going by what comes out of the speakers.
import assert from "node:assert/strict";
import { desktop, withTab } from "./chromium.mjs";
import { loudness, recordSound } from "./listening.mjs";

// Presses a button, which takes 200 ms, and returns when it was pressed.
async function press(tab, label) {
  const time = await tab.run(() => gameMs);
  await tab.press(label);
  return time;
}

async function knock(tab, parcels = ["Wriggling sack", "Staring jar", "Ticking box"]) {
  for (const [door, parcel] of parcels.entries()) {
    await tab.press(`No. ${2 * door + 1}`);
    await tab.press(`Leave here: ${parcel}`);
  }

  return press(tab, "Knock on the doors");
}

async function cutOffTheCreakAndTheTune(tab) {
  await tab.beforeEachPage(recordSound);
  await tab.visit("/?town=1");
  const knocked = await knock(tab);
  await tab.frames(1);
  const muted = await press(tab, "Turn sound off");
  await tab.frames(3);
  await tab.press("Turn sound on");

  const tape = await tab.run(() => playTape());
  assert(loudness(tape, knocked, muted) > 0.02, "she hears the knock");
  assert.equal(loudness(tape, muted + 100, tape.length), 0, "there's no creak and no tune");
}

await withTab(desktop, cutOffTheCreakAndTheTune);
