#!/usr/bin/env node
// Turning the sound off silences the game at once, going by what comes out of the speakers.
import assert from "node:assert/strict";
import { desktop, withTab } from "./chromium.mjs";
import { loudness, recordSound } from "./listening.mjs";
import { goToSlot, leanButton, leaveParcels, playUntil } from "./playing.mjs";

// Presses a button, which takes 200 ms, and returns when it was pressed.
async function press(tab, label) {
  const time = await tab.run(() => gameMs);
  await tab.press(label);
  return time;
}

async function knock(tab, parcels = ["Wriggling sack", "Staring jar", "Ticking box"]) {
  await leaveParcels(tab, parcels);
  return press(tab, "Knock on the doors");
}

async function cutOffTheCreakAndTheTune(tab) {
  await tab.beforeEachPage(recordSound);
  await tab.openAfresh("/?town=1");
  const knocked = await knock(tab);
  await tab.frames(1);
  const muted = await press(tab, "Turn sound off");
  await tab.frames(3);
  await tab.press("Turn sound on");

  const tape = await tab.run(() => playTape());
  assert(loudness(tape, knocked, muted) > 0.02, "she hears the knock");
  assert.equal(loudness(tape, muted + 100, tape.length), 0, "there's no creak and no tune");
}

// Leans until the caption has these words, and returns the time.
async function leanUntil(tab, words) {
  await leanButton(tab, "down");
  const time = await playUntil(tab, words);
  await leanButton(tab, "up");
  return time;
}

// Each makes its sound, starting at No. 1, and returns when it began.
const sounds = {
  thud: (tab) => tab.run(() => (document.querySelector(".tag button").click(), gameMs)),
  growl: (tab) => leanUntil(tab, "GRRRR"),
  snap: (tab) => leanUntil(tab, "GRRRR").then(() => playUntil(tab, "SNAP")),
  bite: (tab) => leanUntil(tab, "CHOMP"),
  cheer: (tab) => knock(tab),
  groan: (tab) => knock(tab, ["Ticking box", "Staring jar", "Wriggling sack"]),
};

// A frame's write to the storage reaches the page just as another tab's does.
const switches = {
  "in this tab": (tab, isMuted) => tab.press(isMuted ? "Turn sound off" : "Turn sound on"),
  "in another tab": (tab, isMuted) => tab.run((isMuted) => new Promise((done) => {
    addEventListener("storage", () => setTimeout(done), { once: true });
    document.head.appendChild(document.createElement("iframe")).contentWindow.localStorage.setItem("muted", isMuted);
  }), isMuted),
};

async function cutOffEverySoundForGood(tab) {
  const stillHeard = [];
  await tab.beforeEachPage(recordSound);
  for (const [name, makeSound] of Object.entries(sounds)) {
    for (const [where, setMuted] of Object.entries(switches)) {
      for (const delay of [30, 700]) {
        await goToSlot(tab);
        const began = await makeSound(tab);
        await tab.frames(1, delay);
        const muted = await tab.run(() => gameMs);
        await setMuted(tab, true);
        await setMuted(tab, false);

        // The street is quiet, and nothing lasts three seconds.
        for (const button of ["Route", "Start Mildew Mews"]) await tab.press(button);
        await tab.frames(30);
        await tab.press("No. 1");
        const again = await sounds.thud(tab);

        const tape = await tab.run(() => (localStorage.clear(), playTape()));
        assert(loudness(tape, began, began + 30) > 0.02, `she hears the ${name} begin`);
        assert(loudness(tape, again, again + 30) > 0.02, "she hears a new sound once it's on again");
        if (loudness(tape, muted + 100, again) > 0) stillHeard.push(`${name}, turned off ${where} at ${muted - began} ms`);
      }
    }
  }

  assert.deepEqual(stillHeard, []);
}

await withTab(desktop, cutOffTheCreakAndTheTune);
await withTab(desktop, cutOffEverySoundForGood);
