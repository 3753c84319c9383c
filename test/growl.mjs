#!/usr/bin/env node
// The slot always growls before it snaps, going by what comes out of the speakers and the screen.
import assert from "node:assert/strict";
import { desktop, middleOf, phone, withTab } from "./chromium.mjs";
import { loudness, recordSound } from "./listening.mjs";
import { goToSlot, leanButton, playUntil, space } from "./playing.mjs";

// How much of an element's box is of a color that passes `test`, from 0 to 1.
async function share(tab, selector, test) {
  const box = await tab.box(selector);
  const points = Array.from({ length: 2500 }, (_, i) => ({
    x: box.x + box.width * (i % 50 + 0.5) / 50,
    y: box.y + box.height * (Math.floor(i / 50) + 0.5) / 50,
  }));
  return (await tab.colorsAt(points)).filter(test).length / points.length;
}

const isRed = ([red, green, blue]) => red > 1.4 * blue && red > 2 * green;
const isWhite = (color) => Math.min(...color) > 200;

async function hearEachGrowl(tab, street) {
  await tab.beforeEachPage(recordSound);
  await tab.openStreet(street, 1);
  await tab.press("No. 1");

  // She heeds the first growl, and not the second.
  await leanButton(tab, "down");
  const firstGrowl = await playUntil(tab, "GRRRR");
  await leanButton(tab, "up");
  const miss = await playUntil(tab, "SNAP");
  await playUntil(tab, "asleep");
  await leanButton(tab, "down");
  const secondGrowl = await playUntil(tab, "GRRRR");
  const bite = await playUntil(tab, "CHOMP");

  const tape = await tab.run(() => playTape());
  for (const [growl, snap] of [[firstGrowl, miss], [secondGrowl, bite]]) {
    assert.equal(snap - growl, 1000, "the growl lasts a second");
    assert.equal(loudness(tape, growl - 1000, growl), 0, "it's quiet until the growl");
    for (let at = 0; at < 900; at += 100) {
      assert(loudness(tape, growl + at, growl + at + 100) > 0.02, `the growl can be heard ${at} ms in`);
    }

    assert(loudness(tape, snap, snap + 100) > 0.02, "the snap can be heard");
  }
}

// The door jolts when its slot snaps.
function isJolting(tab) {
  return tab.run(() => getComputedStyle(document.querySelector(".peeking > svg")).animationName.includes("jolt"));
}

async function comeAndGoWithNoSnap(tab) {
  await tab.beforeEachPage(recordSound);
  for (const wayOut of ["Street", "No. 3"]) {
    await goToSlot(tab);
    await leanButton(tab, "down");
    const left = await playUntil(tab, "GRRRR");
    await leanButton(tab, "up");
    for (const button of [wayOut, "No. 1"]) await tab.press(button);
    await tab.frames(10);

    await leanButton(tab, "down");
    const growl = await playUntil(tab, "GRRRR");
    const bite = await playUntil(tab, "CHOMP");
    await leanButton(tab, "up");
    assert(await isJolting(tab), "she sees the snap");
    for (const button of [wayOut, "No. 1"]) await tab.press(button);
    assert(!await isJolting(tab), "she sees no second snap");

    const tape = await tab.run(() => playTape());
    assert.equal(loudness(tape, left + 100, growl), 0, "the growl that she left ends, with no snap");
    assert.equal(bite - growl, 1000, "the next growl lasts a second");
    assert(loudness(tape, growl, growl + 900) > 0.02, "she hears the next growl");

    // She's back at 200 ms, as the snap dies away, and the chewing begins at 560.
    assert.equal(loudness(tape, bite + 210, bite + 550), 0, "she hears no second snap");
  }
}

async function hearANewGrowlAfterAnotherTab(tab) {
  await tab.beforeEachPage(recordSound);
  await goToSlot(tab);
  await leanButton(tab, "down");
  const left = await playUntil(tab, "GRRRR") + 300;
  await tab.frames(3);
  await leanButton(tab, "up");
  await tab.hideFor(5000);
  assert.deepEqual(await tab.texts("#bites, .caption, .notebook h2"), ["0 bites", "The slot is stirring…", "Who lives at No. 1?"]);

  await tab.frames(5, 50);
  await leanButton(tab, "down");
  const growl = await playUntil(tab, "GRRRR");
  const bite = await playUntil(tab, "CHOMP");
  const tape = await tab.run(() => playTape());
  assert.equal(loudness(tape, left + 10, growl), 0, "the growl that she left falls silent, with no snap");
  assert.equal(bite - growl, 1000, "the next growl lasts a second");
  for (let at = 0; at < 900; at += 100) {
    assert(loudness(tape, growl + at, growl + at + 100) > 0.02, `the next growl can be heard ${at} ms in`);
  }
}

async function hearTheGrowlHoweverSheComesToIt(tab) {
  const suspend = () => tab.run(() => suspendSound());
  const press = (label) => () => tab.press(label);
  const holdButton = () => leanButton(tab, "down");
  const holdSpace = () => space(tab, "down");
  const touchDoor = async () => {
    for (const action of ["down", "up"]) await tab.pointer(action, middleOf(await tab.box(".peeking")));
  };

  const ways = {
    "at her first door": [press("No. 1"), holdButton],
    "after turning the sound on": [press("Turn sound off"), press("No. 1"), press("Turn sound on"), holdButton],
    "at the next door after a call": [press("No. 1"), suspend, press("No. 3"), holdButton],
    "by the keys after a call": [press("No. 1"), suspend, holdSpace],
    "once she has touched the door after a call": [press("No. 1"), suspend, touchDoor, holdButton],
  };

  await tab.beforeEachPage(recordSound);
  for (const [way, steps] of Object.entries(ways)) {
    await tab.openAfresh("/?town=1");
    for (const step of steps) await step();
    const growl = await playUntil(tab, "GRRRR");
    assert(loudness(await tab.run(() => playTape()), growl, growl + 900) > 0.02, `she hears the growl ${way}`);
    if (steps.includes(holdButton)) await leanButton(tab, "up");
  }
}

async function seeTheGrowlWithNoSoundOrMotion(tab, street) {
  await tab.beforeEachPage(recordSound);
  await tab.send("Emulation.setEmulatedMedia", { features: [{ name: "prefers-reduced-motion", value: "reduce" }] });
  await tab.openStreet(street, 1);
  await tab.press("Turn sound off");
  await tab.press("No. 1");
  await leanButton(tab, "down");
  await playUntil(tab, "stirring");
  const redBefore = await share(tab, ".peeking", isRed);

  await playUntil(tab, "GRRRR");
  assert(await share(tab, ".peeking", isRed) > redBefore + 0.15, "the porch flushes red");
  assert(await share(tab, ".caption", isRed) > 0.3, "the warning is red");
  assert(await share(tab, ".caption", isWhite) > 0.03, "the warning's letters show");

  await playUntil(tab, "CHOMP");
  assert.equal(loudness(await tab.run(() => playTape()), 0, 20_000), 0, "the sound is off");
}

// A browser suspends a page's sound by itself, as when a call comes in.
async function hearAgainAfterAnInterruption(tab) {
  await tab.beforeEachPage(() => {
    window.AudioContext = class extends AudioContext {
      constructor() { window.speaker = super(); }
    };
  });
  await goToSlot(tab);
  await tab.press("Leave here: Ticking box");
  await tab.run(() => speaker.suspend());

  await tab.press("No. 3");
  await leanButton(tab, "down");
  await playUntil(tab, "GRRRR");
  const state = await tab.run(async () => {
    for (let tries = 0; tries < 1000 && speaker.state !== "running"; tries++) await realFrame();
    return speaker.state;
  });
  assert.equal(state, "running", "the sound is back for the growl");
}

await withTab(desktop, hearANewGrowlAfterAnotherTab);
await withTab(desktop, comeAndGoWithNoSnap);
await withTab(desktop, hearTheGrowlHoweverSheComesToIt);
await withTab(phone, hearTheGrowlHoweverSheComesToIt);
await withTab(desktop, hearAgainAfterAnInterruption);

// In town 1, No. 1 Crooked Crescent is dark.
for (const street of ["mildew_mews", "crooked_crescent"]) {
  await withTab(desktop, (tab) => hearEachGrowl(tab, street));
  await withTab(desktop, (tab) => seeTheGrowlWithNoSoundOrMotion(tab, street));
  await withTab(phone, (tab) => seeTheGrowlWithNoSoundOrMotion(tab, street));
}
