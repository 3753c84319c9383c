#!/usr/bin/env node
// Her eye and her lean follow her hands, with input that a page test can't send.
import assert from "node:assert/strict";
import { desktop, middleOf, phone, tablet, withTab } from "./chromium.mjs";
import { findEye, goToSlot, isLeaning, leanButton, picker, space } from "./playing.mjs";

const modifier = { Alt: 1, Control: 2, Meta: 4, Shift: 8 };

function placeIn(box, across, down) {
  return { x: box.x + box.width * across, y: box.y + box.height * down };
}

async function lookAboutWithAPen(tab) {
  await goToSlot(tab);
  const middle = middleOf(await tab.box(".peeking"));
  await tab.pointer("down", middle);
  await tab.pointer("move", { ...middle, x: middle.x + 100 });
  assert(!await isLeaning(tab), "dragging a pen on the door doesn't lean");
  await tab.frames(60);
  assert.equal(await tab.run(() => document.querySelector("#bites").textContent), "0 bites");
}

// No. 3 is lit, and No. 1 is dark.
async function keepAPensAimInTheDark(tab) {
  async function expectEye(action, [across, down], eye, why) {
    await tab.pointer(action, placeIn(await tab.box(".peeking"), across, down));
    await tab.frames(12);
    assert.deepEqual([await findEye(tab), await isLeaning(tab)], [eye, false], why);
  }

  const [topLeft, topRight] = [[0.03, 0.02], [0.97, 0.02]];
  await tab.openStreet("crooked_crescent", 1);
  await tab.press("No. 3");
  await expectEye("move", topLeft, { x: -1, y: -1 }, "a hover aims at a lit door");
  await tab.press("No. 1");
  await expectEye("move", topLeft, { x: 0, y: 0 }, "a hover doesn't at a dark one");
  await expectEye("down", topLeft, { x: -1, y: -1 }, "a touch does");
  await expectEye("up", topLeft, { x: -1, y: -1 }, "her aim stays when she lifts the pen");
  await expectEye("move", topRight, { x: -1, y: -1 }, "and when it hovers again");
}

// The proof of visibility counts on her getting her eye anywhere without leaning.
async function reachEveryCornerAndLeanOnlyByChoice(tab) {
  await goToSlot(tab);
  const picture = await tab.box(".peeking");
  await tab.pointer(tab.device.mobile ? "down" : "move", middleOf(picture));
  for (const [x, y] of [[-1, -1], [1, -1], [1, 1], [-1, 1]]) {
    await tab.pointer("move", placeIn(picture, 0.5 + 0.47 * x, 0.5 + 0.48 * y));
    await tab.frames(12);
    assert.deepEqual(await findEye(tab), { x, y }, "her eye gets to the corner");
    assert(!await isLeaning(tab), "she gets there without leaning");
  }

  if (tab.device.mobile) await tab.pointer("up", middleOf(picture));
  for (const action of ["down", "up"]) {
    await leanButton(tab, action);
    assert.equal(await isLeaning(tab), action === "down", "she leans while she holds the button");
  }
}

async function followTheMouseAllOverTheDoor(tab) {
  await goToSlot(tab);
  const picture = await tab.box(".peeking");

  // Her reach ends a little inside the picture. The columns are far apart, so that a stuck eye shows.
  const aim = (share) => Math.max(-1, Math.min(1, (share - 0.5) * 2.2));
  for (let down = 0.04; down < 1; down += 0.046) {
    for (const across of [0.07, 0.5, 0.93, 0.3, 0.8]) {
      await tab.pointer("move", placeIn(picture, across, down));
      await tab.frames(6);
      const { x, y } = await findEye(tab);
      assert(Math.hypot(x - aim(across), y - aim(down)) < 0.06, `her eye follows to ${across}, ${down.toFixed(2)}`);
    }
  }
}

async function letGoInAwkwardWays(tab) {
  const stuck = [];
  await goToSlot(tab);

  // On a Mac, Option changes what a key types.
  await tab.key("down", "a", "KeyA");
  await tab.key("up", "å", "KeyA", modifier.Alt);
  await tab.frames(10);
  if ((await findEye(tab)).x !== 0) stuck.push("A, let go under Option");

  // And a key that's let go under Command is never reported.
  await goToSlot(tab);
  await space(tab, "down");
  await tab.key("down", "Meta", "MetaLeft", modifier.Meta);
  await tab.key("up", "Meta", "MetaLeft");
  if (await isLeaning(tab)) stuck.push("Space, let go under Command");

  // There's no pointerup until the last of a mouse's buttons is up.
  for (const target of [".peeking", ".lean"]) {
    await goToSlot(tab);
    const place = middleOf(await tab.box(target));
    const mouse = (type, button, buttons) => tab.send("Input.dispatchMouseEvent", { type, ...place, button, buttons, clickCount: 1 });
    await mouse("mousePressed", "left", 1);
    await mouse("mousePressed", "right", 3);
    assert(await isLeaning(tab));
    await mouse("mouseReleased", "left", 2);
    if (await isLeaning(tab)) stuck.push(`the left button, let go on ${target} under the right`);
    await mouse("mouseReleased", "right", 0);
  }

  assert.deepEqual(stuck, []);
}

// What each key of a Mac types by itself, with Shift and with Option.
const keyboard = [
  { code: "KeyA", types: ["a", "A", "å"], job: "left" },
  { code: "KeyD", types: ["d", "D", "∂"], job: "right" },
  { code: "KeyW", types: ["w", "W", "∑"], job: "up" },
  { code: "KeyS", types: ["s", "S", "ß"], job: "down" },
  { code: "Space", types: [" ", " ", "\u00a0"], job: "lean" },
  ...["Left", "Right", "Up", "Down"].map((way) => ({ code: `Arrow${way}`, types: [`Arrow${way}`], job: way.toLowerCase() })),
  ...Object.entries(modifier).map(([name, flag]) => ({ code: `${name}Left`, types: [name], flag })),
];

// Presses or lifts each of these keys in turn, and returns the jobs that she's left asking for.
async function fumble(tab, keys) {
  const down = new Set();
  const meant = new Set();
  let flags = 0;
  for (const key of keys) {
    const isPress = !down.delete(key);
    if (isPress) down.add(key);
    flags ^= key.flag ?? 0;

    // A press under Option, Control or Command is a shortcut. Command also hides what's let go, so
    // it has to end everything.
    meant.delete(key);
    if (isPress && (flags & ~modifier.Shift) === 0) meant.add(key);
    if (flags & modifier.Meta) meant.clear();
    if (flags & modifier.Meta && !isPress && !key.flag) continue;

    const typed = key.types[flags & modifier.Alt ? 2 : flags & modifier.Shift ? 1 : 0] ?? key.types[0];
    await tab.key(isPress ? "down" : "up", typed, key.code, flags);
  }

  return new Set([...meant].map((key) => key.job));
}

async function obeyJustTheKeysThatAreDown(tab) {
  const pick = picker(1);
  await goToSlot(tab);
  for (let round = 0; round < 120; round++) {
    await tab.press(round % 2 ? "No. 1" : "No. 3");
    const few = Array.from({ length: 4 }, () => pick(keyboard));
    const keys = Array.from({ length: 7 }, () => pick(few));
    const jobs = await fumble(tab, keys);
    await tab.frames(3);
    const { x, y } = await findEye(tab);
    assert.deepEqual(
      [Math.sign(x), Math.sign(y), await isLeaning(tab)],
      [jobs.has("right") - jobs.has("left"), jobs.has("down") - jobs.has("up"), jobs.has("lean")],
      `she does what's held after ${keys.map((key) => key.code).join(" ")}`,
    );
  }
}

for (const device of [desktop, phone, tablet]) await withTab(device, reachEveryCornerAndLeanOnlyByChoice);
await withTab(tablet, lookAboutWithAPen);
await withTab(tablet, keepAPensAimInTheDark);
await withTab(desktop, followTheMouseAllOverTheDoor);
await withTab(desktop, obeyJustTheKeysThatAreDown);
await withTab(desktop, letGoInAwkwardWays);
