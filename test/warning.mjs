#!/usr/bin/env node
// The growl's warning shows whole, and hides nothing that's in the slot.
import assert from "node:assert/strict";
import { desktop, phone, savePicture, withTab } from "./chromium.mjs";
import { playUntil, space } from "./playing.mjs";

// Runs in the page.
function listFaults() {
  const [warning, opening, picture, directions] = [".caption", ".opening", ".peeking", ".directions"].map((part) => document.querySelector(part));
  const box = warning.getBoundingClientRect();
  const overlaps = (other, margin = 0) => {
    const { left, right, top, bottom } = other.getBoundingClientRect();
    return box.left < right + margin && left - margin < box.right && box.top < bottom + margin && top - margin < box.bottom;
  };

  // The pointer goes through the warning, so this finds the door unless something else is there.
  const isOnTheDoor = (x, y) => picture.firstElementChild.contains(document.elementFromPoint(x, y));
  const shares = Array.from({ length: 21 }, (_, i) => i / 20);
  const rem = parseFloat(getComputedStyle(document.documentElement).fontSize);
  const faults = {
    "is missing": warning.textContent !== "GRRRR! Pull back!",

    // The door rumbles by up to two pixels.
    "is over the slot": overlaps(opening, 2),
    "is covered or off the screen": !shares.every((x) => shares.every((y) => isOnTheDoor(box.x + x * box.width, box.y + y * box.height))),
    "is tangled with the directions": overlaps(directions) && !directions.matches("[class*=faded]"),
    "is too small": parseFloat(getComputedStyle(warning).fontSize) < Math.max(1.1 * rem, 0.034 * picture.clientWidth) - 0.05,
  };
  return Object.keys(faults).filter((fault) => faults[fault]);
}

// Leans until it growls, does some work at full lean, and draws back. Returns the warning's faults.
async function provoke(tab, [width, height], work = () => {}) {
  await tab.send("Emulation.setDeviceMetricsOverride", { ...tab.device, width, height });
  await tab.press("No. 7");
  await space(tab, "down");
  await playUntil(tab, "GRRRR");
  await tab.frames(2);
  await work();
  await space(tab, "up");
  const faults = new Set();
  for (let frame = 0; frame < 6; frame++) {
    for (const fault of await tab.run(listFaults)) faults.add(`at ${width} by ${height}, it ${fault}`);
    await tab.frames(1, 50);
  }

  await tab.press("Street");
  return [...faults];
}

// The hat looks the same with the warning as without it.
async function seeTheHat(tab, size) {
  const [slot, hat] = [await tab.box(".opening"), await tab.box(".reflection [data-clue=antlers]")];
  const points = Array.from({ length: 900 }, (_, i) => ({ x: hat.x + hat.width * (i % 30) / 30, y: hat.y + hat.height * Math.floor(i / 30) / 30 }))
    .filter(({ x, y }) => slot.left < x && x < slot.right && slot.top < y && y < slot.bottom);
  assert(points.length > 450, "the hat is in the slot");

  const showWarning = (visibility) => tab.run((visibility) => void (document.querySelector(".caption").style.visibility = visibility), visibility);
  savePicture(`warning-${size.join("x")}`, await tab.screenshot());
  const colors = await tab.colorsAt(points);
  await showWarning("hidden");
  assert((await tab.colorsAt(points)).join() === colors.join(), `the hat shows at ${size.join(" by ")}`);
  await showWarning("");
}

async function seeTheWarningAndTheHat(tab, sizes) {
  await tab.openStreet("crooked_crescent", 9);
  for (const size of sizes) assert.deepEqual(await provoke(tab, size, () => seeTheHat(tab, size)), []);
}

// These are on each side of where the layout changes.
async function seeTheWarningInAnyWindow(tab) {
  await tab.openStreet("dead_end", 994);
  const faults = [];
  for (const width of [320, 412, 540, 740, 959, 960, 1280, 1920]) {
    for (const height of [256, 320, 420, 575, 600, 800, 1080]) {
      // A wider window crops the picture so far that the slot leaves no room for any warning.
      if (width <= 4 * height) faults.push(...await provoke(tab, [width, height]));
    }
  }

  assert.deepEqual(faults, []);
}

await withTab(phone, (tab) => seeTheWarningAndTheHat(tab, [[390, 664], [360, 640], [320, 568], [800, 380]]));
await withTab(desktop, (tab) => seeTheWarningAndTheHat(tab, [[320, 256], [1280, 800]]));
await withTab(desktop, seeTheWarningInAnyWindow);
