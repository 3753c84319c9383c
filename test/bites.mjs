#!/usr/bin/env node
// However she leans, lets go, leaves and comes back, each bite is fair.
import assert from "node:assert/strict";
import { desktop, withTab } from "./chromium.mjs";
import { picker, space, waysOut } from "./playing.mjs";

// Runs in the page, and returns how long the warning had been showing at each bite. It stops early if
// a growl begins, so that her next moves can be timed from there.
async function watch(ms, frameMs) {
  const bites = [];
  const read = (selector) => document.querySelector(selector).textContent;
  for (let played = 0; played < ms; played += frameMs) {
    const before = read("#bites");
    window.seenMs = read(".caption").includes("GRRRR") ? (window.seenMs ?? 0) + frameMs : 0;
    await playFrames(1, frameMs);
    if (read("#bites") !== before) bites.push(seenMs);
    if (seenMs === 0 && read(".caption").includes("GRRRR")) break;
  }

  return bites;
}

async function tempt(tab, seed) {
  const pick = picker(seed);
  const log = [];
  let biteCount = 0;
  await tab.open("/?town=1");
  await tab.press("No. 1");
  for (let move = 0; move < 150; move++) {
    const isGrowling = (await tab.texts(".mood-growling")).length > 0;
    const step = isGrowling ? pick(["lean", "lean", "let go", "leave"]) : "lean";
    if (step === "leave") {
      const way = pick(["another tab", "another page", "another town"]);
      log.push(way);
      await waysOut[way](tab);
      await tab.run(() => (window.seenMs = 0));
      continue;
    }

    const [ms, frameMs] = isGrowling ? [pick([60, 460, 960]), 20] : [9000, 100];
    log.push(`${step} ${ms}`);
    await space(tab, step === "lean" ? "down" : "up");
    for (const seenMs of await tab.run(watch, ms, frameMs)) {
      assert(seenMs >= 1000, `she saw ${seenMs} ms of growling, after ${log.slice(-6).join(", ")}`);
      assert.equal(step, "lean", `she was bitten after ${log.slice(-6).join(", ")}`);
      biteCount++;
    }
  }

  assert(biteCount >= 3, "the slot does bite");
}

await withTab(desktop, (tab) => tempt(tab, 1));
