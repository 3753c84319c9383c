#!/usr/bin/env node
// A street that Back brings out of the browser's cache, which a page test lacks, survives a reload.
import assert from "node:assert/strict";
import { setTimeout as sleep } from "node:timers/promises";
import { desktop, withTab } from "./chromium.mjs";

// Runs `leave` in the page, and returns what the mailbag says on the page that takes its place.
async function mailbagAfter(tab, leave) {
  const oldPage = await tab.run(() => performance.timeOrigin);
  await tab.run(`() => void setTimeout(${leave})`);
  for (let tries = 0; tries < 300; tries++) {
    await sleep(100);

    // A call fails if its page goes meanwhile.
    const words = await tab.run((oldPage) => {
      return performance.timeOrigin !== oldPage && document.querySelector("[aria-label=Mailbag] p")?.textContent;
    }, oldPage).catch(() => null);
    if (words) return words;
  }

  assert.fail(`no page came after ${leave}`);
}

await withTab(desktop, async (tab) => {
  await tab.visit("/?town=1");
  await tab.press("No. 1");
  await tab.press("Leave here: Ticking box");
  assert.equal(await mailbagAfter(tab, () => location.assign("/?town=2")), "3 parcels to leave");
  assert.equal(await mailbagAfter(tab, () => history.back()), "2 parcels to leave", "the cache has her street");
  assert.equal(await mailbagAfter(tab, () => location.reload()), "2 parcels to leave", "so has the save");
});
