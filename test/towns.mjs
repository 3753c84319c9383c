#!/usr/bin/env node
// Whatever town a link gives, friends who share it get the same neighbors, or are told that they don't.
import assert from "node:assert/strict";
import { desktop, withTab } from "./chromium.mjs";
import { picker } from "./playing.mjs";

const pick = picker(1);
const drawTown = () => pick(["", "", "", "00", "-", "+", " "])
  + pick(["", "0", "7", "2147483648", "4294967295", "4294967296", "9223372036854775808", "٧", "x"])
  + pick(["", "", "", "", "0", ".0", "e1", " "]);

const exists = (town) => /^[+-]?[0-9]+$/.test(town) && 0n <= BigInt(town) && BigInt(town) <= 4294967295n;

await withTab(desktop, async (tab) => {
  for (const town of ["", "-0", "9".repeat(5000), ...Array.from({ length: 30 }, drawTown)]) {
    await tab.openAfresh(`/?town=${encodeURIComponent(town)}`);
    const [sheet] = await tab.texts(".paper");
    assert.equal(sheet.includes("There's no such town"), !exists(town), `whether she's told of "${town}"`);
    if (!exists(town)) continue;

    const labels = await tab.texts(".tag");
    await tab.openAfresh(`/?town=${BigInt(town)}`);
    assert.deepEqual(await tab.texts(".tag"), labels, `"${town}" repeats`);
  }
});
