#!/usr/bin/env node
// What test/sight.mjs hasn't time for: every clue in every place where it can be, over all five
// streets, and then again by the lantern.
import assert from "node:assert/strict";
import { desktop, streets, withTab } from "../test/chromium.mjs";
import { listDoors, listThings, recognize } from "../test/looking.mjs";

// Three coats on three pegs, three kinds of boots on three mats and nine more on seven shelves, each way round.
const pairCount = 2 * (3 * 3 + 3 * 3 + 9 * 7);

async function seeEveryPair(tab, streets, isDark) {
  const pairs = new Set();
  for (let town = 1; pairs.size < pairCount; town++) {
    assert(town <= 150, `150 towns had only ${pairs.size} pairs`);
    const street = streets[town % streets.length];
    await tab.openStreet(street, town);
    for (const door of await listDoors(tab, isDark)) {
      await tab.press(door);
      const fresh = (await listThings(tab)).filter(({ place, clue }) => clue && !pairs.has(place + clue));
      if (fresh.length > 0) await recognize(tab, `town ${town}, ${street}, ${door}`, fresh);
      for (const { place, clue } of fresh) pairs.add(place + clue);
    }
  }
}

await withTab(desktop, (tab) => seeEveryPair(tab, streets, false));
await withTab(desktop, (tab) => seeEveryPair(tab, streets.slice(-2), true));
