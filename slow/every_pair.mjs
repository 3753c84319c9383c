#!/usr/bin/env node
// What test/sight.mjs hasn't time for: every clue in every place where it can be, over all five streets.
import assert from "node:assert/strict";
import { desktop, withTab } from "../test/chromium.mjs";
import { listThings, recognize } from "../test/looking.mjs";

// Three coats on three pegs, three kinds of boots on three mats and nine more on seven shelves, each way round.
const pairCount = 2 * (3 * 3 + 3 * 3 + 9 * 7);
const streets = ["mildew_mews", "gristle_lane", "howling_row", "crooked_crescent", "dead_end"];

// Returns the labels of its doors. The page opens on the first street that has no stamp.
async function openStreet(tab, street, town) {
  const best = Object.fromEntries(streets.slice(0, streets.indexOf(street)).map((earlier) => [earlier, 1]));
  await tab.run((best) => localStorage.setItem("progress", JSON.stringify({ best })), best);
  await tab.visit(`/?town=${town}`);
  return tab.run(() => [...document.querySelectorAll("nav button[aria-label]")].map((door) => door.ariaLabel));
}

await withTab(desktop, async (tab) => {
  const pairs = new Set();
  await tab.visit("/");
  for (let town = 1; pairs.size < pairCount; town++) {
    assert(town <= 150, `150 towns had only ${pairs.size} pairs`);
    const street = streets[town % streets.length];
    for (const door of await openStreet(tab, street, town)) {
      await tab.press(door);
      const fresh = (await listThings(tab)).filter(({ place, clue }) => clue && !pairs.has(place + clue));
      if (fresh.length > 0) await recognize(tab, `town ${town}, ${street}, ${door}`, fresh);
      for (const { place, clue } of fresh) pairs.add(place + clue);
    }
  }
});
