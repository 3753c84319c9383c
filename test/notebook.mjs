#!/usr/bin/env node
// Each of the notebook's titles has the right drawing. No program can tell a bat from a spider, so
// this goes by clues.png, which was checked by eye. After redrawing a clue, look at the sheet that
// this saves, and copy it over that one.
import assert from "node:assert/strict";
import { readFileSync } from "node:fs";
import { desktop, savePicture, withTab } from "./chromium.mjs";
import { drawSheet, likeness, readSheet, readTitles } from "./drawings.mjs";
import { goToSlot } from "./playing.mjs";

const titles = [
  "Horns", "Antlers", "Long ears",
  "One eye", "Three eyes", "Eye stalks",
  "Four arms", "Wings", "A tail",
  "One foot", "Webbed feet", "Six legs",
  "A bat", "A spider", "A piranha",
];

await withTab(desktop, async (tab) => {
  await goToSlot(tab);
  assert.deepEqual(await readTitles(tab), titles);

  const sheet = await drawSheet(tab, "mediumseagreen");
  const saved = savePicture("clues", sheet);
  const drawn = await readSheet(tab, sheet, titles.length);
  const approved = await readSheet(tab, readFileSync(new URL("clues.png", import.meta.url), "base64"), titles.length);
  for (const [i, title] of titles.entries()) {
    const alike = titles.filter((_, j) => Math.min(likeness(approved[j], drawn[i]), likeness(drawn[i], approved[j])) > 0.95);
    assert.deepEqual(alike, [title], `"${title}" is drawn like [${alike}] in test/clues.png. See ${saved}.`);
  }
});
