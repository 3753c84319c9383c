#!/usr/bin/env node
// A dark hallway gives nothing away until she tempts the slot, and then shows every clue without a
// bite, going by the pixels on the screen.
import assert from "node:assert/strict";
import { allFinish, desktop, phone, tablet, withTab } from "./chromium.mjs";
import { brightness, listThings, lookAt, onScreen, recognize, takeHold } from "./looking.mjs";
import { space } from "./playing.mjs";

// Every third pixel of the slot, each way.
async function slotColors(tab) {
  const slot = await tab.box(".peeking .opening");
  const points = [];
  for (let y = slot.top + 4; y < slot.bottom - 4; y += 3) {
    for (let x = slot.left + 4; x < slot.right - 4; x += 3) points.push({ x, y });
  }

  return tab.colorsAt(points);
}

// What shows at No. 1 from all over the door: standing back, during a tap, and at full lean.
async function survey(tab, town) {
  await tab.openStreet("crooked_crescent", town);
  await tab.press("No. 1");
  const picture = await tab.box(".peeking");
  const views = [];
  for (const [across, down] of [[0.5, 0.5], [0.3, 0.25], [0.7, 0.3], [0.3, 0.55], [0.7, 0.55], [0.5, 0.65], [0.25, 0.75]]) {
    await tab.pointer("move", { x: picture.x + picture.width * across, y: picture.y + picture.height * down });
    await tab.frames(12);
    const back = await slotColors(tab);
    await space(tab, "down");
    await tab.frames(1);
    const tap = await slotColors(tab);
    await tab.frames(1);
    views.push({ back, tap, lean: await slotColors(tab) });
    await space(tab, "up");
  }

  return views;
}

// These two towns' hallways have a different thing in every spot, and are otherwise the same.
async function seeNoDifferenceInTheDark(tab) {
  const [views, others] = [await survey(tab, 1), await survey(tab, 27)];
  for (const [i, { back, tap, lean }] of views.entries()) {
    assert(back.join() === others[i].back.join(), `view ${i} is the same standing back`);
    assert(tap.join() === others[i].tap.join(), `view ${i} is the same during a tap`);
    assert(lean.join() !== others[i].lean.join(), `view ${i} differs by the lantern`);
    assert(brightness(back) > 20 && brightness(back) < brightness(lean) / 2, `view ${i} is dim, and not black`);
    assert(lean.filter(([red, , blue]) => red > blue).length / lean.length > 0.6, `view ${i} is warm by the lantern`);
  }
}

// She brings the middle of each spot into the slot, and finds a glint there.
async function seeAGlintAtEverySpot(tab) {
  await tab.openStreet("crooked_crescent", 6);
  await tab.press("No. 1");
  const view = await takeHold(tab);
  const things = await listThings(tab);
  assert.equal(things.length, 13);
  for (const { spot } of things) {
    const middle = { x: 0, y: /peg|stand/.test(spot) ? -72 : -50 };
    await lookAt(tab, view, spot, middle);
    const [color] = await tab.colorsAt(await onScreen(tab, spot, [middle]));
    assert(Math.min(...color) > 215, `there's a glint at ${spot}`);
  }
}

async function seeAWholeHallway(tab) {
  await tab.openStreet("crooked_crescent", 1);
  await tab.press("No. 1");
  await recognize(tab, "by the lantern", await listThings(tab));
  assert.equal(await tab.run(() => document.querySelector("#bites").textContent), "0 bites");
}

await allFinish([
  withTab(desktop, (tab) => seeNoDifferenceInTheDark(tab).then(() => seeAGlintAtEverySpot(tab))),
  ...[desktop, phone, tablet].map((device) => withTab(device, seeAWholeHallway)),
]);
