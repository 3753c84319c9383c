#!/usr/bin/env node
// However she wanders through a tab's history, each page shows the latest of her work in its town.
import assert from "node:assert/strict";
import { anotherSite, desktop, elsewhere, withTab } from "./chromium.mjs";
import { deliver, getBitten, picker, pressEach, readStreet } from "./playing.mjs";

const towns = { "/?town=1": 1, "/?town=01": 1, "/?town=2": 2, "/": "none", "/?town=spooky": "none" };

// Chromium's cache has room for six.
const mostPages = 5;

async function readWork(tab) {
  await tab.press("Street");
  const hasKnocked = (await tab.texts(".stamp")).length > 0;
  return { ...await readStreet(tab), hasKnocked, labels: await tab.texts(".hints, .whereabouts") };
}

function isFresh({ time, bites, mailbag, notes, hasKnocked }) {
  return time.startsWith("0:00") && bites === "0 bites" && mailbag === `${notes.length} parcels to leave`
    && notes.every((note) => note === "") && !hasKnocked;
}

async function isOnTheStreet(tab) {
  return (await tab.texts(".street-sign")).length === 1 && (await tab.texts("dialog")).length === 0;
}

// Does some work, and returns what she then has. She may end at a door, or in the Route.
async function work(tab, pick, log) {
  const job = pick(["nothing", "note", "note", "parcel", "parcel", "bite", "knock", "knock", "restart"]);
  const parcels = await tab.texts(".tag h3");
  log.push(job);
  if (job === "restart") await pressEach(tab, "Route", "Start Mildew Mews");
  else if (job !== "nothing" && !(await readWork(tab)).hasKnocked) {
    await tab.press(pick(["No. 1", "No. 3", "No. 5"]));
    if (job === "note") await tab.press(pick(["Horns", "Antlers", "Wings", "One foot"]));
    if (job === "parcel") await tab.press(pick(await tab.run(() => [...document.querySelectorAll(".tag button")].map((button) => button.ariaLabel))));
    if (job === "bite") await getBitten(tab);
    if (job === "knock") await deliver(tab, parcels);
  }

  const done = await readWork(tab);
  await tab.press(pick(["Street", "No. 3", "Route"]));
  return { ...done, time: (await tab.texts("#time"))[0] };
}

async function wander(tab, seed, moves, between) {
  const pick = picker(seed);
  const log = [`seed ${seed}`];
  const pages = [];
  let at = -1;

  // For each town, the page that she had it on last, and her work there.
  const latest = new Map();
  let lastTown;

  for (let move = 0; move < moves; move++) {
    const way = pages.length < mostPages && pick([true, true, false]) || pages.length < 2 ? "open" : pick(["go", "go", "go", "go", "reload"]);
    if (way === "open") {
      // To open the address that she's at would be a reload.
      const address = pick([...Object.keys(towns), between].filter((other) => other !== pages[at]?.address));
      pages.splice(++at, Infinity, { address });
      await tab.open(address);
    } else if (way === "go") {
      const to = pick([...pages.keys()].filter((other) => other !== at));
      await tab.go(to - at);
      at = to;
    } else {
      await tab.reload();
    }

    const page = pages[at];
    const town = towns[page.address];
    log.push(`${way} ${page.address} (page ${at})`);
    if (town === undefined) continue;

    // A page that's loaded anew starts afresh after another town. One from the cache doesn't.
    const isFromCache = way === "go" && tab.cachesPages;
    const last = isFromCache || town === lastTown ? latest.get(town) : undefined;
    const isAsSheLeftIt = isFromCache && last.page === page;
    assert.equal(await isOnTheStreet(tab), isAsSheLeftIt ? last.isOnTheStreet : true, `where she is after ${log.join(", ")}`);
    if ((await tab.texts("dialog")).length > 0) await tab.press("Carry on here");

    const found = await readWork(tab);
    if (isAsSheLeftIt || last?.work.hasKnocked === false) assert.deepEqual(found, last.work, `she has her work after ${log.join(", ")}`);
    else assert(isFresh(found), `she starts afresh after ${log.join(", ")}`);

    latest.set(town, { page, work: await work(tab, pick, log), isOnTheStreet: await isOnTheStreet(tab) });
    lastTown = town;
  }
}

await withTab(desktop, (tab) => wander(tab, 1, 12, elsewhere), { cachesPages: false });
for (const seed of [3, 10]) await withTab(desktop, (tab) => wander(tab, seed, 24, anotherSite));
