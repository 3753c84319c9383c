#!/usr/bin/env node
// Back and Forward keep her street, with and without the browser's cache of pages, which a page test lacks.
import assert from "node:assert/strict";
import { anotherSite, desktop, elsewhere, withTab } from "./chromium.mjs";
import { deliver, getBitten, pressEach, readStreet } from "./playing.mjs";

async function openTwice(tab, address, between) {
  for (const page of [address, between, address]) await tab.open(page);
}

async function goTwice(tab, way) {
  await tab.go(way);
  await tab.go(way);
}

async function keepHerWork(tab, between) {
  await openTwice(tab, "/?town=1", between);
  await pressEach(tab, "No. 3", "Wings", "Leave here: Ticking box");
  await getBitten(tab);
  await tab.press("Street");
  const { time } = await readStreet(tab);
  assert.notEqual(time, "0:00 / 1:15");

  const work = { street: "Mildew Mews", time, bites: "1 bite", mailbag: "2 parcels to leave", notes: ["", "Wings", ""] };
  await goTwice(tab, -1);
  assert.deepEqual(await readStreet(tab), work, "Back keeps her work");
  await tab.reload();
  assert.deepEqual(await readStreet(tab), work, "so does a reload");
}

async function keepAKnockThatWon(tab, between) {
  await openTwice(tab, "/?town=1", between);
  await deliver(tab, ["Wriggling sack", "Staring jar", "Ticking box"]);
  await goTwice(tab, -1);
  const { street, mailbag } = await readStreet(tab);
  assert.deepEqual([street, mailbag], ["Gristle Lane", "4 parcels to leave"]);
  await tab.press("Route");
  assert.deepEqual(await tab.texts(".street:enabled small"), ["3 of 3 stamps", "0 of 3 stamps"]);
}

// Which clue is at which spot, behind each door.
async function readHallways(tab) {
  const hallways = [];
  for (const door of ["No. 1", "No. 3", "No. 5"]) {
    await tab.press(door);
    hallways.push(await tab.run(() => {
      return [...document.querySelectorAll(".reflection [data-clue]")].map((clue) => [clue.dataset.clue, clue.closest("[data-spot]").dataset.spot]);
    }));
  }

  return hallways;
}

async function keepAKnockThatLost(tab, between) {
  // With no town in the address, this gives the first page town 1's households all the same.
  await tab.open("/?town=1");
  await tab.open(elsewhere);
  await tab.run(() => sessionStorage.setItem("street", JSON.stringify({ ...JSON.parse(sessionStorage.street), town: null })));

  await openTwice(tab, "/", between);
  const answered = await readHallways(tab);
  await deliver(tab, ["Wriggling sack", "Ticking box", "Staring jar"]);
  await goTwice(tab, -1);
  const { street, mailbag } = await readStreet(tab);
  assert.deepEqual([street, mailbag], ["Mildew Mews", "3 parcels to leave"]);
  assert.notDeepEqual(await readHallways(tab), answered, "the households are new");
}

async function keepNotesFromBothPages(tab, between) {
  await openTwice(tab, "/?town=1", between);
  await pressEach(tab, "No. 3", "Wings");
  await goTwice(tab, -1);
  await pressEach(tab, "No. 1", "Horns");
  await goTwice(tab, 1);
  assert.deepEqual((await readStreet(tab)).notes, ["Horns", "Wings", ""]);
}

async function comeBackFromAnotherTown(tab) {
  await tab.open("/?town=1");
  await pressEach(tab, "No. 1", "Leave here: Ticking box");
  await tab.open("/?town=2");
  assert.equal((await readStreet(tab)).mailbag, "3 parcels to leave");
  await tab.go(-1);
  assert.equal((await readStreet(tab)).mailbag, "2 parcels to leave", "the cache has her street");
  await tab.reload();
  assert.equal((await readStreet(tab)).mailbag, "2 parcels to leave", "so has the save");
}

async function goBackThroughAnotherTown(tab) {
  await tab.open("/?town=1");
  await pressEach(tab, "No. 1", "Horns");
  await tab.open("/?town=2");
  await pressEach(tab, "No. 3", "Wings");
  await tab.open("/?town=1");
  assert.deepEqual((await readStreet(tab)).notes, ["", "", ""]);
  await tab.go(-1);
  assert.deepEqual(await tab.texts(".notebook h2, .notebook [aria-pressed=true]"), ["Who lives at No. 3?", "Wings"]);
  await tab.go(-1);
  const { mailbag, notes } = await readStreet(tab);
  assert.deepEqual([mailbag, notes], ["3 parcels to leave", ["", "", ""]], "town 1 has its latest street");
}

// A window that the page opens starts with a copy of the tab's session storage, as a duplicate does.
async function ignoreADuplicateTab(tab) {
  await tab.open("/?town=1");
  await pressEach(tab, "No. 1", "Horns", "Street");
  await tab.send("Runtime.evaluate", { expression: "void (window.twin = open(location.href))", userGesture: true });
  await tab.run(async () => {
    for (const selector of [".house:has(.noted)", ".tag button", ".tag.here"]) {
      while (!twin.document.querySelector(selector)) await new Promise((done) => setTimeout(done, 10));
      twin.document.querySelector(selector).click();
    }

    twin.close();
    while (document.hidden) await new Promise((done) => setTimeout(done, 10));
  });

  await tab.open(anotherSite);
  await tab.go(-1);
  const { mailbag, notes } = await readStreet(tab);
  assert.deepEqual([mailbag, notes], ["3 parcels to leave", ["Horns", "", ""]]);
}

// She can't save on the second page, which mustn't then go back to the first one's street.
async function keepHerWorkWhenStorageFills(tab) {
  for (const page of ["/?town=1", elsewhere]) await tab.open(page);
  await tab.beforeEachPage(() => {
    Storage.prototype.setItem = () => { throw new DOMException("full", "QuotaExceededError"); };
  });
  await tab.open("/?town=1");
  await pressEach(tab, "No. 1", "Horns", "Street");
  await tab.go(-1);
  await tab.go(1);
  assert.deepEqual((await readStreet(tab)).notes, ["Horns", "", ""]);
}

// A cached page is dropped if it gets a message. The page after it stays in the cache, and so keeps
// their process alive, with its old copy of the session storage.
async function comeBackToAPageThatWasDropped(tab) {
  await tab.open("/?town=1");
  await tab.run(() => void (new BroadcastChannel("drop").onmessage = () => {}));
  for (const page of [elsewhere, anotherSite, "/?town=1"]) await tab.open(page);
  await tab.run(() => new BroadcastChannel("drop").postMessage(""));
  await pressEach(tab, "No. 3", "Wings");
  await tab.go(-3, false);
  assert.deepEqual((await readStreet(tab)).notes, ["", "Wings", ""]);
}

for (const play of [comeBackToAPageThatWasDropped, comeBackFromAnotherTown, goBackThroughAnotherTown, ignoreADuplicateTab, keepHerWorkWhenStorageFills]) {
  await withTab(desktop, play);
}

for (const [between, cachesPages] of [[anotherSite, false], [elsewhere, true], [anotherSite, true]]) {
  for (const play of [keepHerWork, keepAKnockThatWon, keepAKnockThatLost, keepNotesFromBothPages]) {
    await withTab(desktop, (tab) => play(tab, between), { cachesPages });
  }
}
