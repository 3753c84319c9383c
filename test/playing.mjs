// Steps that several scripts share.
import { elsewhere, middleOf } from "./chromium.mjs";

export async function goToSlot(tab) {
  await tab.openAfresh("/?town=1");
  await tab.press("No. 1");
}

// These two press or let go of a way to lean, as `action` is "down" or "up".
export function space(tab, action) {
  return tab.key(action, " ", "Space");
}

export async function leanButton(tab, action) {
  await tab.pointer(action, middleOf(await tab.box(".lean")));
}

// Leans by `hold` while she does some work, and then stands back until the slot has cooled. Unless
// `ms` is shorter, she's right in by the time that the work begins.
export async function whileLeaning(tab, work, { hold = space, ms = 200 } = {}) {
  await hold(tab, "down");
  await tab.frames(2, ms / 2);
  const result = await work();
  await hold(tab, "up");
  await tab.frames(4);
  return result;
}

// Plays until the caption has these words, and returns the time.
export function playUntil(tab, words) {
  return tab.run(async (words) => {
    const frameMs = 8;
    const deadline = gameMs + 5000;
    while (!document.querySelector(".caption").textContent.includes(words)) {
      if (gameMs > deadline) throw new Error(`the caption never said ${words}`);
      await playFrames(1, frameMs);
    }

    return gameMs;
  }, words);
}

// Each leaves the page and comes back. All but the last call `meanwhile` on the other page.
export const waysOut = {
  "Back": (tab, meanwhile) => tab.go(-1).then(meanwhile).then(() => tab.go(1)),
  "another page": (tab, meanwhile) => tab.open(elsewhere).then(meanwhile).then(() => tab.go(-1)),
  "another town": (tab, meanwhile) => tab.open("/?town=2").then(meanwhile).then(() => tab.go(-1)),
  "another tab": (tab) => tab.hideFor(5000),
};

// What shows of her work from the street.
export async function readStreet(tab) {
  const [street] = await tab.texts(".street-sign");
  const [time, bites, mailbag] = await tab.texts("#time, #bites, [aria-label=Mailbag] header p");
  const notes = await tab.run(() => [...document.querySelectorAll(".house")].map((house) => house.querySelector(".noted")?.title ?? ""));
  return { street, time, bites, mailbag, notes };
}

export function isLeaning(tab) {
  return tab.run(() => document.querySelector(".lean").ariaPressed === "true");
}

// Where the gauge shows her eye, from -1 to 1 each way, with y running down.
export async function findEye(tab) {
  const transform = await tab.run(() => document.querySelector(".gauge > g").getAttribute("transform"));
  const [x, y] = transform.match(/-?\d+/g).map(Number);
  return { x: x / 40, y: y / 27 };
}

export async function pressEach(tab, ...labels) {
  for (const label of labels) await tab.press(label);
}

// Leaves each parcel at the next door.
export async function leaveParcels(tab, parcels) {
  for (const [door, parcel] of parcels.entries()) {
    await tab.press(`No. ${2 * door + 1}`);
    const [verb] = await tab.texts(`button[aria-label$=": ${parcel}"]`);
    if (verb !== "Take back") await tab.press(`${verb}: ${parcel}`);
  }
}

export async function deliver(tab, parcels) {
  await leaveParcels(tab, parcels);
  await tab.press("Knock on the doors");
}

export async function getBitten(tab) {
  const [before] = await tab.texts("#bites");
  await leanButton(tab, "down");
  while ((await tab.texts("#bites"))[0] === before) await tab.frames(5);
  await leanButton(tab, "up");
}

// Returns a function that picks from a list, the same way for the same seed.
export function picker(seed) {
  return (choices) => choices[(seed = seed * 48271 % 2147483647) % choices.length];
}
