// Steps that several scripts share.
import { lean } from "./listening.mjs";

// What shows of her work from the street.
export async function readStreet(tab) {
  const [street] = await tab.texts(".street-sign");
  const [time, bites, mailbag] = await tab.texts("#time, #bites, [aria-label=Mailbag] header p");
  const notes = await tab.run(() => [...document.querySelectorAll(".house")].map((house) => house.querySelector(".noted")?.title ?? ""));
  return { street, time, bites, mailbag, notes };
}

export function isLeaning(tab) {
  return tab.run(() => document.querySelector(".lean").ariaPressed === "true");
}

// Where the gauge shows her eye, from -1 to 1 each way, with y running down.
export async function findEye(tab) {
  const transform = await tab.run(() => document.querySelector(".gauge > g").getAttribute("transform"));
  const [x, y] = transform.match(/-?\d+/g).map(Number);
  return { x: x / 40, y: y / 27 };
}

export async function pressEach(tab, ...labels) {
  for (const label of labels) await tab.press(label);
}

// Leaves each parcel at the next door, and knocks.
export async function deliver(tab, parcels) {
  for (const [door, parcel] of parcels.entries()) {
    await tab.press(`No. ${2 * door + 1}`);
    const [verb] = await tab.texts(`button[aria-label$=": ${parcel}"]`);
    if (verb !== "Take back") await tab.press(`${verb}: ${parcel}`);
  }

  await tab.press("Knock on the doors");
}

export async function getBitten(tab) {
  const [before] = await tab.texts("#bites");
  await lean(tab, "down");
  while ((await tab.texts("#bites"))[0] === before) await tab.frames(5);
  await lean(tab, "up");
}

// Returns a function that picks from a list, the same way for the same seed.
export function picker(seed) {
  return (choices) => choices[(seed = seed * 48271 % 2147483647) % choices.length];
}
