#!/usr/bin/env node
// No. 7's mirror reflects nothing on the left and as usual on the right, and every clue can still be
// made out, going by the pixels on the screen.
import assert from "node:assert/strict";
import { allFinish, desktop, middleOf, withTab } from "./chromium.mjs";
import { brightness, listThings, lookAt, onScreen, recognize, takeHold } from "./looking.mjs";
import { deliver, pressEach, whileLeaning } from "./playing.mjs";

// Points of the far wall, in centimeters. The glass was from -92 to 92 across, and -78 to 22 down.
function patch(left, right, top = -76, bottom = 21) {
  const points = [];
  for (let y = top; y < bottom; y += 3) {
    for (let x = left; x <= right; x += 3) points.push({ x, y });
  }

  return points;
}

const boards = patch(-91, -10);
const glass = patch(10, 91);
const wallpaper = patch(-112, -104);

// The colors of those points that show through the slot or the open door.
async function colorsOf(tab, points) {
  const showing = await tab.run((points) => {
    const { a, d, e, f } = document.querySelector(".mirror-frame").getScreenCTM();
    const hole = (document.querySelector(".peeking .opening") ?? document.querySelector("#picture")).getBoundingClientRect();
    return points.map(({ x, y }) => ({ x: a * x + e, y: d * y + f }))
      .filter(({ x, y }) => hole.left + 4 < x && x < hole.right - 4 && hole.top + 4 < y && y < hole.bottom - 4);
  }, points);
  return showing.length > 0 ? tab.colorsAt(showing) : [];
}

// How many of these points change color when the page is given this style.
async function countChanges(tab, points, style) {
  const before = await colorsOf(tab, points);
  await tab.run((style) => {
    document.adoptedStyleSheets.push(new CSSStyleSheet());
    document.adoptedStyleSheets.at(-1).replaceSync(style);
  }, style);
  const after = await colorsOf(tab, points);
  await tab.run(() => void document.adoptedStyleSheets.pop());
  return before.filter((color, i) => color.some((channel, j) => Math.abs(channel - after[i][j]) > 8)).length;
}

const noReflection = ".reflection, .glint { visibility: hidden }";
const noBoards = ".boards { visibility: hidden }";
const paintedBack = ".mirror-frame *, .boards * { fill: magenta }";

// Returns how many points of the boards were in view.
async function checkMirror(tab, where) {
  assert.equal(await countChanges(tab, boards, noReflection), 0, `${where}: nothing shows on the boards`);
  assert.equal(await countChanges(tab, glass, paintedBack), 0, `${where}: the reflection fills the right`);
  const inView = (await colorsOf(tab, boards)).length;
  assert.equal(await countChanges(tab, boards, noBoards), inView, `${where}: there are boards all over the left`);

  const edge = await tab.run(() => {
    const toWall = document.querySelector(".mirror-frame").getScreenCTM().inverse();
    const { left, top, right, bottom } = document.querySelector(".jagged-edge").getBoundingClientRect();
    return [[left, top], [right, bottom]].map(([x, y]) => new DOMPoint(x, y).matrixTransform(toWall))
      .flatMap(({ x, y }) => [Math.round(x), Math.round(y)]);
  });
  assert.deepEqual(edge, [-7, -78, 6, 22], `${where}: the edge keeps its place in the frame`);
  return inView;
}

// She goes to each corner of her reach, and stops on the way back while the mirror is half in view.
async function lookFromAllOver(tab, street, town) {
  await tab.openStreet(street, town);
  await tab.press("No. 7");
  const picture = await tab.box(".peeking");
  const middle = middleOf(picture);
  const corners = [[-1, -1], [1, -1], [1, 1], [-1, 1]];
  for (const [share, [across, down]] of [[0, [0, 0]], ...corners.flatMap((corner) => [[0.48, corner], [0.07, corner]])]) {
    const where = `${street}, with her eye at ${across * share}, ${down * share}`;
    await tab.pointer("move", { x: middle.x + across * share * picture.width, y: middle.y + down * share * picture.height });
    await tab.frames(12);
    const inView = [await checkMirror(tab, where), await whileLeaning(tab, () => checkMirror(tab, `${where}, leaning`))];
    assert(share > 0.1 || Math.min(...inView) > 20, `${where}: the boards are in view`);
  }
}

async function seeClues(tab, spots) {
  const things = (await listThings(tab)).filter(({ spot }) => spot in spots);
  assert.deepEqual(Object.fromEntries(things.map(({ spot, clue }) => [spot, clue])), spots);
  await recognize(tab, "in the broken mirror", things);
}

async function seeALitMirror(tab) {
  await lookFromAllOver(tab, "gristle_lane", 3);
  await seeClues(tab, { low_door_shelf: "three_eyes", high_door_shelf: "spider" });
  await deliver(tab, ["Humming tube", "Ticking box", "Tiny coffin", "Staring jar"]);
  await pressEach(tab, "No. 7", "Step aside");
  assert.equal(await tab.run(() => document.querySelector(".postmark").textContent), "Delivered");
  assert(await countChanges(tab, glass, noReflection) > glass.length / 2, "the reflection shows on the right");
  for (const clue of ["spider", "three_eyes"]) {
    assert(await countChanges(tab, glass, `[data-clue=${clue}] { visibility: hidden }`) > 20, `the ${clue} shows on the right`);
  }

  assert((await tab.box("[data-clue=spider]")).bottom < (await tab.box("[data-clue=three_eyes]")).top);
  const picture = await tab.box("#picture");
  for (const x of [picture.left + 2, middleOf(picture).x, picture.right - 2]) {
    await tab.pointer("move", { ...middleOf(picture), x });
    await tab.frames(2);
    assert.equal(await checkMirror(tab, `at the open door, swaying to ${x}`), boards.length);
  }
}

async function checkBoardsAreLitLikeWalls(tab, when) {
  const [wood, wall] = [brightness(await colorsOf(tab, boards)), brightness(await colorsOf(tab, wallpaper))];
  assert(Math.abs(wood - wall) < wall / 5, `${when}, the boards' brightness is ${wood} and the wall's is ${wall}`);
}

// This hallway is the other way round.
async function seeADarkMirror(tab) {
  await lookFromAllOver(tab, "dead_end", 7);
  await tab.press("Street");
  await tab.press("No. 7");
  await checkBoardsAreLitLikeWalls(tab, "standing back");
  await whileLeaning(tab, () => checkBoardsAreLitLikeWalls(tab, "by the lantern"));
  await whileLeaning(tab, () => checkMirror(tab, "with the lantern half raised"), { ms: 150 });

  await seeClues(tab, { door_peg: "four_arms" });
  const middleOfCoat = { x: 0, y: -72 };
  await lookAt(tab, await takeHold(tab), "door_peg", middleOfCoat);
  const [color] = await tab.colorsAt(await onScreen(tab, "door_peg", [middleOfCoat]));
  assert(Math.min(...color) > 215, "the glass on the right has a glint");

  await tab.openStreet("crooked_crescent", 9);
  await tab.press("No. 7");
  await seeClues(tab, { low_door_shelf: "antlers" });
}

// Each of these was dealt a clue to the left of the door: a coat, both shelves, and then in the dark
// a coat and one shelf.
async function seeTheCluesThatMoved(tab) {
  for (const [street, town] of [["gristle_lane", 1], ["gristle_lane", 15], ["dead_end", 6], ["dead_end", 1]]) {
    await tab.openStreet(street, town);
    await tab.press("No. 7");
    const clues = (await listThings(tab)).filter(({ clue }) => clue);
    assert.equal(clues.length, 5);
    await recognize(tab, `town ${town}, ${street}`, clues);
  }
}

await allFinish([seeALitMirror, seeADarkMirror, seeTheCluesThatMoved].map((play) => withTab(desktop, play)));
