// The notebook's drawings of the clues, which are what a player compares the hallway with.

// A drawing's units are centered on the middle of its foot. Each has a cell on a sheet.
export const cell = { left: -60, top: -144, width: 120, height: 144 };
const columns = 6;
const titleHeight = 24;

// Draws the notebook's clues on a clear sheet, with their titles. Returns it as a PNG in base64.
export function drawSheet(tab, clothesColor) {
  return tab.run(async (clothesColor, { width, height }, columns, titleHeight) => {
    const buttons = [...document.querySelectorAll(".notebook button")];
    const sheet = document.createElement("canvas");
    sheet.width = columns * width;
    sheet.height = Math.ceil(buttons.length / columns) * (height + titleHeight);
    const pen = Object.assign(sheet.getContext("2d"), { font: "14px sans-serif", textAlign: "center", fillStyle: "gray" });
    for (const [i, button] of buttons.entries()) {
      const icon = button.querySelector("svg");
      const copy = icon.cloneNode(true);
      const { stroke, strokeWidth, strokeLinecap, strokeLinejoin } = getComputedStyle(icon);
      Object.assign(copy.style, { stroke, strokeWidth, strokeLinecap, strokeLinejoin, color: clothesColor });
      for (const entry of Object.entries({ width, height, preserveAspectRatio: "xMidYMax" })) copy.setAttribute(...entry);

      const picture = new Image();
      picture.src = `data:image/svg+xml,${encodeURIComponent(new XMLSerializer().serializeToString(copy))}`;
      await picture.decode();
      const [x, y] = [i % columns * width, Math.floor(i / columns) * (height + titleHeight)];
      pen.drawImage(picture, x, y);
      pen.fillText(button.textContent, x + width / 2, y + height + 16);
    }

    return sheet.toDataURL().split(",")[1];
  }, clothesColor, cell, columns, titleHeight);
}

// The notebook's titles, in the sheet's order.
export function readTitles(tab) {
  return tab.run(() => [...document.querySelectorAll(".notebook button")].map((button) => button.textContent));
}

// The points at which drawings are compared. A sketch is a list with a color for each, or with
// null where it has none.
export const grid = [];
for (let y = cell.top + 1; y < -1; y += 3) {
  for (let x = cell.left + 1; x < -cell.left - 1; x += 3) grid.push({ x: x + 0.5, y: y + 0.5 });
}

// A sketch of each drawing on a sheet. It leaves out edges, whose colors depend on the scale.
export async function readSheet(tab, sheet, count) {
  const around = [[0, 0], [-1, -1], [1, -1], [-1, 1], [1, 1]];
  const pixels = Array.from({ length: count }, (_, i) => grid.flatMap(({ x, y }) => around.map(([dx, dy]) => [
    i % columns * cell.width + Math.floor(x) - cell.left + dx,
    Math.floor(i / columns) * (cell.height + titleHeight) + Math.floor(y) - cell.top + dy,
  ])));

  const colors = await tab.readPng(sheet, pixels.flat());
  return pixels.map((_, i) => grid.map((_, point) => {
    const at = (i * grid.length + point) * around.length;
    const patch = colors.slice(at, at + around.length);
    const isFlat = patch.every((color) => color[3] === 255 && difference(color, patch[0]) <= 8);
    return isFlat ? patch[0] : null;
  }));
}

function difference(color, other) {
  return Math.max(...[0, 1, 2].map((channel) => Math.abs(color[channel] - other[channel])));
}

// A color may be off by a quarter of its range, which leaves room for the shine on the mirror.
const haze = 64;

// How much of a drawing shows in a sketch, from 0 to 1.
export function likeness(drawing, sketch) {
  const shown = drawing.filter((color, i) => color && sketch[i] && difference(color, sketch[i]) <= haze);
  return shown.length / drawing.filter(Boolean).length;
}
