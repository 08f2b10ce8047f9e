#!/usr/bin/env node
// On paper, the two transcripts have to stay level, and nothing may be printed over them.
import assert from "node:assert/strict";
import { obviousMonday, openPage } from "./chromium.mjs";

// Chromium breaks columns as it does sheets of paper, and a column can be measured. This runs in
// the page, and lays the sheets end to end.
function faultsOnSheets(lines, width, height) {
  document.querySelector(".page").style.minHeight = 0;
  document.body.style.cssText = `width: ${width}px; height: ${height}px; min-height: 0;
    column-width: ${width}px; column-gap: 0; column-fill: auto`;

  const measure = (selector) => [...document.querySelectorAll(selector)].map((element) => {
    const pieces = [...element.getClientRects()];
    const above = (piece) => Math.floor((piece.left + piece.width / 2) / width) * height;
    const [first, last] = [pieces[0], pieces.at(-1)];
    return { top: above(first) + first.top, bottom: above(last) + last.bottom, pieces };
  });

  const [yours, hers, notes] = [".yours li", ".hers li", ".note"].map(measure);
  if (yours.length !== lines || hers.length !== lines) return [`a transcript hasn't ${lines} lines`];
  return yours.flatMap((your, i) => {
    const her = hers[i];
    const below = i < lines - 1 ? [yours[i + 1], hers[i + 1]] : notes;
    const bottom = Math.max(your.bottom, her.bottom);
    return [
      Math.abs(your.top - her.top) > 1 && "isn't level",
      your.pieces[0].right > her.pieces[0].left && "isn't side by side",
      your.pieces.length + her.pieces.length > 2 && "is cut in two",
      below.some((next) => next.top < bottom - 1) && "is printed over",
    ].filter(Boolean).map((fault) => `on ${width} by ${height}, line ${i + 1} of ${lines} ${fault}`);
  });
}

const page = await openPage();
const faults = [];

async function printEnding(lines) {
  await page.click("Go to the hatch");
  await page.click("We never parted");
  await page.send("Emulation.setEmulatedMedia", { media: "print" });

  // These cover A5, A4 and US Letter either way up, less their margins, with a break at every line.
  for (const width of [480, 720, 740, 1040]) {
    for (let height = 480; height <= 1100; height += 20) {
      faults.push(...await page.run(faultsOnSheets, lines, width, height));
    }
  }

  await page.send("Emulation.setEmulatedMedia", { media: "screen" });
}

await page.play(obviousMonday);
await printEnding(12);

// Off Script can end early, with shorter transcripts.
await page.openOffScript();
for (let panel = 0; panel < 5; panel++) {
  await page.clickEach("Twist", "turn it shut (The valve)", "Mime it");
}
await printEnding(5);

await page.kill();
assert.equal(faults.length, 0, faults.join("\n"));
