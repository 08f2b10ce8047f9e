#!/usr/bin/env node
// On paper, the two transcripts have to stay level and with their headings, and nothing may be
// printed over them.
import assert from "node:assert/strict";
import { obviousMonday, openPage } from "./chromium.mjs";

// Chromium breaks columns as it does sheets of paper, and a column can be measured. This runs in
// the page, and lays the sheets end to end.
function faultsOnSheets(lines, width, height) {
  document.querySelector(".page").style.minHeight = 0;
  document.body.style.cssText = `width: ${width}px; height: ${height}px; min-height: 0;
    column-width: ${width}px; column-gap: 0; column-fill: auto`;

  const measure = (selector) => [...document.querySelectorAll(selector)].map((element) => {
    const pieces = [...element.getClientRects()];
    const above = (piece) => Math.floor((piece.left + piece.width / 2) / width) * height;
    const [first, last] = [pieces[0], pieces.at(-1)];
    return { top: above(first) + first.top, bottom: above(last) + last.bottom, pieces };
  });

  const [yours, hers, notes] = [".yours li", ".hers li", ".note"].map(measure);
  if (yours.length !== lines || hers.length !== lines) return [`a transcript hasn't ${lines} lines`];

  // Each heading is whole, and just above the start of what it heads.
  const headed = measure(".printout h3 + :not(ol), .printout h3 + ol > :first-child");
  const stranded = measure(".printout h3").flatMap(({ top, bottom, pieces }, i) => {
    const isKept = pieces.length === 1 && Math.floor(top / height) === Math.floor(headed[i].top / height);
    return isKept && Math.abs(headed[i].top - bottom) < 10 ? [] : `on ${width} by ${height}, heading ${i + 1} is left behind`;
  });

  return stranded.concat(yours.flatMap((your, i) => {
    const her = hers[i];
    const below = i < lines - 1 ? [yours[i + 1], hers[i + 1]] : notes;
    const bottom = Math.max(your.bottom, her.bottom);
    return [
      Math.abs(your.top - her.top) > 1 && "isn't level",
      your.pieces[0].right > her.pieces[0].left && "isn't side by side",
      your.pieces.length + her.pieces.length > 2 && "is cut in two",
      below.some((next) => next.top < bottom - 1) && "is printed over",
    ].filter(Boolean).map((fault) => `on ${width} by ${height}, line ${i + 1} of ${lines} ${fault}`);
  }));
}

const page = await openPage();
const faults = [];

async function printEnding(lines) {
  await page.clickEach("Go to the hatch", "We never parted");
  await page.waitToSee(".transcripts");
  await page.send("Emulation.setEmulatedMedia", { media: "print" });

  // These cover A5, A4 and US Letter either way up, less their margins, with a break at every line.
  for (const width of [480, 720, 740, 1040]) {
    for (let height = 480; height <= 1100; height += 20) {
      faults.push(...await page.run(faultsOnSheets, lines, width, height));
    }
  }

  await page.run(() => document.body.style.cssText = "");
  await page.send("Emulation.setEmulatedMedia", { media: "" });
}

// A PDF's text is hard to read back, but its links aren't. So this makes links of both headings and
// both first lines, and prints one sheet at a time until it finds any.
async function printToPdf() {
  await page.run(() => {
    document.querySelectorAll(".transcripts :is(h3, li:first-child .words)").forEach((part, i) => {
      const link = Object.assign(document.createElement("a"), { href: `/part-${i}` });
      link.append(...part.childNodes);
      part.append(link);
    });
  });

  for (const [paper, paperWidth, paperHeight] of [["US Letter", 8.5, 11], ["A4", 8.27, 11.69]]) {
    for (const landscape of [false, true]) {
      let found = new Set();
      for (let sheet = 1; found.size === 0; sheet++) {
        const options = { paperWidth, paperHeight, landscape, pageRanges: `${sheet}` };
        const { data } = await page.send("Page.printToPDF", options);
        found = new Set(atob(data).match(/\/part-\d/g));
      }

      if (found.size < 4) faults.push(`on ${paper}${landscape ? " on its side" : ""}, a heading is left behind`);
    }
  }
}

await page.play(obviousMonday);
await printEnding(12);

// Off Script can end early, with shorter transcripts.
await page.openStory("Off Script");
for (let panel = 0; panel < 5; panel++) await page.say("Twist", "turn it shut (The valve)");
await printEnding(5);

// A chart of six topics pushes the transcripts down to the foot of a sheet.
await page.startOver();
for (const meaning of [
  "delicious (Supper)", "all fixed (The valve)", "a green thumb (Gerald)", "volume up (The radio)",
  "are we all right? (Going home)", "will I be any good? (A child)",
]) {
  await page.say("Thumbs up", meaning);
}
await printEnding(6);
await printToPdf();

await page.kill();
assert.equal(faults.length, 0, faults.join("\n"));
