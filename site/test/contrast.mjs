#!/usr/bin/env node
// In a high-contrast theme, whatever is picked has to be plainly marked, and all words readable.
import assert from "node:assert/strict";
import { obviousMonday, openPage } from "./chromium.mjs";
import { contrast, photograph, scale } from "./pixels.mjs";

const page = await openPage();
const faults = new Set();
let theme;

// This runs in the page. It lists the pieces of text that are drawn in these elements.
function wordsIn(selector) {
  return [...document.querySelectorAll(selector)].flatMap((root) => {
    const words = [];
    const walker = document.createTreeWalker(root, NodeFilter.SHOW_TEXT);
    while (walker.nextNode()) {
      const { data: text, parentElement: parent } = walker.currentNode;
      const isDrawn = parent.checkVisibility() && parent.getBoundingClientRect().width > 1;
      if (!isDrawn || !/\w/.test(text)) continue;
      const range = document.createRange();
      range.selectNode(walker.currentNode);
      words.push({ text, box: [...range.getClientRects()].find((box) => box.width > 1).toJSON() });
    }

    return words;
  });
}

// Most of a word's box is its background, and its ink is what differs most from that.
async function expectReadable(selector) {
  await page.waitToSee(selector);
  const words = await page.run(wordsIn, selector);
  assert.notEqual(words.length, 0, `there are no words in ${selector}`);
  const pictures = await photograph(page, words.map((word) => word.box));
  for (const [i, { text }] of words.entries()) {
    const levels = Float64Array.from(pictures[i]).sort();
    const at = (share) => levels[Math.floor(levels.length * share)];
    const ratio = Math.max(contrast(at(0.5), at(0.01)), contrast(at(0.5), at(0.99)));
    if (ratio < 4.5) faults.add(`${theme}: "${text}" has a contrast of ${ratio.toFixed(1)}`);
  }
}

// How much of an element, and of a margin round it, stands out from the page. It's given as the
// thickness of a frame with that area. The focus is put out of the way, since it has its own mark.
async function inkOf(selector) {
  await page.waitToSee(selector);
  const box = await page.run((selector) => {
    document.activeElement.blur();
    const { left, right, top, bottom } = document.querySelector(selector).getBoundingClientRect();
    return { left: left - 4, right: right + 4, top: top - 4, bottom: bottom + 4 };
  }, selector);
  const [levels] = await photograph(page, [box]);
  const ink = levels.filter((level) => contrast(level, theme === "dark" ? 0 : 1) >= 3);
  return ink.length / scale ** 2 / (2 * (box.right - box.left + box.bottom - box.top));
}

async function expectMarked(selector, label, pick = page.click) {
  const before = await inkOf(selector);
  await pick(label);
  if (await inkOf(selector) < before + 2) faults.add(`${theme}: "${label}" doesn't mark ${selector}`);
}

const radio = (label) => `label:has([aria-label="${label}"])`;

const forceColors = (value) => page.send("Emulation.setEmulatedMedia", {
  features: [
    { name: "forced-colors", value },
    { name: "prefers-color-scheme", value: theme },
    { name: "prefers-reduced-motion", value: "reduce" },
  ],
});

// Paper is white in any theme, so the theme mustn't change what's drawn on it.
async function expectOrdinaryPrintout() {
  const drawings = [];
  for (const value of ["none", "active"]) {
    await forceColors(value);
    const pdf = Buffer.from((await page.send("Page.printToPDF")).data, "base64").toString("latin1");
    drawings.push(pdf.match(/\bstream\n.*?\nendstream/gs).join());
  }

  if (drawings[0] !== drawings[1]) faults.add(`${theme}: the theme changes the printout`);
}

const expectReadableDialog = () => expectReadable("dialog[open]");

// Between them, these two visit every screen, and make every kind of pick.
async function playOffScript() {
  await expectMarked("[role=tab]:last-of-type", "Off Script", page.openStory);
  await expectReadable(".page");
  await expectMarked(radio("Twist"), "Twist");
  await expectMarked(radio("soup (Supper)"), "soup (Supper)");
  await expectReadable(".page");
  await page.click("Mime it");
  await expectMarked(".strip li", "Go back to panel 1");
  await expectReadable(".page");
  await page.click("Leave it");
  await expectMarked(".pip", "Panel 1: Twist");
  await page.clickEach("Leave it", "Go to the hatch");
  await expectMarked(".strip li", "Suspect panel 1");
  await expectReadable(".page");
  await page.click("It was panel 1");
  await expectReadable(".page:has(.chart)");
  await page.startOver(expectReadableDialog);
}

async function playMonday() {
  await expectMarked("[role=tab]", "The Drip", page.openStory);
  await page.click("How to play");
  await expectReadableDialog();
  await page.click("Got it");
  await page.play(obviousMonday.slice(0, 9));
  await page.correct(6, "Circle");
  await page.click("Which could mean this?");
  await expectReadable(".page:has(.hinted):has(.stamp):has(.still-done)");
  await expectMarked(radio("Cradle"), "Cradle");
  await expectReadable(".page:has(.intended)");
  await page.play(obviousMonday.slice(9));
  await expectReadable(".page:has(.all-mimed)");
  await page.click("Go to the hatch");
  await expectReadable(".page:has(.guess)");
  await page.click("We never parted");
  await expectReadable(".page:has(.chart .apart)");
  await expectOrdinaryPrintout();
  await page.startOver(expectReadableDialog);
}

for (theme of ["dark", "light"]) {
  await forceColors("active");

  // Each window is tall enough that nothing needs scrolling. A phone has a chart of its own.
  await page.resize(1280, 2200, scale);
  await playOffScript();
  await playMonday();
  await page.resize(390, 2200, scale);
  await playOffScript();
  await page.openStory("The Drip");
}

await page.kill();
assert.equal(faults.size, 0, [...faults].join("\n"));
