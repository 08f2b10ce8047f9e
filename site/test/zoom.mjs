#!/usr/bin/env node
// In any window from 320 by 256 up, each gesture, meaning and button can be scrolled wholly into sight.
import assert from "node:assert/strict";
import { obviousMonday, openPage } from "./chromium.mjs";

// This runs in the page. It names the elements that no scrolling shows whole, with nothing on top.
// With `canScroll` false, they have to be in sight while the first gesture is.
function outOfSight(selector, canScroll) {
  const isInSight = (element) => {
    const { left, right, top, bottom } = element.getBoundingClientRect();
    if (left < 0 || right > document.documentElement.clientWidth) return false;
    if (element.matches(".tile") && element.scrollWidth > element.clientWidth) return false;

    // The corners are round, so this tries the middle of each edge. A panel lies under its button.
    const [x, y] = [(left + right) / 2, (top + bottom) / 2];
    return [[x, top + 1], [x, bottom - 1], [left + 1, y], [right - 1, y]].every((point) =>
      (element.closest(".strip li") ?? element).contains(document.elementFromPoint(...point)));
  };

  const canBeSeen = (element) => ["start", "center", "end"].some((block) => {
    element.scrollIntoView({ block, behavior: "instant" });
    return isInSight(element);
  });

  if (!canScroll) document.querySelector(".tile").scrollIntoView({ block: "center", behavior: "instant" });
  return [...document.querySelectorAll(selector)]
    .filter((element) => !(canScroll ? canBeSeen(element) : isInSight(element)))
    .map((element) => element.textContent.trim());
}

const page = await openPage();
const faults = [];

async function expectInSight(screen, selector, sizes, canScroll = true) {
  await page.waitToSee(selector);
  for (const [width, height] of sizes) {
    await page.resize(width, height);
    const hidden = await page.run(outOfSight, selector, canScroll);
    if (hidden.length > 0) faults.push(`${screen}, at ${width} by ${height}: ${hidden.join(", ")}`);
  }
}

// These are on both sides of each width and height where the layout changes.
const sizes = [320, 390, 640, 641, 896, 1280]
  .flatMap((width) => [256, 320, 383, 384, 900].map((height) => [width, height]));

// A panel of the strip is a button too, but it may be taller than the window.
const controls = ".tile, .meaning, select, summary, button:not(.strip *, dialog *)";
const look = (screen, sign) => expectInSight(screen, `.page:has(${sign}) :is(${controls})`, sizes);

await page.openStory("Off Script");
await look("the choice of errand", ".picker");
await page.say("Point", "that valve (The valve)");
await page.say("Flutter", "dripping (The valve)");
await page.click("Tap wrist");
await look("a new panel", ".meaning");
await page.click("Go back to panel 1");
for (const gesture of ["Tap wrist", "Twist", "Thumbs up"]) {
  await page.click(gesture);
  await look(`a correction to ${gesture}`, `[aria-label="${gesture}"]:checked`);
}

await expectInSight("the bar", ".meaning, .chooser button", [[390, 800], [1280, 800]], false);
await page.clickEach("Leave it", "Go to the hatch");
await look("the hatch", ".guess");
await expectInSight("the hatch", ".strip .picture", [[320, 256]]);
await page.click("We never parted");
await look("the ending", ".ending");

await page.click("Start over");
await expectInSight("the question", "dialog[open] button", sizes);
await page.clickEach("Cancel", "How to play");
await expectInSight("the help", ".help button", sizes);
await page.click("Got it");

await page.openStory("The Drip");
await page.play(obviousMonday);
await look("the last panel", ".all-mimed");
await page.clickEach("Go back to panel 1", "Tap wrist");
await look("a script's correction", ".has-pick");
await expectInSight("a script's bar", ".senses li, .chooser button", [[390, 800], [1280, 800]], false);

await page.kill();
assert.equal(faults.length, 0, faults.join("\n"));
