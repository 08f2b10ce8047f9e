#!/usr/bin/env node
// However small the window, each gesture, meaning and button can be scrolled wholly into sight.
import assert from "node:assert/strict";
import { openPage } from "./chromium.mjs";

// This runs in the page. It names the controls that no scrolling shows whole, with nothing on top.
function outOfSight(selector) {
  const isInSight = (control) => {
    const { left, right, top, bottom } = control.getBoundingClientRect();
    if (left < 0 || right > document.documentElement.clientWidth || top < 0 || bottom > innerHeight) return false;

    // The corners are round, so this tries the middle of each edge.
    const [x, y] = [(left + right) / 2, (top + bottom) / 2];
    return [[x, top + 1], [x, bottom - 1], [left + 1, y], [right - 1, y]]
      .every((point) => control.contains(document.elementFromPoint(...point)));
  };

  const canBeSeen = (control) => ["start", "center", "end"].some((block) => {
    control.scrollIntoView({ block, behavior: "instant" });
    return isInSight(control);
  });

  const controls = [...document.querySelectorAll(selector)];
  return { count: controls.length, hidden: controls.filter((it) => !canBeSeen(it)).map((it) => it.textContent) };
}

const page = await openPage();
await page.resize(320, 256);
await page.openOffScript();
await page.clickEach("Point", "that valve (The valve)", "Mime it", "Flutter", "dripping (The valve)", "Mime it");
await page.clickEach("Go back to panel 1", "Tap wrist");
await page.waitFor("seven meanings", () => document.querySelectorAll(".meaning").length === 7);
const seen = await page.run(outOfSight, ".tile, .meaning, .chooser button");
await page.kill();
assert.deepEqual(seen, { count: 12 + 7 + 3, hidden: [] });
