#!/usr/bin/env node
// At the window, every deed has one calm color, whether or not you asked for it.
import assert from "node:assert/strict";
import { obviousMonday, openPage } from "./chromium.mjs";

const page = await openPage();
await page.play(obviousMonday.slice(0, 9));
await page.correct(6, "Circle");
await page.waitToSee(".rethink .deed");
const colors = await page.run(() =>
  [...document.querySelectorAll(".deed, .still-done")].map((deed) => getComputedStyle(deed).color));
await page.kill();

// The valve, the alarm with its "Still done", and the calendar on the stage and in the strip.
assert.deepEqual(colors, Array(5).fill("rgb(52, 80, 143)"));
