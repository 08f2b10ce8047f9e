#!/usr/bin/env node
// A browser that's killed mustn't lose your gestures, or undo what she has done.
import { setTimeout as sleep } from "node:timers/promises";
import { obviousMonday, openPage } from "./chromium.mjs";

const before = await openPage();
await before.play(obviousMonday.slice(0, 4));

// Chromium writes a site's first texts to disk after five seconds, and then waits far longer.
await sleep(7000);
await before.play(obviousMonday.slice(4, 9));
await sleep(5000);
await before.kill();

const after = await openPage();
await after.waitFor("all nine panels, and the alarm that she pulled", () =>
  document.querySelectorAll(".strip li").length === 9
    && document.querySelector("#stage [data-deed=pulled_alarm]") !== null);
await after.kill();
