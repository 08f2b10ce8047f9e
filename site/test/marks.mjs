#!/usr/bin/env node
// What she has done has to be in sight, and not just in the markup.
import assert from "node:assert/strict";
import { openPage } from "./chromium.mjs";

const deeds = [
  "heated_soup", "loosed_chili", "shut_valve", "pulled_alarm", "fixed_lamp", "picked_tomato",
  "pruned_gerald", "fitted_fuse", "inked_calendar", "blew_up_glove", "made_ring", "drew_heart",
];

// This runs in the page. It lists the deeds whose marks are mostly behind a figure or the hull.
function hiddenIn(picture, deeds) {
  document.querySelector(picture).scrollIntoView({ block: "center", behavior: "instant" });
  return deeds.filter((deed) => {
    const mark = document.querySelector(`${picture} [data-deed=${deed}]`);
    const box = mark.getBoundingClientRect();
    const step = Math.max(1, Math.sqrt(box.width * box.height / 1500));
    let [drawn, inSight] = [0, 0];
    for (let x = box.left; x < box.right; x += step) {
      for (let y = box.top; y < box.bottom; y += step) {
        const layers = document.elementsFromPoint(x, y);
        const depth = layers.findIndex((layer) => mark.contains(layer));
        if (depth < 0) continue;
        drawn += 1;
        const above = layers.slice(0, depth);
        if (!above.some((layer) => layer.closest(".floating, .hull, .frame"))) inSight += 1;
      }
    }

    return inSight <= drawn / 3;
  });
}

const page = await openPage();
await page.resize(1280, 800);
await page.send("Emulation.setEmulatedMedia", {
  features: [{ name: "prefers-reduced-motion", value: "reduce" }],
});

// Opens a spacewalk with these gestures, and with every deed done. It's Monday, unless you give
// your own words.
//
// No game has all twelve deeds in its first panel, so this plants a save. It goes in local storage,
// where earlier versions kept theirs, since that's simple to write. The page reads that one for as
// long as it has no save of its own (saves.stet), so this script mustn't make a move that's saved.
async function openWalk(gestures, place, own_words) {
  const story = own_words ? "off_script" : "drip";
  const done = deeds.map((deed) => ({ deed, panel: 0 }));
  const conversation = { opening: "supper", gestures: gestures.split(" "), done };
  await page.waitToSee("h1");
  await page.run((save, story) => {
    localStorage.setItem("logbook", JSON.stringify(save));
    localStorage.setItem("story", JSON.stringify(story));
  }, { walks: [{ story, conversation, place, own_words }] }, story);
  await page.load();
  await page.waitToSee("[data-deed]");
}

const faults = [];
async function look(name, picture) {
  const hidden = await page.run(hiddenIn, picture, deeds);
  faults.push(...hidden.map((deed) => `${deed} is hidden in ${name}`));
}

// These draw out each of her stances, but for the one in which she waits.
await openWalk("wrist cradle heart palm thumb point flutter soar palm cross pinch twist", "window");
for (let panel = 1; panel <= 12; panel++) {
  await look(`panel ${panel}`, `.strip li:nth-child(${panel}) .picture`);
}

await page.clickEach("Go back to panel 1", "Circle");
await page.waitToSee("#stage [data-gesture=circle]");
await look("a rehearsal", "#stage svg");

// Only Off Script has the last two endings.
const errand = { repair: "valve", matter: "home", opening: "supper" };
for (const [outcome, gestures, ownWords] of [
  ["missed", "point flutter pinch twist thumb soar wrist cross heart cradle palm thumb"],
  ["partly", "point flutter pinch twist thumb circle wrist cross thumb flutter palm thumb"],
  ["wholly", "point flutter pinch twist thumb circle wrist cross heart flutter palm thumb"],
  ["untold", "point", { errand, meant: ["that_valve"] }],
  ["unfinished", "point circle", { errand, meant: ["that_valve", "going_home"] }],
]) {
  await openWalk(gestures, { inside: null }, ownWords);
  await look(`the ending for :${outcome}`, ".ending .picture");
}

await page.kill();
assert.equal(faults.length, 0, faults.join("\n"));
