#!/usr/bin/env node
// A real browser's Back brings up the page just as it was left, which the page tests' browser doesn't.
import assert from "node:assert/strict";
import { withChromium } from "./parts/chromium.mjs";

async function playDarkDay(tab) {
  await tab.hurry();
  await tab.press("1", "x", "p");
  await tab.shows("Where the light went");
}

await withChromium(async openTab => {
  const tab = await openTab("/");
  await tab.read("window.isFirstVisit = true");
  await tab.visit("/?vault=1");
  await playDarkDay(tab);

  await tab.go(-1);
  await tab.until(`location.search === ""`);
  assert(await tab.read("window.isFirstVisit"), "Back loaded the page afresh, so this tests nothing");
  await tab.shows("Tuesday · 0 of 36 this week");
  assert.equal(await tab.text(".hour button"), "Begin");

  await playDarkDay(tab);
  assert.equal(await tab.text(".alert"), undefined);
  assert.equal(await tab.text(".choices button"), "On to Wednesday");
});
