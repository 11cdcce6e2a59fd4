#!/usr/bin/env node
// However the keeper starts to leave in the middle of a day, staying leaves it paused as it was.
// The page tests' browser always agrees to leave the site, so this needs a real one.
import assert from "node:assert/strict";
import { setTimeout as sleep } from "node:timers/promises";
import { withChromium } from "./parts/chromium.mjs";

const waysToLeave = {
  "Back": tab => tab.go(-1),
  "Forward": tab => tab.go(1),
  "Back to an earlier visit": tab => tab.go(-3),
  "a reload": tab => tab.call("Page.reload"),
  "the address bar": tab => tab.call("Page.navigate", { url: `${tab.origin}/?vault=9` }),
  "closing the tab": tab => tab.call("Page.close"),
};

await withChromium(async openTab => {
  const tab = await openTab("/?vault=7");
  await tab.visit("/");
  for (const [label, vault] of [["Next vault", 2], ["Previous vault", 1], ["Next vault", 2]]) {
    await tab.click(label);
    await tab.shows(`Vault ${vault}`);
  }

  await tab.go(-1);
  await tab.shows("Vault 1");

  const ranOn = [];
  for (const [way, leave] of Object.entries(waysToLeave)) {
    if (await tab.text(".hour button") !== "Pause") await tab.press("p");
    await tab.shows("Pause");
    const answered = tab.answerNextQuestion(false);
    await leave(tab);
    await answered;
    await sleep(500);

    const day = () => tab.read(`document.querySelector("main").innerHTML`);
    const before = await day();
    await sleep(1000);
    if (await tab.text(".hour button") !== "Resume" || await day() !== before) ranOn.push(way);
    assert.equal(await tab.read("location.search"), "?vault=1");
  }

  assert.deepEqual(ranOn, []);

  // A yes still leaves, and the history is as it was.
  await Promise.all([tab.answerNextQuestion(true), tab.go(-1)]);
  await tab.shows("Vault 2");
  assert.equal(await tab.text(".hour button"), "Begin");
  await tab.go(1);
  await tab.shows("Vault 1");
});
