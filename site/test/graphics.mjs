#!/usr/bin/env node
// The plate has to come back by itself whenever the browser restarts its graphics.
import { setTimeout as sleep } from "node:timers/promises";
import { becomes, moves, otherSite, test } from "./chromium.mjs";

// With reduced motion the birds hold still, so that two pictures can be compared.
async function openStillTable(browser) {
  const tab = await browser.openTable();
  await tab.setMedia({ "prefers-reduced-motion": "reduce" });
  await tab.reload();
  await tab.play(moves.slice(0, 4));
  return tab;
}

const picture = async tab => (await tab.pixels([await tab.box("canvas")], 0.25))[0];

// A single stack of coins covers some twenty pixels of a picture.
function looksLike(tab, expected) {
  const differs = (pixel, at) => pixel.some((part, index) => Math.abs(part - expected[at][index]) > 40);
  return becomes(async () => (await picture(tab)).filter(differs).length, 0);
}

// A few seconds on, the plate has to be just what a reload paints, with no gap and no smear.
async function looksFresh(tab) {
  await picture(tab);
  await sleep(2000);
  await becomes(() => tab.run(() => document.querySelector("canvas").getContext("2d").isContextLost()), false);
  const shown = await picture(tab);
  await tab.reload();
  await looksLike(tab, shown);
}

// Returns once the plate's canvas has been lost.
async function restartGraphics(browser, tab) {
  await tab.run(() => {
    window.isLost = false;
    document.querySelector("canvas").oncontextlost = () => { window.isLost = true; };
  });
  await browser.send("Browser.crashGpuProcess");
  await becomes(() => tab.run(() => window.isLost), true);
}

await test("the plate comes back as it was, and a trip goes on", async browser => {
  const tab = await openStillTable(browser);
  const before = await picture(tab);
  await restartGraphics(browser, tab);
  await looksLike(tab, before);
  await tab.shows(".purse strong, .bill", "78", "74", "Course 5 of 12: Fish, 15 due.");

  for (const text of [...moves[4], "Send the saucer"]) await tab.click(text);
  await restartGraphics(browser, tab);
  await becomes(() => tab.texts("#headline"), ["Jay, pick a letter to swap two neighbors."], 60);
  await tab.shows(".purse.jay strong", "65");
  await looksFresh(tab);
});

// Each of these restarts the graphics at an awkward moment.
const mishaps = {
  "while the tab is hidden": async (browser, tab) => {
    await browser.openTab();
    await becomes(() => tab.run(() => document.hidden), true);
    await browser.send("Browser.crashGpuProcess");
    await tab.send("Page.bringToFront");
  },
  "while the tab is on another page": async (browser, tab) => {
    await tab.visit(otherSite);
    await browser.send("Browser.crashGpuProcess");
    await tab.back(1);
  },
  "as the window is resized": async (browser, tab) => {
    await restartGraphics(browser, tab);
    await tab.resize(1000, 800);
  },
  "as a new meal is dealt": async (browser, tab) => {
    await tab.click("New meal");
    await restartGraphics(browser, tab);
    await tab.click("Leave");
  },
};

for (const [when, mishap] of Object.entries(mishaps)) {
  await test(`the plate is whole after a restart ${when}`, async browser => {
    const tab = await openStillTable(browser);
    await picture(tab);
    await mishap(browser, tab);
    await looksFresh(tab);
  });
}
