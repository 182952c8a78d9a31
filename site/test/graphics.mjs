#!/usr/bin/env node
// The plate has to come back by itself whenever the browser restarts its graphics.
import { becomes, game, moves, test } from "./chromium.mjs";

// With reduced motion the birds hold still, so that two pictures can be compared.
async function openStillTable(browser) {
  const tab = await browser.openTable();
  await tab.setMedia({ "prefers-reduced-motion": "reduce" });
  await tab.reload();
  await tab.play(moves.slice(0, 4));
  return tab;
}

async function picture(tab) {
  await tab.run(async () => {
    for (let frame = 0; frame < 2; frame++) await new Promise(requestAnimationFrame);
  });
  return tab.pixels("canvas", 0.25);
}

// A single stack of coins covers some twenty pixels of a picture.
function looksLike(tab, expected) {
  const differs = (pixel, at) => pixel.some((part, index) => Math.abs(part - expected[at][index]) > 40);
  return becomes(async () => (await picture(tab)).filter(differs).length, 0);
}

// Returns once the plate's canvas has been lost.
async function restartGraphics(browser, tab) {
  await tab.run(() => {
    window.isLost = false;
    document.querySelector("canvas").oncontextlost = () => { window.isLost = true; };
  });
  await browser.send("Browser.crashGpuProcess");
  await becomes(() => tab.run(() => window.isLost), true);
}

await test("the plate comes back as it was, and a trip goes on", async browser => {
  const tab = await openStillTable(browser);
  const before = await picture(tab);
  await restartGraphics(browser, tab);
  await looksLike(tab, before);
  await tab.shows(".purse strong, .bill", "78", "74", "Course 5 of 12: Fish, 15 due.");

  for (const text of [...moves[4], "Send the saucer"]) await tab.click(text);
  await restartGraphics(browser, tab);
  await becomes(() => tab.texts("#headline"), ["Jay, pick a letter to swap two neighbors."], 60);
  await tab.shows(".purse.jay strong", "65");

  // Any smear would be missing from a plate that's painted afresh.
  const after = await picture(tab);
  await tab.reload();
  await looksLike(tab, after);
});
