#!/usr/bin/env node
// However a tab comes back to the game, it shows just what it showed when it last left.
import { becomes, game, otherSite, sameSite, test } from "./chromium.mjs";

const addresses = { game, same: sameSite, other: otherSite };

// Every page on a route but the game is "same" or "other". A number goes that far through history.
async function travel(tab, step) {
  if (step === "reload") await tab.reload();
  else if (step in addresses) await tab.visit(addresses[step]);
  else await tab.jump(step);
}

const meal = tab => tab.texts(".bill, .purse, #headline, .guide, .aids, .call, tbody");

// Makes a move, or once the meal is over starts another.
async function playOn(tab, turn) {
  if ((await tab.texts(".bill"))[0] === "The bill is paid.") return tab.click("Dine again");
  await tab.play([["abcdefghi"[turn % 9], "Clockwise"]]);
  await tab.shows(".turn .ghost:enabled");
}

async function wander(browser, chooseStep, stepCount) {
  const tab = await browser.openTable();
  const route = [];
  let latest = await meal(tab), turn = 0;
  while (route.length < stepCount) {
    route.push(chooseStep(route.length, await tab.send("Page.getNavigationHistory")));
    await travel(tab, route.at(-1));
    if (await tab.run(() => location.href) !== game) continue;

    await becomes(() => meal(tab), latest).catch(error => {
      throw new Error(`after ${route.join(", ")}: ${error.message}`);
    });
    await playOn(tab, turn++);
    latest = await meal(tab);
  }
}

// On these routes the browser loads the game afresh, but from an old copy of the tab's storage.
await test("another page of this site doesn't keep an older meal alive", async browser => {
  for (const route of [["same", "other", "game", -3, "reload", 3], ["same", "other", "game", -2, "game"]]) {
    await wander(browser, index => route[index], route.length);
  }
});

await test("no route through a tab's history undoes anything", async browser => {
  let seed = 806;
  const pick = choices => choices[(seed = seed * 16807 % 2147483647) % choices.length];
  const anyStep = (_, { entries, currentIndex }) => {
    const jumps = [-3, -2, -1, -1, 1, 2].filter(far => entries[currentIndex + far]?.url.startsWith("http"));
    return pick(["game", "game", "same", "other", "other", "reload", ...jumps]);
  };
  for (let walk = 0; walk < 3; walk++) await wander(browser, anyStep, 30);
});
