#!/usr/bin/env node
// Leaving the game, and coming back to an earlier visit.
import { becomes, game, moves, otherSite, sameSite, test } from "./chromium.mjs";

const standing = ".purse strong, .bill";

for (const [where, elsewhere] of [["this", sameSite], ["another", otherSite]]) {
  await test(`Back keeps the later moves and the call, by way of ${where} site`, async browser => {
    const tab = await browser.openTable();
    await tab.play(moves.slice(0, 2));
    await tab.visit(elsewhere);
    await tab.visit(game);
    await tab.play(moves.slice(2, 4));
    await tab.click("Call for coffee");
    await tab.click("We both agree");
    await tab.play([moves[4]]);

    await tab.back(2);
    await tab.shows(standing, "78", "68", "Course 6 of 6: Coffee, 12 due.");
    await tab.shows(".aids button:last-child:disabled", "Call for coffee");
    await tab.play([moves[5]]);
    await tab.shows("#headline", "Robin wins, 72 to 68.");
    await tab.reload();
    await tab.shows("#headline", "Robin wins, 72 to 68.");
    await tab.forward(2);
    await tab.shows("#headline", "Robin wins, 72 to 68.");
  });

  await test(`Back keeps a guess, a forecast and a new meal, by way of ${where} site`, async browser => {
    const second = await browser.openTable();
    await second.play([["h", "Clockwise"]]);

    const tab = await browser.openTable();
    await tab.play(moves.slice(0, 2));
    await tab.visit(elsewhere);
    await tab.visit(game);
    for (const text of ["Guess at No. 6", "Lark", "Back to the table", ...moves[2], "Forecast"]) {
      await tab.click(text);
    }

    await tab.back(2);
    await tab.shows(standing, "82", "80", "Course 3 of 12: Soup, 13 due.");
    await tab.shows("#caption-6 .penciled", "Early Lark?");
    await tab.shows(".aids button:nth-child(2)", "Forecast (2 left)");

    const plate = () => tab.run(() => JSON.parse(sessionStorage.getItem("meal")).plate);
    await tab.forward(2);
    await tab.click("New meal");
    await tab.click("Leave");
    await tab.shows(standing, "80", "80", "Course 1 of 12: Aperitif, 11 due.");
    const dealt = await plate();
    await tab.back(2);
    await tab.shows(standing, "80", "80", "Course 1 of 12: Aperitif, 11 due.");
    await tab.shows("#headline", "Jay, pick a letter to swap two neighbors.");
    await becomes(plate, dealt);

    await second.shows(standing, "80", "91", "Course 2 of 12: Olives, 11 due.");
    await second.reload();
    await second.shows(standing, "80", "91", "Course 2 of 12: Olives, 11 due.");
  });
}

const soup = ["82", "80", "Course 3 of 12: Soup, 13 due."];
const fish = ["78", "74", "Course 5 of 12: Fish, 15 due."];

// Plays two moves, comes back by way of these pages, and plays two more.
async function visitTwice(tab, pages) {
  await tab.play(moves.slice(0, 2));
  for (const page of [...pages, game]) await tab.visit(page);
  await tab.play(moves.slice(2, 4));
}

await test("a duplicated tab has its own meal from then on", async browser => {
  const tab = await browser.openTable();
  await visitTwice(tab, [sameSite, otherSite]);
  const twin = await browser.duplicate(tab, game);
  await twin.shows(standing, ...fish);
  await twin.click("New meal");
  await twin.click("Leave");
  await twin.visit(otherSite);

  await tab.back(3);
  await tab.shows(standing, ...fish);
  await tab.play([moves[4]]);
  await twin.back(1);
  await twin.shows(standing, "80", "80", "Course 1 of 12: Aperitif, 11 due.");
});

await test("Back keeps the meal after the later visit crashes", async browser => {
  const tab = await browser.openTable();
  await visitTwice(tab, [sameSite, otherSite]);
  await tab.crash();
  const { entries } = await tab.send("Page.getNavigationHistory");
  await tab.send("Page.navigateToHistoryEntry", { entryId: entries.at(-4).id });
  await tab.shows(standing, ...fish);
});

await test("Back keeps a move that was made after a crash and a reload", async browser => {
  const tab = await browser.openTable();
  await visitTwice(tab, [sameSite, otherSite]);
  await tab.crash();
  await tab.send("Page.reload");
  await tab.play([moves[4]]);
  await tab.back(3);
  await tab.shows(".purse strong", "78", "65");
});

const savedIn = tab => tab.run(() => sessionStorage.getItem("meal"));

// Opens the game from this copy of a tab's storage. Until `answerLocks`, the browser doesn't say
// which locks are held, so the page can't tell a duplicate from a crash.
async function openInDoubt(browser, saved) {
  const tab = await browser.openTab();
  await tab.visit(sameSite);
  await tab.run(saved => sessionStorage.setItem("meal", saved), saved);
  await tab.runFirst(() => {
    const query = navigator.locks.query.bind(navigator.locks);
    const answered = new Promise(resolve => { window.answerLocks = resolve; });
    navigator.locks.query = () => answered.then(query);
  });
  await tab.visit(game);
  return tab;
}

await test("a duplicate has its own meal, even if it moves or leaves before the lock answers", async browser => {
  const tab = await browser.openTable();
  await tab.play(moves.slice(0, 2));
  const mover = await openInDoubt(browser, await savedIn(tab));
  await mover.play(moves.slice(2, 4));
  const leaver = await openInDoubt(browser, await savedIn(tab));
  await leaver.visit(sameSite);

  await tab.send("Page.bringToFront");
  await tab.reload();
  await tab.shows(standing, ...soup);
  await tab.play(moves.slice(2, 5));
  await tab.visit(sameSite);
  for (const [twin, own] of [[mover, fish], [leaver, soup]]) {
    await twin.send("Page.bringToFront");
    await twin.visit(game);
    await twin.shows(standing, ...own);
  }
});

await test("after a crash the latest meal comes back, even if a move beats the lock's answer", async browser => {
  const crashed = await browser.openTable();
  await crashed.play(moves.slice(0, 2));
  const oldCopy = await savedIn(crashed);
  await crashed.play(moves.slice(2, 4));
  await crashed.crash();

  const tab = await openInDoubt(browser, oldCopy);
  await tab.play([["i", "Clockwise"]]);
  await tab.run(() => answerLocks());
  await tab.shows(standing, ...fish);
});

await test("Back keeps the meal even if the earlier visit stays in the cache", async browser => {
  const tab = await browser.openTable();
  await tab.runFirst(() => { BroadcastChannel.prototype.postMessage = () => {}; });
  await visitTwice(tab, [otherSite]);
  await tab.back(2);
  await tab.shows(standing, ...fish);
});

await test("with no room for a backup, the page says so and doesn't play an older meal", async browser => {
  const tab = await browser.openTable();
  await tab.run(() => {
    localStorage.clear();
    for (let size = 2 ** 23; size >= 1; size /= 2) {
      try { localStorage.setItem(size, "x".repeat(size)); } catch {}
    }
  });
  await visitTwice(tab, [sameSite, otherSite]);
  await tab.back(3);
  for (let load = 0; load < 2; load++) {
    await tab.shows("main button, .purse", "New meal");
    await becomes(async () => (await tab.texts("main [role=alert]"))[0].includes("later meal"), true);
    await tab.reload();
  }

  await tab.forward(3);
  await tab.shows(standing, ...fish);
});

await test("with storage blocked, Back keeps a meal unless there's been a later one", async browser => {
  const tab = await browser.openTable();
  await tab.run(() => {
    Storage.prototype.setItem = () => { throw new DOMException("", "SecurityError"); };
  });
  await tab.runFirst(() => {
    for (const area of ["localStorage", "sessionStorage"]) {
      Object.defineProperty(window, area, { get() { throw new DOMException("", "SecurityError"); } });
    }
  });
  await tab.play(moves.slice(0, 2));
  await tab.visit(otherSite);
  await tab.back(1);
  await tab.shows(standing, ...soup);

  await tab.visit(otherSite);
  await tab.visit(game);
  await tab.back(2);
  await tab.shows(standing, "80", "80", "Course 1 of 12: Aperitif, 11 due.");
  await becomes(async () => (await tab.texts("body"))[0].includes("be saved"), true);
});
