#!/usr/bin/env node
// Leaving the game, and coming back to an earlier visit.
import { becomes, game, moves, otherSite, sameSite, test } from "./chromium.mjs";

const standing = ".purse strong, .bill";

for (const [where, elsewhere] of [["this", sameSite], ["another", otherSite]]) {
  await test(`Back keeps the later moves and the call, by way of ${where} site`, async browser => {
    const tab = await browser.openTable();
    await tab.play(moves.slice(0, 2));
    await tab.visit(elsewhere);
    await tab.visit(game);
    await tab.play(moves.slice(2, 4));
    await tab.click("Call for coffee");
    await tab.click("We both agree");
    await tab.play([moves[4]]);

    await tab.back(2);
    await tab.shows(standing, "78", "68", "Course 6 of 6: Coffee, 12 due.");
    await tab.shows(".aids button:last-child:disabled", "Call for coffee");
    await tab.play([moves[5]]);
    await tab.shows("#headline", "Robin wins, 72 to 68.");
    await tab.reload();
    await tab.shows("#headline", "Robin wins, 72 to 68.");
    await tab.forward(2);
    await tab.shows("#headline", "Robin wins, 72 to 68.");
  });

  await test(`Back keeps a guess, a forecast and a new meal, by way of ${where} site`, async browser => {
    const second = await browser.openTable();
    await second.play([["h", "Clockwise"]]);

    const tab = await browser.openTable();
    await tab.play(moves.slice(0, 2));
    await tab.visit(elsewhere);
    await tab.visit(game);
    for (const text of ["Guess at No. 6", "Lark", "Back to the table", ...moves[2], "Forecast"]) {
      await tab.click(text);
    }

    await tab.back(2);
    await tab.shows(standing, "82", "80", "Course 3 of 12: Soup, 13 due.");
    await tab.shows("#caption-6 .penciled", "Early Lark?");
    await tab.shows(".aids button:nth-child(2)", "Forecast (2 left)");

    const plate = () => tab.run(() => JSON.parse(sessionStorage.getItem("meal")).plate);
    await tab.forward(2);
    await tab.click("New meal");
    await tab.click("Leave");
    await tab.shows(standing, "80", "80", "Course 1 of 12: Aperitif, 11 due.");
    const dealt = await plate();
    await tab.back(2);
    await tab.shows(standing, "80", "80", "Course 1 of 12: Aperitif, 11 due.");
    await tab.shows("#headline", "Jay, pick a letter to swap two neighbors.");
    await becomes(plate, dealt);

    await second.shows(standing, "80", "91", "Course 2 of 12: Olives, 11 due.");
    await second.reload();
    await second.shows(standing, "80", "91", "Course 2 of 12: Olives, 11 due.");
  });
}
