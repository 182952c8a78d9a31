#!/usr/bin/env node
// The words on the canvas, which a page test sees only as pixels.
import { becomes, moves, test } from "./chromium.mjs";

// Those of these words that are written on the plate in its next frame.
function written(tab, words) {
  return tab.run(async words => {
    const pen = document.querySelector("canvas").getContext("2d"), seen = new Set();
    pen.fillText = (text, ...place) => {
      seen.add(text);
      CanvasRenderingContext2D.prototype.fillText.call(pen, text, ...place);
    };
    await new Promise(requestAnimationFrame);
    delete pen.fillText;
    return words.filter(word => seen.has(word));
  }, words);
}

await test("a guess on the plate gives way to the bird's name and its finder", async browser => {
  const tab = await browser.openTable();
  await tab.resize(1366, 768);
  const words = ["Plate DCCCVI.", "Early Lark?", "Early Lark", "Vermis primus", "found by Robin"];
  for (const text of ["Guess at No. 6", "Lark", "Back to the table"]) await tab.click(text);
  await becomes(() => written(tab, words), ["Plate DCCCVI.", "Early Lark?"]);

  await tab.play(moves.slice(0, 4));
  await becomes(() => written(tab, words), ["Plate DCCCVI.", "Early Lark", "Vermis primus", "found by Robin"]);
  await tab.shows(".purse strong", "80", "74");
});

// Each place where the captions can be seen. Hidden text keeps a pixel, for a screen reader.
async function placesOfCaptions(tab) {
  const [plate, guide] = [await tab.box("canvas"), await tab.box(".guide")];
  const places = [];
  if ((await written(tab, ["Not yet observed"])).length > 0) places.push("on the plate");
  if (guide.width > 1) places.push(guide.y > plate.y + plate.height / 2 ? "below it" : "elsewhere");
  return places;
}

await test("the captions are on the plate or below it, and never in both places", async browser => {
  const tab = await browser.openTable();
  for (const [width, height, place] of [
    [860, 700, "on the plate"], [859, 700, "below it"], [1139, 500, "on the plate"],
    [1139, 499, "below it"], [1140, 499, "on the plate"], [560, 400, "below it"], [559, 400, "below it"],
  ]) {
    await tab.resize(width, height);
    await becomes(async () => [width, height, ...await placesOfCaptions(tab)], [width, height, place]);
  }
});
