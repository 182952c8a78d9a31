#!/usr/bin/env node
// High-contrast mode, judged from the pixels on the screen.
import { becomes, moves, test } from "./chromium.mjs";

// The contrast of two colors runs from 1 to 21. These are WCAG's least for a mark and for text.
const plainToSee = 3;
const legible = 4.5;

function contrast(...colors) {
  const linear = part => part <= 10 ? part / 3294 : ((part / 255 + 0.055) / 1.055) ** 2.4;
  const lights = colors.map(([red, green, blue]) =>
    0.2126 * linear(red) + 0.7152 * linear(green) + 0.0722 * linear(blue) + 0.05);
  return Math.max(...lights) / Math.min(...lights);
}

// The commonest color.
function ground(pixels) {
  return [...Map.groupBy(pixels, String).values()].sort((a, b) => b.length - a.length)[0][0];
}

async function isLegible(tab, box) {
  const pixels = await tab.pixels(box, 2), behind = ground(pixels);
  return pixels.some(pixel => contrast(pixel, behind) >= legible);
}

const look = async (tab, selector) => tab.pixels(await tab.box(selector));

// Whether a twentieth or more of a control has plainly changed.
function differs(before, after) {
  const changed = before.filter((pixel, at) => contrast(pixel, after[at]) >= plainToSee);
  return changed.length >= before.length / 20;
}

async function openForced(browser, scheme) {
  const tab = await browser.openTable();
  await tab.setMedia({
    "forced-colors": "active",
    "prefers-color-scheme": scheme,
    "prefers-reduced-motion": "reduce",
  });
  await tab.reload();
  return tab;
}

const letter = name => `label:has(#swap-${"abcdefghi".indexOf(name)})`;
const clockwise = ".directions label:first-child";
const counterclockwise = ".directions label:last-child";

for (const scheme of ["light", "dark"]) {
  await test(`in a ${scheme} scheme the chosen move, the barred letter and the mover show`, async browser => {
    const tab = await openForced(browser, scheme);
    const unbarred = await look(tab, letter("a"));
    await tab.play([moves[0]]);
    for (const text of moves[1]) await tab.click(text);

    const page = ground(await look(tab, ".turn-bar"));
    const standsOut = color => contrast(color, page) >= plainToSee;
    const isFilled = async selector => {
      const { x, y, width, height } = await tab.box(selector);
      const middle = { x: x + width / 6, y: y + height / 6, width: width / 1.5, height: height / 1.5 };
      return standsOut(ground(await tab.pixels(middle)));
    };
    const isFramed = async selector => (await tab.pixels({ ...await tab.box(selector), height: 3 })).some(standsOut);
    await becomes(async () => ({
      directions: [await isFilled(clockwise), await isFilled(counterclockwise)],
      letters: [await isFilled(letter("b")), await isFilled(letter("c"))],
      isBarred: differs(unbarred, await look(tab, letter("a"))),
      purses: [await isFramed(".purse.robin"), await isFramed(".purse.jay")],
    }), { directions: [false, true], letters: [false, true], isBarred: true, purses: [false, true] });

    const canRead = async selector => isLegible(tab, await tab.box(selector));
    await tab.click("Guess at No. 1");
    await becomes(() => canRead("[role=tab][aria-selected=true]"), true);
    await tab.click("Lark");
    await becomes(() => canRead("[role=tab][aria-selected=true] .penciled"), true);
  });
}
