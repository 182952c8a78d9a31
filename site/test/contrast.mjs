#!/usr/bin/env node
// High-contrast mode, judged from the pixels on the screen.
import { deepEqual } from "node:assert/strict";
import { becomes, moves, test } from "./chromium.mjs";

// The contrast of two colors runs from 1 to 21. These are WCAG's least for a mark and for text.
const plainToSee = 3;
const legible = 4.5;

function contrast(...colors) {
  const linear = part => part <= 10 ? part / 3294 : ((part / 255 + 0.055) / 1.055) ** 2.4;
  const lights = colors.map(([red, green, blue]) =>
    0.2126 * linear(red) + 0.7152 * linear(green) + 0.0722 * linear(blue) + 0.05);
  return Math.max(...lights) / Math.min(...lights);
}

// The commonest color.
function ground(pixels) {
  return [...Map.groupBy(pixels, String).values()].sort((a, b) => b.length - a.length)[0][0];
}

function isLegible(pixels) {
  const behind = ground(pixels);
  return pixels.some(pixel => contrast(pixel, behind) >= legible);
}

// The pixels of an element, or of a part of its box. The focus ring is no mark of what's chosen.
async function look(tab, selector, part = box => box) {
  await tab.run(() => document.activeElement.blur());
  return (await tab.pixels([part(await tab.box(selector))], 2))[0];
}

// Whether a twentieth or more of a control has plainly changed.
function differs(before, after) {
  const changed = before.filter((pixel, at) => contrast(pixel, after[at]) >= plainToSee);
  return changed.length >= before.length / 20;
}

async function openForced(browser, scheme) {
  const tab = await browser.openTable();
  await tab.setMedia({
    "forced-colors": "active",
    "prefers-color-scheme": scheme,
    "prefers-reduced-motion": "reduce",
  });
  await tab.reload();
  return tab;
}

const topEdge = box => ({ ...box, height: 3 });
const middle = ({ x, y, width, height }) =>
  ({ x: x + width / 6, y: y + height / 6, width: width / 1.5, height: height / 1.5 });

const letter = name => `label:has(#swap-${"abcdefghi".indexOf(name)})`;
const clockwise = ".directions label:first-child";
const counterclockwise = ".directions label:last-child";

for (const scheme of ["light", "dark"]) {
  await test(`in a ${scheme} scheme the chosen move, the barred letter and the mover show`, async browser => {
    const tab = await openForced(browser, scheme);
    const unbarred = await look(tab, letter("a"));
    await tab.play([moves[0]]);
    for (const text of moves[1]) await tab.click(text);

    const page = ground(await look(tab, ".turn-bar"));
    const standsOut = color => contrast(color, page) >= plainToSee;
    const isFilled = async selector => standsOut(ground(await look(tab, selector, middle)));
    const isFramed = async selector => (await look(tab, selector, topEdge)).some(standsOut);
    await becomes(async () => ({
      directions: [await isFilled(clockwise), await isFilled(counterclockwise)],
      letters: [await isFilled(letter("b")), await isFilled(letter("c"))],
      isBarred: differs(unbarred, await look(tab, letter("a"))),
      purses: [await isFramed(".purse.robin"), await isFramed(".purse.jay")],
    }), { directions: [false, true], letters: [false, true], isBarred: true, purses: [false, true] });

    const canRead = async selector => isLegible(await look(tab, selector));
    await tab.click("Guess at No. 1");
    await becomes(() => canRead("[role=tab][aria-selected=true]"), true);
    await tab.click("Lark");
    await becomes(() => canRead("[role=tab][aria-selected=true] .penciled"), true);
  });
}

// Each text and icon of a control that can be used, in the dialog if one is open.
function markings() {
  const scope = document.querySelector("dialog[open]") ?? document;
  const controls = scope.querySelectorAll("button:enabled:not([aria-disabled=true]), label, .purse, .whose");
  return [...controls].flatMap(control => {
    const found = [], nodes = document.createTreeWalker(control), range = new Range();
    while (nodes.nextNode()) {
      const node = nodes.currentNode, name = node.nodeName === "svg" ? "an icon" : node.nodeValue?.trim();
      if (!name || node.parentElement.matches(".sr-only")) continue;
      range.selectNode(node);
      const { x, y, width, height } = range.getBoundingClientRect();
      found.push({ name, x, y, width, height });
    }

    return found;
  });
}

async function faintMarkings(tab) {
  const found = await tab.run(markings), pixels = await tab.pixels(found, 2);
  return found.filter((_, index) => !isLegible(pixels[index])).map(marking => marking.name);
}

// Each step, and the controls whose state it changes.
const steps = [
  [["a"], [letter("a")]],
  [["Counterclockwise"], [clockwise, counterclockwise]],
  [["Guess at No. 1"], []],
  [["No. 2"], ["[role=tab]:nth-of-type(1)", "[role=tab]:nth-of-type(2)"]],
  [["Mimic"], [".entries button"]],
  [["Back to the table"], []],
  [["Send the saucer", "Skip ahead"], [".purse.robin", letter("a")]],
];

for (const scheme of ["light", "dark"]) {
  await test(`in a ${scheme} scheme every change of state shows, and every control can be read`, async browser => {
    const tab = await openForced(browser, scheme);
    const faults = new Set();
    for (const [presses, changing] of steps) {
      const before = [];
      for (const selector of changing) before.push(await look(tab, selector));
      for (const text of presses) await tab.click(text);
      for (const name of await faintMarkings(tab)) faults.add(`faint: ${name}`);
      for (const [index, selector] of changing.entries()) {
        if (!differs(before[index], await look(tab, selector))) faults.add(`unchanged: ${selector}`);
      }
    }

    deepEqual([...faults], []);
  });
}
