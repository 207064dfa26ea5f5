#!/usr/bin/env node
// Looks at the built page with forced colors, in a light theme and a dark one.
import { withTab } from "./lib/chromium.mjs";

const gold = [0xf0, 0xb5, 0x2b];
const bestSix = ["Femi", "Uma", "Kofi", "Ines", "Priya", "Sami"];
let theme;

function expect(what, found, wanted) {
  if (JSON.stringify(found) === JSON.stringify(wanted)) return;
  console.log(`${theme}: ${what}: ${JSON.stringify(found)}, but expected ${JSON.stringify(wanted)}`);
  process.exitCode = 1;
}

// The ratio that WCAG defines, which asks 3 of a shape and 4.5 of text.
function contrast(a, b) {
  const linear = (n) => (n <= 10 ? n / 255 / 12.92 : ((n / 255 + 0.055) / 1.055) ** 2.4);
  const light = ([r, g, b]) => 0.2126 * linear(r) + 0.7152 * linear(g) + 0.0722 * linear(b) + 0.05;
  return Math.max(light(a) / light(b), light(b) / light(a));
}

const isInk = (pixel) => contrast(pixel, theme === "dark" ? [0, 0, 0] : [255, 255, 255]) >= 3;
const isGold = (pixel) => pixel.every((n, at) => Math.abs(n - gold[at]) <= 2);
const share = (items, test) => items.filter(test).length / items.length;
const isDrawn = (columns) => share(columns, (column) => column.some(isInk)) > 0.7;
const isGolden = (columns) => share(columns.flat(), isGold) > 0.3;
const isLegibleOnGold = (columns) => columns.flat().some((pixel) => contrast(pixel, gold) >= 4.5);

const look = async (tab, selector) => tab.pixels(await tab.boxes(selector));
const texts = (tab, selector) => {
  return tab.run((all) => [...document.querySelectorAll(all)].map((it) => it.textContent), selector);
};

// A thumb is where a slider is much thicker than its track.
function thumbIn(columns) {
  const at = columns.findIndex((column) => column.filter(isInk).length >= 10);
  return at < 0 ? null : at;
}

async function checkSliders(tab) {
  const count = (await tab.boxes("[type=range]")).length;
  expect("sliders", count, 14);
  for (let at = 0; at < count; at++) {
    const box = (await tab.boxes("[type=range]"))[at];
    const [before] = await tab.pixels([box]);
    const from = thumbIn(before);
    expect(`slider ${at} has a track, and a thumb`, [isDrawn(before), from !== null], [true, true]);
    const to = box.width * (from < box.width / 2 ? 0.95 : 0.05);
    const y = box.top + box.height / 2;
    await tab.mouse("mousePressed", box.left + from + 4, y);
    await tab.mouse("mouseMoved", box.left + to, y);
    await tab.mouse("mouseReleased", box.left + to, y);
    const [after] = await tab.pixels([(await tab.boxes("[type=range]"))[at]]);
    const thumb = thumbIn(after);
    expect(`slider ${at}'s thumb follows a drag`, thumb !== null && Math.abs(thumb - to) < 30, true);
  }
}

async function checkFigures(tab) {
  const bars = await look(tab, "#merit .bar");
  const names = await texts(tab, "#merit .name");
  expect("bars of merit", bars.filter(isDrawn).length, 24);
  expect("gold bars", names.filter((_, at) => isGolden(bars[at])), bestSix);

  const files = await look(tab, ".file .name");
  const golden = (await texts(tab, ".file .name"))
    .filter((_, at) => isGolden(files[at]) && isLegibleOnGold(files[at]));
  expect("gold files that can be read", golden.sort(), bestSix.toSorted());

  expect("rulers", (await look(tab, ".wood")).filter(isDrawn).length, 2);
  const numbers = (await texts(tab, ".result")).filter((text) => /\d/.test(text));
  const plans = await look(tab, ".result .filled");
  expect("plans' bars", plans.filter((bar) => isDrawn(bar) && isGolden(bar)).length, numbers.length);
  expect("bars for a chance", (await look(tab, "#planning .deserving .bar")).filter(isDrawn).length, 6);
}

await withTab(process.env.SITE, async (tab) => {
  for (theme of ["light", "dark"]) {
    await tab.setColors(theme, true);
    await tab.load();
    await tab.until(() => document.querySelector(".result") && !document.querySelector(".stale"));
    await checkFigures(tab);
    await checkSliders(tab);
  }
});
