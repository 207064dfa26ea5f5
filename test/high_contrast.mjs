#!/usr/bin/env node
// Looks at the built page with forced colors, in a light theme and a dark one.
import { withTab } from "./lib/chromium.mjs";

const gold = [0xf0, 0xb5, 0x2b];
const bestSix = ["Femi", "Uma", "Kofi", "Ines", "Priya", "Sami"];
let theme;

function expect(what, found, wanted) {
  if (JSON.stringify(found) === JSON.stringify(wanted)) return;
  console.log(`${theme}: ${what}: ${JSON.stringify(found)}, but expected ${JSON.stringify(wanted)}`);
  process.exitCode = 1;
}

// The ratio that WCAG defines, which asks 3 of a shape and 4.5 of text.
function contrast(a, b) {
  const linear = (n) => (n <= 10 ? n / 255 / 12.92 : ((n / 255 + 0.055) / 1.055) ** 2.4);
  const light = ([r, g, b]) => 0.2126 * linear(r) + 0.7152 * linear(g) + 0.0722 * linear(b) + 0.05;
  return Math.max(light(a) / light(b), light(b) / light(a));
}

const isInk = (pixel) => contrast(pixel, theme === "dark" ? [0, 0, 0] : [255, 255, 255]) >= 3;
const isGold = (pixel) => pixel.every((n, at) => Math.abs(n - gold[at]) <= 2);
const share = (items, test) => items.filter(test).length / items.length;
const isDrawn = (columns) => share(columns, (column) => column.some(isInk)) > 0.7;
const isGolden = (columns) => share(columns.flat(), isGold) > 0.3;
const isLegibleOnGold = (columns) => columns.flat().some((pixel) => contrast(pixel, gold) >= 4.5);

const look = async (tab, selector) => tab.pixels(await tab.boxes(selector));
const texts = (tab, selector) => {
  return tab.run((all) => [...document.querySelectorAll(all)].map((it) => it.textContent), selector);
};

// A thumb is where a slider is much thicker than its track.
function thumbIn(columns) {
  const at = columns.findIndex((column) => column.filter(isInk).length >= 10);
  return at < 0 ? null : at;
}

async function checkSliders(tab) {
  const count = (await tab.boxes("[type=range]")).length;
  expect("sliders", count, 14);
  for (let at = 0; at < count; at++) {
    const box = (await tab.boxes("[type=range]"))[at];
    const [before] = await tab.pixels([box]);
    const from = thumbIn(before);
    expect(`slider ${at} has a track, and a thumb`, [isDrawn(before), from !== null], [true, true]);
    const to = from < box.width / 2 ? box.width - 1 : 1;
    const y = box.top + box.height / 2;
    await tab.mouse("mousePressed", box.left + from + 4, y);
    await tab.mouse("mouseMoved", box.left + to, y);
    await tab.mouse("mouseReleased", box.left + to, y);
    const [after] = await tab.pixels([(await tab.boxes("[type=range]"))[at]]);
    const thumb = thumbIn(after);
    expect(`slider ${at}'s thumb follows a drag`, thumb !== null && Math.abs(thumb - to) < 30, true);
  }
}

async function checkFigures(tab) {
  const bars = await look(tab, "#merit .bar");
  const names = await texts(tab, "#merit .name");
  expect("bars of merit", bars.filter(isDrawn).length, 24);
  expect("gold bars", names.filter((_, at) => isGolden(bars[at])), bestSix);

  const files = await look(tab, ".file .name");
  const golden = (await texts(tab, ".file .name"))
    .filter((_, at) => isGolden(files[at]) && isLegibleOnGold(files[at]));
  expect("gold files that can be read", golden.sort(), bestSix.toSorted());

  expect("rulers", (await look(tab, ".wood")).filter(isDrawn).length, 2);
  const numbers = (await texts(tab, ".result")).filter((text) => /\d/.test(text));
  const plans = await look(tab, ".result .filled");
  expect("plans' bars", plans.filter((bar) => isDrawn(bar) && isGolden(bar)).length, numbers.length);
  expect("bars for a chance", (await look(tab, "#planning .deserving .bar")).filter(isDrawn).length, 6);
}

// Runs in the page. Forcing the colors takes away backgrounds, so this labels all that depends on
// one: each shape, which has no words within it, and each thing that's gold. It returns the labels.
function labelPainted(gold) {
  const labels = new Set();
  for (const element of document.querySelectorAll("main *")) {
    const { backgroundColor, backgroundImage } = getComputedStyle(element);
    const box = element.getBoundingClientRect();
    if (box.width < 1 || box.height < 1 || !element.checkVisibility()) continue;
    if (backgroundColor === "rgba(0, 0, 0, 0)" && backgroundImage === "none") continue;
    const contents = new Range();
    contents.selectNodeContents(element);
    const hasWords = element.textContent !== "" && contents.getBoundingClientRect().width <= box.width;
    if (!hasWords) labels.add(element.dataset.shape = `${element.localName} ${element.className}`);
    if (backgroundColor === `rgb(${gold.join(", ")})`) element.dataset.gold = hasWords ? "words" : "shape";
  }
  return [...labels];
}

// Runs in the page, and leaves the elements' children showing.
function setHidden(selector, isHidden) {
  for (const element of document.querySelectorAll(selector)) {
    element.style.visibility = isHidden ? "hidden" : "";
    for (const child of element.children) child.style.visibility = isHidden ? "visible" : "";
  }
}

// Whatever the usual colors show must still show, including any figure that's added later.
async function checkNothingIsLost(tab) {
  await tab.setColors(theme, false);
  for (const control of [".result[aria-label^='A thin chain']", "#planning .end", "[role=switch]"]) {
    await tab.run((selector) => document.querySelector(selector).click(), control);
  }
  await tab.until(() => document.querySelector(".file.shared") && !document.querySelector(".stale"));
  const labels = await tab.run(labelPainted, gold);
  expect("shapes were found", labels.length > 0, true);
  await tab.setColors(theme, true);

  // A shape shows if some pixel that it paints stands out from most of what's behind it.
  for (const label of labels) {
    const selector = `[data-shape="${label}"]`;
    const shown = await look(tab, selector);
    await tab.run(setHidden, selector, true);
    const hidden = await look(tab, selector);
    await tab.run(setHidden, selector, false);
    const lost = shown.filter((columns, at) => {
      const behind = hidden[at].flat();
      const ground = behind.toSorted((a, b) => a[1] - b[1])[behind.length >> 1];
      const own = columns.flat().filter((pixel, place) => contrast(pixel, behind[place]) > 1);
      return !own.some((pixel) => contrast(pixel, ground) >= 3);
    });
    expect(`lost shapes like <${label}>`, lost.length, 0);
  }

  const faded = (await look(tab, "[data-gold]")).filter((columns) => !isGolden(columns));
  expect("things that lost their gold", faded.length, 0);
  const insides = (await tab.boxes("[data-gold=words]")).map(({ left, right, top, bottom }) => {
    return { left: left + 5, right: right - 5, top: top + 3, bottom: bottom - 3 };
  });
  expect("words on gold can be read", (await tab.pixels(insides)).every(isLegibleOnGold), true);
}

await withTab(process.env.SITE, async (tab) => {
  for (theme of ["light", "dark"]) {
    await tab.setColors(theme, true);
    await tab.load();
    await tab.until(() => document.querySelector(".result") && !document.querySelector(".stale"));
    await checkFigures(tab);
    await checkNothingIsLost(tab);
    await checkSliders(tab);
  }
});
