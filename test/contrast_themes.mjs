#!/usr/bin/env node
// Looks at each screen with forced colors, as a dark and a light contrast theme have, and lists all
// that's wrong.
import assert from "node:assert/strict";
import { withSite } from "./support/chromium.mjs";
import { chooseDates, click, withControl } from "./support/planner.mjs";
import { commonest, contrast, photograph } from "./support/screen.mjs";

const white = 0xffffff;
const inks = {
  Brick: 0xa8432d,
  Ochre: 0x94650c,
  Forest: 0x2f6b4f,
  Indigo: 0x35508f,
  Plum: 0x7d3c6e,
  Graphite: 0x444444,
};

// The clicks that lead from each screen to the next.
const screens = [
  ["Book"],
  ["Graphite"],
  ["All pages"],
  ["Layouts"],
  ["Habit grid: Habits block"],
  ["Monthly"],
  ["Entries"],
  ["Edit Payday", "Add times, dates or breaks"],
  ["Cancel", "Print…"],
  ["Folded booklets"],
  ["Cancel", "Book", "Start over"],
];

// Runs in the page. Finds the matches that are wholly in sight, or else the texts directly in them.
function inSight(selector, wantsTexts = false) {
  const within = document.querySelector("dialog") ?? document;
  const foot = within.querySelector(".gallery")?.getBoundingClientRect().bottom;
  const textsIn = (element) =>
    [...element.childNodes].filter((it) => it.nodeType === Node.TEXT_NODE && it.data.trim());

  return [...within.querySelectorAll(selector)].flatMap((element) =>
    (wantsTexts ? textsIn(element) : [element]).flatMap((node) => {
      const range = new Range();
      range.selectNode(node);
      const box = (wantsTexts ? range : node).getBoundingClientRect().toJSON();
      const isCut = box.top < 0 || box.bottom > (element.closest(".gallery") ? foot : innerHeight);
      return box.width < 2 || isCut ? [] : [{ ...box, name: node.ariaLabel ?? node.textContent }];
    }));
}

// A text's strongest pixel, against what's behind it.
function legibility(colors) {
  const behind = commonest(colors);
  return Math.max(...[...new Set(colors)].map((it) => contrast(it, behind)));
}

function countChanged(colors, others, ratio) {
  return colors.filter((it, i) => it !== others[i] && contrast(it, others[i]) >= ratio).length;
}

// Pages, and the designer's handles on them, look as they would if no color were forced.
async function checkPages(tab, colorsIn, where) {
  for (const page of await tab.run(inSight, ".leaf:has(.text-folio)")) {
    assert.equal(commonest(colorsIn(page)), white, `the paper, ${where}`);
  }

  const adjust = (value) => { document.querySelector(".stage").style.forcedColorAdjust = value; };
  await tab.run(adjust, "none");
  const unforced = await photograph(tab);
  await tab.run(adjust, "");
  for (const page of await tab.run(inSight, ".leaf")) {
    assert.equal(countChanged(colorsIn(page), unforced(page), 1.2), 0, `a page, ${where}`);
  }
}

async function checkTexts(tab, colorsIn, where) {
  const selector = ":not(svg *, :disabled, :disabled *, option), .text-title";
  const texts = await tab.run(inSight, selector, true);
  assert.ok(texts.length > 3, `the texts, ${where}`);
  for (const text of texts) {
    assert.ok(legibility(colorsIn(text)) >= 4.5, `"${text.name}", ${where}`);
  }
}

// What's chosen differs plainly from how it would look if it weren't, by as much as an outline.
async function checkChosen(tab, colorsIn, where) {
  for (const state of ["aria-pressed", "aria-current", "aria-selected"]) {
    const selector = `[${state}=true]:not(.block *)`;
    const chosen = await tab.run(inSight, selector);
    if (chosen.length === 0) continue;
    await tab.run((selector) => { window.chosen = document.querySelectorAll(selector); }, selector);
    const mark = (state, value) => window.chosen.forEach((it) => it.setAttribute(state, value));
    await tab.run(mark, state, "false");
    const unchosen = await photograph(tab);
    await tab.run(mark, state, "true");
    for (const { name, left, top, right, bottom, width, height } of chosen) {
      const box = { left: left - 4, top: top - 4, right: right + 4, bottom: bottom + 4 };
      const changed = countChanged(colorsIn(box), unchosen(box), 3);
      assert.ok(changed >= 2 * (width + height), `that "${name}" is chosen, ${where}`);
    }
  }
}

async function checkInks(tab, where) {
  const colorsIn = await photograph(tab);
  for (const [name, color] of Object.entries(inks)) {
    const box = await withControl(tab, name, (it) => it.getBoundingClientRect().toJSON());
    assert.equal(commonest(colorsIn(box)), color, `${name}, ${where}`);
  }
}

async function openIn(openTab, scheme) {
  const tab = await openTab();
  const size = { width: 1400, height: 1000, deviceScaleFactor: 1, mobile: false };
  await tab.command("Emulation.setDeviceMetricsOverride", size);
  await tab.command("Emulation.setEmulatedMedia", {
    features: [
      { name: "forced-colors", value: "active" },
      { name: "prefers-color-scheme", value: scheme },
    ],
  });

  return tab;
}

await withSite(async (openTab) => {
  const faults = [];
  for (const scheme of ["dark", "light"]) {
    const tab = await openIn(openTab, scheme);
    await chooseDates(tab, "2027-01-01", "2027-12-31");
    await checkInks(tab, `in the ${scheme} theme`).catch((it) => faults.push(it.message));
    for (const clicks of screens) {
      for (const label of clicks) await click(tab, label);
      const where = `in the ${scheme} theme, after ${clicks.at(-1)}`;
      const colorsIn = await photograph(tab);
      for (const check of [checkPages, checkTexts, checkChosen]) {
        await check(tab, colorsIn, where).catch((it) => faults.push(it.message));
      }
    }
  }

  assert.equal(faults.length, 0, faults.map((it) => it.split("\n")[0]).join("\n"));
});
