#!/usr/bin/env node
// Looks at the page with forced colors, as a dark and a light contrast theme have.
import assert from "node:assert/strict";
import { withSite } from "./support/chromium.mjs";
import { click, withControl } from "./support/planner.mjs";
import { commonest, contrast, photograph } from "./support/screen.mjs";

const white = 0xffffff;
const inks = {
  Brick: 0xa8432d,
  Ochre: 0x94650c,
  Forest: 0x2f6b4f,
  Indigo: 0x35508f,
  Plum: 0x7d3c6e,
  Graphite: 0x444444,
};

// The boxes of the matches that are wholly in the window.
function boxesOf(selector) {
  const boxes = [...document.querySelectorAll(selector)].map((it) => it.getBoundingClientRect());
  const foot = document.querySelector(".gallery")?.getBoundingClientRect().bottom ?? innerHeight;
  return boxes.filter((it) => it.top >= 0 && it.bottom <= foot).map((it) => it.toJSON());
}

// A text's strongest pixel, against what's behind it.
function legibility(colors) {
  const behind = commonest(colors);
  return Math.max(...[...new Set(colors)].map((it) => contrast(it, behind)));
}

async function checkPages(tab, where) {
  await tab.waitUntil(() => document.querySelector(".leaf") !== null);
  const colorsIn = await photograph(tab);
  for (const page of await tab.run(boxesOf, ".leaf:has(.text-folio)")) {
    assert.equal(commonest(colorsIn(page)), white, `the paper, ${where}`);
  }

  for (const title of await tab.run(boxesOf, ".leaf .text-title")) {
    assert.ok(legibility(colorsIn(title)) >= 4.5, `a page's heading, ${where}`);
  }
}

async function checkInks(tab, where) {
  const colorsIn = await photograph(tab);
  for (const [name, color] of Object.entries(inks)) {
    const box = await withControl(tab, name, (it) => it.getBoundingClientRect().toJSON());
    assert.equal(commonest(colorsIn(box)), color, `${name}, ${where}`);
  }
}

async function checkTemplate(tab, where) {
  const [button] = await tab.run(boxesOf, ".templates [aria-pressed=true]");
  const name = { ...button, left: button.left + 8, right: button.right - 8 };
  const colors = (await photograph(tab))({ ...name, top: name.bottom - 25, bottom: name.bottom - 5 });
  assert.ok(legibility(colors) >= 4.5, `Boxes, ${where}`);
}

async function openIn(openTab, scheme) {
  const tab = await openTab();
  const size = { width: 1400, height: 1000, deviceScaleFactor: 1, mobile: false };
  await tab.command("Emulation.setDeviceMetricsOverride", size);
  await tab.command("Emulation.setEmulatedMedia", {
    features: [
      { name: "forced-colors", value: "active" },
      { name: "prefers-color-scheme", value: scheme },
    ],
  });

  return tab;
}

await withSite(async (openTab) => {
  for (const scheme of ["dark", "light"]) {
    const tab = await openIn(openTab, scheme);
    await checkPages(tab, `in the ${scheme} open book`);
    await checkInks(tab, `in the ${scheme} theme`);
    await click(tab, "All pages");
    await checkPages(tab, `among all the ${scheme} pages`);
    await click(tab, "Layouts");
    await checkPages(tab, `in the ${scheme} designer`);
    await checkTemplate(tab, `in the ${scheme} theme`);
  }
});
