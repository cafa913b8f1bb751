#!/usr/bin/env node
// Has the browser measure every letter in each style that a person's own words are set in, and
// checks that none is wider than the room that it's given.
import assert from "node:assert/strict";
import { execFileSync } from "node:child_process";
import { withSite } from "./support/chromium.mjs";
import { type } from "./support/planner.mjs";

const alphabets = /(?=\p{L})[\p{sc=Latin}\p{sc=Greek}\p{sc=Cyrillic}]/u;
const digitsAndPunctuation = /[ -~¡-¿×÷\u00a0‐-‧‰′″‹›€№™−ʼ]/u;

const letters = Array.from({ length: 0x20000 }, (_, code) => String.fromCodePoint(code))
  .filter((it) => alphabets.test(it) || digitsAndPunctuation.test(it));

// An accent can also be typed after its letter.
const samples = [...new Set([...letters, ...letters.map((it) => it.normalize("NFD"))])];
const capitals = [...new Set(samples.map((it) => it.toUpperCase()))];

// Runs in the page, where the texts get a sheet's real styles. Widths are for a size of 100.
function measure(style, texts) {
  const model = document.querySelector(".sheet .text-title");
  const elements = texts.map((text) => {
    const element = model.cloneNode();
    element.classList.replace("text-title", `text-${style}`);
    element.setAttribute("font-size", 100);
    element.style.whiteSpace = "pre";
    element.textContent = text;
    return element;
  });

  model.after(...elements);
  const widths = elements.map((it) => it.getComputedTextLength());
  for (const element of elements) element.remove();
  return widths;
}

// Asks sketch.tests which of the texts are wider than the drawing expects.
async function checkStyle(tab, style, texts) {
  const widths = await tab.run(measure, style, texts);
  assert.ok(widths[texts.indexOf("W")] > 90, "nothing was measured");
  const measured = texts.map((text, i) => [[...text].map((it) => it.codePointAt(0)), widths[i]]);
  const input = `too_wide(:${style}, \`${JSON.stringify(measured)}\`)`;
  const reply = execFileSync("stet", ["eval", "--json", "site/src/drawing/sketch.stet"], { input });
  const [found] = JSON.parse(reply).lines[0].cases[0].results;
  assert.equal(found, "[]", `In the style "${style}", these are too wide: ${found}`);
}

await withSite(async (openTab) => {
  const tab = await openTab();
  await tab.waitUntil(() => document.querySelector(".face-serif .text-title") !== null);
  for (const style of ["entry", "figure", "title"]) await checkStyle(tab, style, samples);
  await checkStyle(tab, "caption", capitals);

  await type(tab, "Lettering", "Modern");
  await tab.waitUntil(() => document.querySelector(".face-sans .text-title") !== null);
  await checkStyle(tab, "title", samples);
});
