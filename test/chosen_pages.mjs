#!/usr/bin/env node
// Prints parts of a book to real PDFs, and compares them with the whole book and with the dialog's
// count of sheets.
import assert from "node:assert/strict";
import { withSite } from "./support/chromium.mjs";
import { readPdf } from "./support/pdf.mjs";
import {
  chooseDates, choosePrinting, click, confirmPrinting, foliosOn,
} from "./support/planner.mjs";

const blank = null;
const numbers = (first, last) => Array.from({ length: last - first + 1 }, (_, i) => first + i);

// An A5 page is 148 millimeters wide, and two of them are centered on 297.
const halves = [0.5, 148.5];

async function printAndCheckSheets(tab, format, first, last) {
  await choosePrinting(tab, format, first, last);
  const count = await tab.run(() => document.querySelector(".choice :checked + * small").innerText);
  const sides = await confirmPrinting(tab);
  assert.equal(Math.ceil(sides.length / 2), parseInt(count), `the sheets for ${first} to ${last}`);
  return sides;
}

// Chromium rounds a paper's size, which can move all that's on it by a little.
function assertSameTexts(found, wanted, what) {
  assert.deepEqual(found.map((it) => it.text), wanted.map((it) => it.text), what);
  found.forEach((text, i) => {
    for (const [key, slack] of Object.entries({ x: 0.5, y: 0.5, size: 0.01, lightness: 0 })) {
      assert.ok(Math.abs(text[key] - wanted[i][key]) <= slack, `${key} of ${text.text}, ${what}`);
    }
  });
}

async function checkInOrder(tab, book, first, last, wanted) {
  const sides = await printAndCheckSheets(tab, "Pages in order", first, last);
  assert.equal(sides.length, wanted.length);
  sides.forEach((side, i) => {
    const { texts, links } = wanted[i] === blank ? { texts: [], links: [] } : book[wanted[i] - 1];
    assert.deepEqual([side.width, side.height], [book[0].width, book[0].height]);
    assertSameTexts(side.texts, texts, `on side ${i + 1} of ${first} to ${last}`);
    assert.deepEqual(side.links.map((it) => wanted[it - 1]), links.filter((it) => wanted.includes(it)));
  });

  return sides;
}

async function checkFolded(tab, book, first, last, wanted) {
  const sides = await printAndCheckSheets(tab, "Folded booklets", first, last);
  assert.equal(sides.length, wanted.length);
  sides.forEach((side, i) => {
    const texts = wanted[i].flatMap((page, half) =>
      page === blank ? [] : book[page - 1].texts.map((it) => ({ ...it, x: it.x + halves[half] })));
    assert.deepEqual([Math.round(side.width), Math.round(side.height), side.links], [297, 210, []]);
    assertSameTexts(side.texts, texts, `on side ${i + 1} of ${first} to ${last}, folded`);
  });
}

async function checkYear(tab) {
  await chooseDates(tab, "2027-01-01", "2027-12-31");
  const book = readPdf(await tab.printToPdf());

  const september = (await checkInOrder(tab, book, 89, 100, numbers(89, 100)))[1];
  assert.deepEqual(september.links.map((it) => 88 + it), [92, 94, 96, 98, 100]);
  assert.equal(readPdf(await tab.printToPdf()).length, 136, "the browser's own Print command");
  await checkInOrder(tab, book, 90, 93, [blank, 90, 91, 92, 93]);
  await checkInOrder(tab, book, 136, 136, [blank, 136]);
  await checkInOrder(tab, book, 1, 1, [1]);

  const oneBooklet = [[100, 89], [90, 99], [98, 91], [92, 97], [96, 93], [94, 95]];
  await checkFolded(tab, book, 89, 100, oneBooklet);
  await checkFolded(tab, book, 90, 93, [[blank, blank], [90, blank], [blank, 91], [92, 93]]);
  await checkFolded(tab, book, 1, 1, [[blank, 1], [blank, blank]]);
}

async function checkLongestBook(tab) {
  await chooseDates(tab, "2027-01-01", "2029-12-31");
  await click(tab, "Daily pages");
  const sides = await printAndCheckSheets(tab, "Pages in order", 1600, 1648);
  const folios = sides.map((side) => foliosOn(side).map((it) => Number(it.text)));
  assert.deepEqual(folios, [[], ...numbers(1600, 1648).map((it) => [it])]);
}

await withSite(async (openTab) => {
  await checkYear(await openTab());
  await checkLongestBook(await openTab());
});
