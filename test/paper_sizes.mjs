#!/usr/bin/env node
// Prints a 12-page book to a real PDF, on each paper and in each format, and measures it.
import assert from "node:assert/strict";
import { withSite } from "./support/chromium.mjs";
import { chooseDates, foliosOn, printAs, type } from "./support/planner.mjs";

// The standard sizes in millimeters. A booklet's sheet is the next size up, on its side.
const papers = [
  { name: "A5", page: [148, 210], sheet: [297, 210] },
  { name: "Half Letter", page: [139.7, 215.9], sheet: [279.4, 215.9] },
  { name: "A4", page: [210, 297], sheet: [420, 297] },
  { name: "Letter", page: [215.9, 279.4], sheet: [431.8, 279.4] },
];

// The numbers on each side. The cover, which is page 1, shows none.
const inOrder = ["", "2", "3", "4", "5", "6", "7", "8", "9", "10", "11", "12"];
const folded = ["12", "2 11", "10 3", "4 9", "8 5", "6 7"];

// Chromium rounds a paper's size to whole points and pixels.
function assertNear(actual, expected, what) {
  assert.ok(Math.abs(actual - expected) < 0.5, `${what} is ${actual} mm, and not ${expected}`);
}

function checkSides(sides, numbers, [width, height], [pageWidth], pagesPerSide) {
  assert.deepEqual(sides.map((side) => foliosOn(side).map((it) => it.text).join(" ")), numbers);
  for (const side of sides) {
    assertNear(side.width, width, "the paper's width");
    assertNear(side.height, height, "the paper's height");

    // A left page's number is in its corner, unless the page has been shrunk or shifted.
    const leftEdge = (width - pagesPerSide * pageWidth) / 2;
    for (const folio of foliosOn(side).filter((it) => it.text % 2 === 0)) {
      assertNear(folio.x - leftEdge, 11.5, `the margin beside ${folio.text}`);
      assertNear(height - folio.y, 8, `the margin below ${folio.text}`);
    }
  }
}

await withSite(async (openTab) => {
  for (const { name, page, sheet } of papers) {
    console.log(name);
    const tab = await openTab();
    await chooseDates(tab, "2027-05-24", "2027-06-06");
    await type(tab, "Page size", name);
    checkSides(await printAs(tab, "Pages in order"), inOrder, page, page, 1);

    const booklet = await printAs(tab, "Folded booklets");
    checkSides(booklet, folded, sheet, page, 2);

    // In the middle of the booklet, page 7 starts from the fold.
    const reference = booklet.at(-1).texts.findLast((it) => it.text === "May p. 4");
    assertNear(reference.x - sheet[0] / 2, 12.5, "the margin at the fold");
  }
});
