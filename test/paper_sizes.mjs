#!/usr/bin/env node
// Prints a 12-page book to a real PDF, on each paper and in each format, and measures it.
// It also measures what the browser's own Print command gives.
import assert from "node:assert/strict";
import { withSite } from "./support/chromium.mjs";
import { readPdf } from "./support/pdf.mjs";
import { chooseDates, choosePrinting, click, foliosOn, printAs, type } from "./support/planner.mjs";

// The standard sizes in millimeters. A booklet's sheet is the next size up, on its side.
const papers = [
  { name: "A5", page: [148, 210], sheet: [297, 210] },
  { name: "Half Letter", page: [139.7, 215.9], sheet: [279.4, 215.9] },
  { name: "A4", page: [210, 297], sheet: [420, 297] },
  { name: "Letter", page: [215.9, 279.4], sheet: [431.8, 279.4] },
];

// The numbers on each side. The cover, which is page 1, shows none.
const inOrder = ["", "2", "3", "4", "5", "6", "7", "8", "9", "10", "11", "12"];
const folded = ["12", "2 11", "10 3", "4 9", "8 5", "6 7"];

// Chromium rounds a paper's size to whole points and pixels.
function assertNear(actual, expected, what) {
  assert.ok(Math.abs(actual - expected) < 0.5, `${what} is ${actual} mm, and not ${expected}`);
}

function assertSize(side, [width, height]) {
  assertNear(side.width, width, "the paper's width");
  assertNear(side.height, height, "the paper's height");
}

function checkSides(sides, numbers, [width, height], [pageWidth], pagesPerSide) {
  assert.deepEqual(sides.map((side) => foliosOn(side).map((it) => it.text).join(" ")), numbers);
  for (const side of sides) {
    assertSize(side, [width, height]);

    // A left page's number is in its corner, unless the page has been shrunk or shifted.
    const leftEdge = (width - pagesPerSide * pageWidth) / 2;
    for (const folio of foliosOn(side).filter((it) => it.text % 2 === 0)) {
      assertNear(folio.x - leftEdge, 11.5, `the margin beside ${folio.text}`);
      assertNear(height - folio.y, 8, `the margin below ${folio.text}`);
    }
  }
}

async function checkOwnPrintCommand(tab, count, paper) {
  const sides = readPdf(await tab.printToPdf());
  assert.equal(sides.length, count);
  for (const side of sides) assertSize(side, paper);
}

async function checkFormatOutlastsCancel(tab) {
  const [a5] = papers;
  await chooseDates(tab, "2027-01-01", "2027-12-31");
  await choosePrinting(tab, "Folded booklets");
  await click(tab, "Cancel");
  await checkOwnPrintCommand(tab, 68, a5.sheet);

  // The mark tells the old page from the reloaded one.
  await tab.run(() => { window.isOldPage = true; });
  await tab.command("Page.reload");
  await tab.waitUntil(() => !window.isOldPage && document.querySelector(".sheet") !== null);
  await checkOwnPrintCommand(tab, 136, a5.page);
}

await withSite(async (openTab) => {
  for (const { name, page, sheet } of papers) {
    console.log(name);
    const tab = await openTab();
    await chooseDates(tab, "2027-05-24", "2027-06-06");
    await type(tab, "Page size", name);
    checkSides(await printAs(tab, "Pages in order"), inOrder, page, page, 1);

    const booklet = await printAs(tab, "Folded booklets");
    checkSides(booklet, folded, sheet, page, 2);

    // In the middle of the booklet, page 7 starts from the fold.
    const reference = booklet.at(-1).texts.findLast((it) => it.text === "May p. 4");
    assertNear(reference.x - sheet[0] / 2, 12.5, "the margin at the fold");
  }

  await checkFormatOutlastsCancel(await openTab());
});
