#!/usr/bin/env node
// Prints 2027 by the browser's own Print command, and checks the spec's three rules on the PDF.
import assert from "node:assert/strict";
import { withSite } from "./support/chromium.mjs";
import { readPdf } from "./support/pdf.mjs";
import { chooseDates, foliosOn } from "./support/planner.mjs";

const year = Array.from({ length: 365 }, (_, i) => new Date(Date.UTC(2027, 0, i + 1)));

// Dates are told from other numbers by the size of their type.
const [weeklyDate, calendarDate] = [4.4, 3.4];

function datesOn(page, size) {
  return page.texts.filter((it) => Math.abs(it.size - size) < 0.02 && /^\d+$/.test(it.text));
}

function checkEachPage(pages) {
  assert.equal(pages.length, 136);
  pages.forEach((page, i) => {
    assert.deepEqual(foliosOn(page).map((it) => it.text), i === 0 ? [] : [`${i + 1}`]);
    assert.deepEqual(page.texts.filter((it) => it.lightness > 0.7), [], "some text is too pale");
    const references = page.texts.flatMap((it) => it.text.match(/p\. (\d+)$/)?.[1] ?? []);
    assert.deepEqual(page.links, references.map(Number), `the links on page ${i + 1}`);
  });
}

// Each left page with the one that faces it, if they have dates of this size.
function spreadsWith(size, pages) {
  const spreads = [];
  for (let number = 2; number < pages.length; number += 2) {
    const [left, right] = pages.slice(number - 1);
    const dates = [...datesOn(left, size), ...datesOn(right, size)];
    if (dates.length > 0) spreads.push({ number, left, dates });
  }

  return spreads;
}

function checkWeeksAndMonths(pages) {
  // A layout that started on a right page would lie across two spreads.
  const [weeks, months] = [spreadsWith(weeklyDate, pages), spreadsWith(calendarDate, pages)];
  assert.deepEqual([weeks.length, months.length], [53, 12]);

  const printed = weeks.flatMap((week) => week.dates.map((it) => ({ text: it.text, week })));
  assert.deepEqual(printed.map((it) => it.text), year.map((date) => `${date.getUTCDate()}`));

  // The reference in a date's row, which is set a little below it, leads to that date's week.
  year.forEach((date, i) => {
    const { left, dates } = months[date.getUTCMonth()];
    const { y } = dates.find((it) => it.text === `${date.getUTCDate()}`);
    const inRow = left.texts.filter((it) => it.text.startsWith("p. ") && Math.abs(it.y - y) < 5);
    const day = date.toISOString().slice(0, 10);
    assert.deepEqual([day, ...inRow.map((it) => it.text)], [day, `p. ${printed[i].week.number}`]);
  });
}

await withSite(async (openTab) => {
  const tab = await openTab();
  await chooseDates(tab, "2027-01-01", "2027-12-31");
  const pages = readPdf(await tab.printToPdf());
  checkEachPage(pages);
  checkWeeksAndMonths(pages);
});
