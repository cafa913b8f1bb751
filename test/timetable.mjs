#!/usr/bin/env node
// Enters a timetable for the longest book, and checks the print dialog's warning, and the number of
// lessons that the Entries panel gives, against the pages that go to the printer.
import assert from "node:assert/strict";
import { withSite } from "./support/chromium.mjs";
import { chooseDates, click, type } from "./support/planner.mjs";

async function addEntry(tab, fields, weekdays = []) {
  await click(tab, "Add an entry");
  await click(tab, "Add times, dates or breaks");
  for (const [label, value] of Object.entries(fields)) await type(tab, label, value);
  for (const weekday of weekdays) await click(tab, weekday);
  await click(tab, "Save entry");
  await tab.waitUntil(() => document.querySelector("dialog") === null);
}

async function enterTimetable(tab) {
  await chooseDates(tab, "2027-01-01", "2029-12-31");
  for (const label of ["Daily pages", "Layouts", "Columns", "Entries"]) await click(tab, label);
  const lesson = { Repeats: "Every week", "Start time": "16:30", "End time": "17:15" };
  const swimming = { Name: "Swimming", ...lesson, Breaks: "Skips breaks" };
  await addEntry(tab, swimming, ["Monday", "Friday"]);
  for (const Name of ["Choir", "Chess"]) {
    await addEntry(tab, { Name, ...lesson, "First date": "2029-01-01" }, ["Friday"]);
  }

  const summer = { "First date": "2029-07-02", "Last date": "2029-08-26" };
  await addEntry(tab, { Name: "Summer", Repeats: "Several days", ...summer, Breaks: "Is a break" });
}

// Runs in the page, and gives the entries' lines on each page of the printout.
function printedLines() {
  const linesOn = (side) => [...side.querySelectorAll(".text-entry")].map((it) => it.textContent);
  return [...document.querySelectorAll(".printed-side")].map(linesOn);
}

await withSite(async (openTab) => {
  const tab = await openTab();
  await enterTimetable(tab);

  // The three years have 157 Mondays and 157 Fridays, and the summer takes eight of each.
  const times = await tab.run(() => document.querySelectorAll(".times")[4].textContent);
  assert.equal(times, "298 times");

  await tab.run(() => { window.print = () => { window.hasAskedToPrint = true; }; });
  await click(tab, "Print…");
  await tab.waitUntil(() => document.querySelector(".crowded") !== null);
  const warning = await tab.run(() => document.querySelector(".crowded").textContent);
  await click(tab, "Print or save as PDF");
  await tab.waitUntil(() => window.hasAskedToPrint);

  // Three lessons crowd a row of Columns, on the 44 Fridays of 2029 that aren't in the summer.
  const pages = await tab.run(printedLines);
  const crowded = pages.flatMap((lines, i) => (lines.includes("+2 more") ? [i + 1] : []));
  assert.deepEqual([pages.length, crowded.length], [1648, 44]);
  assert.match(warning, new RegExp(`^44 pages have .*Turn to page ${crowded[0]}$`));

  // Each lesson is on its month's calendar, its week and its own day.
  assert.equal(pages.flat().filter((line) => line === "16:30 Swimming").length, 3 * 298);
});
