#!/usr/bin/env node
// Prints to real PDFs while notices show, which must add nothing to them.
import assert from "node:assert/strict";
import { isDeepStrictEqual } from "node:util";
import { withSite } from "./support/chromium.mjs";
import { clickOn, press } from "./support/hands.mjs";
import { readPdf } from "./support/pdf.mjs";
import { chooseDates, click, printAs } from "./support/planner.mjs";

const [a5, a4] = ["148x210", "297x210"];
const sizesOf = (sides) => sides.map((it) => `${Math.round(it.width)}x${Math.round(it.height)}`);

function showsNotice(text) {
  const notices = document.querySelector("#notices");
  return notices?.checkVisibility() && notices.innerText.includes(text);
}

function refuseSaves() {
  IDBObjectStore.prototype.put = Storage.prototype.setItem = () => {
    throw new DOMException("The storage is full.", "QuotaExceededError");
  };
}

async function failToSave(tab) {
  await tab.run(refuseSaves);
  await click(tab, "Forest");
  await tab.waitUntil(showsNotice, "couldn't be saved");
}

async function checkFailedSave(tab) {
  await chooseDates(tab, "2027-01-01", "2027-12-31");
  await failToSave(tab);
  assert.deepEqual(sizesOf(await printAs(tab, "Pages in order", 89, 100)), Array(12).fill(a5));
  assert.deepEqual(sizesOf(await printAs(tab, "Folded booklets", 89, 100)), Array(6).fill(a4));
  assert.deepEqual(sizesOf(await printAs(tab, "Pages in order", 1, 136)), Array(136).fill(a5));
  assert.deepEqual(sizesOf(readPdf(await tab.printToPdf())), Array(136).fill(a5));
  await tab.waitUntil(showsNotice, "couldn't be saved");
}

// This stands for any notice that Stet, or a later change, might put beside the printout.
function addStrangers() {
  const root = document.querySelector(".studio").parentElement;
  for (const parent of [document.body, root]) {
    for (const place of ["prepend", "append"]) {
      const [plain, floating] = [document.createElement("p"), document.createElement("p")];
      [plain.textContent, floating.textContent, floating.popover] = ["Plain", "Floating", "manual"];
      parent[place](plain, floating);
      floating.showPopover();
    }
  }
}

async function leaveHalfADate(tab) {
  await clickOn(tab, "Last day");
  await press(tab, "Backspace");
  await clickOn(tab, "Cover title");
  await tab.waitUntil(showsNotice, "Last day");
}

async function failToSaveAndAsk(tab) {
  await failToSave(tab);
  await click(tab, "Start over");
}

async function failToSaveInANarrowWindow(tab) {
  const size = { width: 360, height: 640, deviceScaleFactor: 1, mobile: false };
  await tab.command("Emulation.setDeviceMetricsOverride", size);
  await failToSave(tab);
}

const disturbances = {
  failToSave,
  failToSaveAndAsk,
  failToSaveInANarrowWindow,
  leaveHalfADate,
  addStrangers: (tab) => tab.run(addStrangers),
};

// The browser's own Print command comes first, while any dialog is still open. Printing from the
// dialog always has a toast showing.
async function printoutsAfter(tab, disturb) {
  await chooseDates(tab, "2027-05-24", "2027-06-06");
  await disturb(tab);
  const printouts = [readPdf(await tab.printToPdf())];
  if (await tab.run(() => document.querySelector("dialog") !== null)) await click(tab, "Cancel");
  for (const format of ["Pages in order", "Folded booklets"]) {
    printouts.push(await printAs(tab, format, 4, 9));
  }

  const wordsOn = (side) => side.texts.map((it) => it.text).join(" ");
  return printouts.map((sides) => [sizesOf(sides), sides.map(wordsOn)]);
}

await withSite(async (openTab) => {
  const quiet = await printoutsAfter(await openTab(), () => {});
  assert.deepEqual(quiet.map(([sizes]) => sizes.length), [12, 7, 4]);
  const spoiled = [];
  for (const [name, disturb] of Object.entries(disturbances)) {
    const printouts = await printoutsAfter(await openTab(), disturb);
    if (!isDeepStrictEqual(printouts, quiet)) spoiled.push(name);
  }

  assert.deepEqual(spoiled, [], `These changed a printout: ${spoiled.join(", ")}`);
  await checkFailedSave(await openTab());
});
