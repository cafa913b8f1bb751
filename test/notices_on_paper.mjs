#!/usr/bin/env node
// Prints to real PDFs while notices show, which must add nothing to them.
import assert from "node:assert/strict";
import { withSite } from "./support/chromium.mjs";
import { readPdf } from "./support/pdf.mjs";
import { chooseDates, click, confirmPrinting, type } from "./support/planner.mjs";

const [a5, a4] = ["148x210", "297x210"];
const sizesOf = (sides) => sides.map((it) => `${Math.round(it.width)}x${Math.round(it.height)}`);

function showsNotice(text) {
  const notices = document.querySelector("#notices");
  return notices?.checkVisibility() && notices.innerText.includes(text);
}

function refuseSaves() {
  IDBObjectStore.prototype.put = Storage.prototype.setItem = () => {
    throw new DOMException("The storage is full.", "QuotaExceededError");
  };
}

async function failToSave(tab) {
  await tab.run(refuseSaves);
  await click(tab, "Forest");
  await tab.waitUntil(showsNotice, "couldn't be saved");
}

async function print(tab, format, first, last) {
  await click(tab, "Print…");
  await type(tab, "From page", `${first}`);
  await type(tab, "To page", `${last}`);
  await click(tab, format);
  return confirmPrinting(tab);
}

async function checkFailedSave(tab) {
  await chooseDates(tab, "2027-01-01", "2027-12-31");
  await failToSave(tab);
  assert.deepEqual(sizesOf(await print(tab, "Pages in order", 89, 100)), Array(12).fill(a5));
  assert.deepEqual(sizesOf(await print(tab, "Folded booklets", 89, 100)), Array(6).fill(a4));
  assert.deepEqual(sizesOf(await print(tab, "Pages in order", 1, 136)), Array(136).fill(a5));
  assert.deepEqual(sizesOf(readPdf(await tab.printToPdf())), Array(136).fill(a5));
  await tab.waitUntil(showsNotice, "couldn't be saved");
}

await withSite(async (openTab) => {
  await checkFailedSave(await openTab());
});
