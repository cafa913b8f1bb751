#!/usr/bin/env node
// Types dates by real keys, month first, and takes them back.
import assert from "node:assert/strict";
import { setTimeout as sleep } from "node:timers/promises";
import { isDeepStrictEqual } from "node:util";
import { withSite } from "./support/chromium.mjs";
import { clickOn, press, pressEach } from "./support/hands.mjs";
import { chooseDates, type, valueOf } from "./support/planner.mjs";

const year = {
  title: "Anna 2027",
  first: "2027-01-01",
  last: "2027-12-31",
  days: 365,
  ink: "Brick",
  hasWarning: false,
};

const toOctober = { ...year, last: "2027-10-31", days: 304 };

async function shown(tab) {
  return {
    title: await valueOf(tab, "Cover title"),
    first: await valueOf(tab, "First day"),
    last: await valueOf(tab, "Last day"),
    ...(await tab.run(() => ({
      days: Number(document.querySelector(".totals dd").innerText),
      ink: document.querySelector(".inks [aria-pressed=true]").ariaLabel,
      hasWarning: document.querySelector(".panel .alert") !== null,
    }))),
  };
}

async function comesToShow(tab, wanted) {
  for (let tries = 0; tries < 200 && !isDeepStrictEqual(await shown(tab), wanted); tries++) {
    await sleep(50);
  }

  assert.deepEqual(await shown(tab), wanted);
}

// A date that's left in a field would reach the book after a pause.
async function staysShowing(tab, wanted) {
  await sleep(2000);
  assert.deepEqual(await shown(tab), wanted);
}

async function typeIn(tab, label, keys) {
  await clickOn(tab, label);
  await pressEach(tab, keys);
}

async function aDateThatTheBookFollowed(tab) {
  await typeIn(tab, "Last day", "10");
  await comesToShow(tab, toOctober);
  await press(tab, "ctrl+z");
  await staysShowing(tab, year);
  await press(tab, "ctrl+shift+z");
  await staysShowing(tab, toOctober);
  await tab.command("Page.reload");
  await staysShowing(tab, toOctober);
}

async function aDateJustTypedAndOneRefused(tab) {
  await typeIn(tab, "Last day", ["1", "0", "ctrl+z"]);
  await staysShowing(tab, year);
  await typeIn(tab, "First day", "09012028");
  await comesToShow(tab, { ...year, first: "2028-09-01", hasWarning: true });
  await press(tab, "ctrl+z");
  await staysShowing(tab, year);
}

async function nothingTyped(tab) {
  await clickOn(tab, "Forest");
  await comesToShow(tab, { ...year, ink: "Forest" });
  await typeIn(tab, "First day", ["ctrl+z"]);
  await staysShowing(tab, year);
}

async function aKeyEverySecond(tab) {
  const toNextNovember = { ...year, last: "2028-11-15", days: 685 };
  await clickOn(tab, "Last day");
  for (const key of "11152028") {
    await press(tab, key);
    await sleep(1100);
  }

  await comesToShow(tab, toNextNovember);
  await clickOn(tab, "Undo");
  await comesToShow(tab, year);
  await clickOn(tab, "Redo");
  await comesToShow(tab, toNextNovember);
}

// Some of these leave the field with no date, and some with the date that it had.
async function anyKeys(tab) {
  const typings = ["1", "0", "01", "0131", "02302", ["Backspace"], ["ArrowUp", "ArrowRight", "7"]];
  for (const label of ["First day", "Last day"]) {
    for (const keys of typings) {
      await typeIn(tab, label, [...keys, "ctrl+z"]);
      await comesToShow(tab, year);
    }
  }

  await staysShowing(tab, year);
}

// No event tells of keys that leave a date unfinished, so this types the rest of it afterward.
async function aFieldThatWasBlank(tab) {
  const blank = { ...year, last: "", hasWarning: true };
  await type(tab, "Last day", "");
  await typeIn(tab, "Last day", [..."1031", "ctrl+z"]);
  await staysShowing(tab, blank);
  await pressEach(tab, "2027");
  await staysShowing(tab, blank);
}

async function typingAgain(tab) {
  await typeIn(tab, "First day", ["1", "ctrl+z", ..."03"]);
  await comesToShow(tab, { ...year, first: "2027-03-01", days: 306 });
  await press(tab, "ctrl+z");
  await staysShowing(tab, year);
}

async function oneFieldAndThenTheOther(tab) {
  await typeIn(tab, "First day", "03");
  await typeIn(tab, "Last day", "10");
  await comesToShow(tab, { ...toOctober, first: "2027-03-01", days: 245 });
  await press(tab, "ctrl+z");
  await staysShowing(tab, { ...year, first: "2027-03-01", days: 306 });
  await press(tab, "ctrl+z");
  await staysShowing(tab, year);
}

const cases = [
  aDateThatTheBookFollowed,
  aDateJustTypedAndOneRefused,
  nothingTyped,
  aKeyEverySecond,
  anyKeys,
  aFieldThatWasBlank,
  typingAgain,
  oneFieldAndThenTheOther,
];

await withSite(async (openTab) => {
  for (const check of cases) {
    console.log(check.name);
    const tab = await openTab();
    await chooseDates(tab, year.first, year.last);
    await typeIn(tab, "Cover title", ["ctrl+a", ...year.title]);
    await check(tab);
  }
});
