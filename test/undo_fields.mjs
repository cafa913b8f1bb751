#!/usr/bin/env node
// The browser has one Undo for all of a page's text fields. This types in each field in turn, and
// checks that no key for undoing or redoing reaches that typing from any other.
import assert from "node:assert/strict";
import { withSite } from "./support/chromium.mjs";
import { clickOn, press, pressEach } from "./support/hands.mjs";
import { click, valueOf } from "./support/planner.mjs";

// The clicks that lead to each screen that has a text field.
const screens = [
  ["Book"],
  ["Layouts", "Habit grid: Habits block"],
  ["Entries", "Edit Payday", "Add times, dates or breaks"],
  ["Print…"],
];

// Outside a dialog, a key that isn't in a field is the page's own Undo.
function findFields() {
  const dialog = document.querySelector("dialog");
  const kinds = "textarea, [type=date], input:not([type])";
  return [...(dialog ?? document).querySelectorAll(dialog ? "input, select" : kinds)].map((it) => {
    it.id ||= `field-${Math.random()}`;
    const name = it.ariaLabel ?? it.labels[0].innerText;
    return { id: it.id, name, isText: it.type.startsWith("text"), isDate: it.type === "date" };
  });
}

const focus = (tab, field) => tab.run((id) => document.getElementById(id).focus(), field.id);
const read = (tab, field) => tab.run((id) => document.getElementById(id).value, field.id);

async function checkPair(tab, typedIn, other) {
  for (const key of ["ctrl+z", "ctrl+shift+z", "ctrl+y"]) {
    await focus(tab, typedIn);
    await press(tab, "7");
    const typed = await read(tab, typedIn);
    if (key !== "ctrl+z") {
      await press(tab, "ctrl+z");
      assert.notEqual(await read(tab, typedIn), typed, `${typedIn.name} has its own Undo`);
    }

    const leftWith = await read(tab, typedIn);
    await focus(tab, other);

    // With nothing typed in it, the book's date field would undo the latest change, as it should.
    if (other.isDate) await press(tab, "ArrowDown");
    await press(tab, key);
    assert.equal(await read(tab, typedIn), leftWith, `${typedIn.name}, at ${key} in ${other.name}`);
  }
}

async function checkBehindDialog(tab) {
  await clickOn(tab, "Cover title");
  await pressEach(tab, ["ctrl+a", ..."Anna"]);
  await click(tab, "Print…");
  for (const field of await tab.run(findFields)) {
    await focus(tab, field);
    await press(tab, "ctrl+z");
    assert.equal(await valueOf(tab, "Cover title"), "Anna", `the title, from ${field.name}`);
  }
}

await withSite(async (openTab) => {
  for (const clicks of screens) {
    const tab = await openTab();
    for (const label of clicks) await click(tab, label);
    const fields = await tab.run(findFields);
    assert.ok(fields.length > 1 && fields.some((it) => it.isText), `the fields after ${clicks}`);
    for (const typedIn of fields.filter((it) => it.isText)) {
      const others = fields.filter((it) => it !== typedIn);
      for (const other of others) await checkPair(tab, typedIn, other);
    }
  }

  await checkBehindDialog(await openTab());
});
