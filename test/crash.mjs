#!/usr/bin/env node
// Kills the browser a few seconds after an edit, and looks for that edit on the next visit.
import { setTimeout as sleep } from "node:timers/promises";
import { withSite } from "./support/chromium.mjs";
import { type } from "./support/planner.mjs";

const hasField = (text) => [...document.querySelectorAll("input")].some((it) => it.value === text);

await withSite(async (openTab, crash) => {
  const before = await openTab({ isPrivate: false });

  // Chromium writes localStorage to disk five seconds after its first change, and then seldom.
  for (const title of ["First thoughts", "Second thoughts"]) {
    await type(before, "Cover title", title);
    await sleep(7000);
  }

  await crash();
  const after = await openTab({ isPrivate: false });
  await after.waitUntil(hasField, "Second thoughts");
});
