// Works the page's controls, which are found by their labels, and reads what it prints.
import { readPdf } from "./pdf.mjs";

function useControl(label, value) {
  const isNamed = (it) =>
    (it.ariaLabel ?? [...it.childNodes].map((node) => node.nodeValue).join("")).trim() === label;
  const named = [...document.querySelectorAll("button, label, input")].find(isNamed);
  if (!named) return false;

  const control = named.control ?? named;
  if (value === null) {
    control.click();
  } else {
    control.value = [...(control.options ?? [])].find((it) => it.text === value)?.value ?? value;
    for (const type of ["input", "change", "blur"]) {
      control.dispatchEvent(new Event(type, { bubbles: true }));
    }
  }

  return true;
}

export const click = (tab, label) => tab.waitUntil(useControl, label, null);
export const type = (tab, label, value) => tab.waitUntil(useControl, label, value);

export async function chooseDates(tab, first, last) {
  await type(tab, "First day", first);
  await type(tab, "Last day", last);
}

// A headless browser has no print dialog, so this waits for the page to ask for one.
export async function confirmPrinting(tab) {
  await tab.run(() => {
    window.hasAskedToPrint = false;
    window.print = () => { window.hasAskedToPrint = true; };
  });

  await click(tab, "Print or save as PDF");
  await tab.waitUntil(() => window.hasAskedToPrint);
  return readPdf(await tab.printToPdf());
}

export async function printAs(tab, format) {
  for (const label of ["Print…", format]) await click(tab, label);
  return confirmPrinting(tab);
}

// The page numbers on a side of paper, from left to right. Nothing else at its foot is all digits.
export function foliosOn(side) {
  const folios = side.texts.filter((it) => it.y > side.height - 10 && /^\d+$/.test(it.text));
  return folios.sort((a, b) => a.x - b.x);
}
