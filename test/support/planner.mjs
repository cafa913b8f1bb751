// Works the page's controls, which are found by their labels, and reads what it prints.
import { readPdf } from "./pdf.mjs";

// These two run in the page.
function findControl(label) {
  const isNamed = (it) =>
    (it.ariaLabel ?? [...it.childNodes].map((node) => node.nodeValue).join("")).trim() === label;
  const named = [...document.querySelectorAll("button, label, input")].find(isNamed);
  return named?.control ?? named;
}

function useControl(control, value) {
  if (value === null) {
    control.click();
  } else {
    control.value = [...(control.options ?? [])].find((it) => it.text === value)?.value ?? value;
    for (const type of ["input", "change", "blur"]) {
      control.dispatchEvent(new Event(type, { bubbles: true }));
    }
  }
}

// Waits for a control, and then calls a function on it in the page.
export async function withControl(tab, label, code, ...values) {
  await tab.waitUntil(`(label) => (${findControl})(label) !== undefined`, label);
  const call = `(label, ...values) => (${code})((${findControl})(label), ...values)`;
  return tab.run(call, label, ...values);
}

export const click = (tab, label) => withControl(tab, label, useControl, null);
export const type = (tab, label, value) => withControl(tab, label, useControl, value);
export const valueOf = (tab, label) => withControl(tab, label, (control) => control.value);

export async function chooseDates(tab, first, last) {
  await type(tab, "First day", first);
  await type(tab, "Last day", last);
}

// A headless browser has no print dialog, so this waits for the page to ask for one.
export async function confirmPrinting(tab) {
  await tab.run(() => {
    window.hasAskedToPrint = false;
    window.print = () => { window.hasAskedToPrint = true; };
  });

  await click(tab, "Print or save as PDF");
  await tab.waitUntil(() => window.hasAskedToPrint);
  return readPdf(await tab.printToPdf());
}

// Opens the print dialog and fills it in. With no first and last page, it keeps the whole book.
export async function choosePrinting(tab, format, first, last) {
  await click(tab, "Print…");
  if (first !== undefined) {
    await type(tab, "From page", `${first}`);
    await type(tab, "To page", `${last}`);
  }

  await click(tab, format);
}

export async function printAs(tab, format, first, last) {
  await choosePrinting(tab, format, first, last);
  return confirmPrinting(tab);
}

// The page numbers on a side of paper, from left to right. Nothing else at its foot is all digits.
export function foliosOn(side) {
  const folios = side.texts.filter((it) => it.y > side.height - 10 && /^\d+$/.test(it.text));
  return folios.sort((a, b) => a.x - b.x);
}
