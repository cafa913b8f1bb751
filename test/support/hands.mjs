// A real mouse and real keys. Only these reach a date field's parts, or the browser's own Undo.
import { withControl } from "./planner.mjs";

const namedKeys = { Backspace: 8, Tab: 9, ArrowUp: 38, ArrowRight: 39, ArrowDown: 40 };
const modifierBits = { ctrl: 2, shift: 8 };

// A date field is clicked on its first part, which is the month.
function spotOn(control) {
  control.scrollIntoView({ block: "nearest" });
  const { x, y, width, height } = control.getBoundingClientRect();
  return { x: x + (control.type === "date" ? 18 : width / 2), y: y + height / 2 };
}

export async function clickOn(tab, label) {
  const spot = await withControl(tab, label, spotOn);
  for (const type of ["mousePressed", "mouseReleased"]) {
    await tab.command("Input.dispatchMouseEvent", { type, ...spot, button: "left", clickCount: 1 });
  }
}

// Presses a key such as "7", "Backspace" or "ctrl+shift+z".
export async function press(tab, chord) {
  const held = chord.split("+");
  const name = held.pop();
  const event = {
    key: held.includes("shift") && name.length === 1 ? name.toUpperCase() : name,
    modifiers: held.reduce((bits, it) => bits | modifierBits[it], 0),
    windowsVirtualKeyCode: namedKeys[name] ?? name.toUpperCase().charCodeAt(0),
  };

  const text = held.length === 0 && name.length === 1 ? name : undefined;
  await tab.command("Input.dispatchKeyEvent", { type: "keyDown", ...event, text });
  await tab.command("Input.dispatchKeyEvent", { type: "keyUp", ...event });
}

export async function pressEach(tab, keys) {
  for (const key of keys) await press(tab, key);
}
