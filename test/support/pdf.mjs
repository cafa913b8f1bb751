// Reads as much of a PDF as the tests need, and only in the form that Chromium writes it.
// Lengths are in millimeters, from a page's top left corner.
import { inflateSync } from "node:zlib";

const millimeters = (points) => (points * 25.4) / 72;
const numbers = (text) => text.trim().split(/\s+/).map(Number);
const matches = (text, pattern) => [...text.matchAll(pattern)].map((match) => match.slice(1));
const idsIn = (text = "") => matches(text, /(\d+) 0 R/g).flat();
const listAt = (object, key) => object.match(`/${key} \\[([^\\]]*)\\]`)?.[1];
const idAt = (object, key) => object.match(`/${key} (\\d+) 0 R`)?.[1];
const hex = (digits) => parseInt(digits, 16);

function streamOf(object) {
  const packed = object.slice(object.indexOf("stream\n") + 7, object.lastIndexOf("\nendstream"));

  // A blank side has too little on it to be compressed.
  if (!object.includes("/FlateDecode")) return packed;
  return inflateSync(Buffer.from(packed, "latin1")).toString("latin1");
}

function pageIds(objects, id) {
  const kids = idsIn(listAt(objects.get(id), "Kids"));
  return kids.length === 0 ? [id] : kids.flatMap((kid) => pageIds(objects, kid));
}

// The letter that each of a font's glyphs stands for.
function lettersOf(objects, fontId) {
  const table = streamOf(objects.get(idAt(objects.get(fontId), "ToUnicode")));
  const rows = matches(table.split("endcodespacerange")[1], /^<(\w+)>(?: <(\w+)>)? <(\w+)>$/gm);
  const letters = new Map();
  for (const [first, last = first, letter] of rows) {
    for (let glyph = hex(first); glyph <= hex(last); glyph++) {
      letters.set(glyph, String.fromCharCode(hex(letter) + glyph - hex(first)));
    }
  }

  return letters;
}

// Applies a matrix. Nothing in a planner is rotated, so it only scales and shifts.
function transformed({ across, up, x, y }, [a, , , d, e, f]) {
  return { across: across * a, up: up * d, x: x + across * e, y: y + up * f };
}

// Each run of text on a page, with its size, the start of its baseline, and its lightness, where
// white is 1.
function textsOf(objects, page, height) {
  const fonts = matches(page, /(\/F\d+) (\d+) 0 R/g);
  const letters = new Map(fonts.map(([name, id]) => [name, lettersOf(objects, id)]));
  const [texts, saved] = [[], []];
  let space = { across: 1, up: 1, x: 0, y: 0 };
  let font, fontSize, lightness;
  for (const line of streamOf(objects.get(idAt(page, "Contents"))).split("\n")) {
    if (line === "q") saved.push([space, lightness]);
    if (line === "Q") [space, lightness] = saved.pop();
    if (line.endsWith(" rg")) lightness = Math.min(...numbers(line).slice(-4, -1));
    if (line.endsWith(" cm")) space = transformed(space, numbers(line));
    if (line.endsWith(" Tf")) [font, fontSize] = line.split(" ");
    if (line.endsWith(" Tm")) {
      const { x, y, across } = transformed(space, numbers(line));
      const size = millimeters(fontSize * across);
      texts.push({ text: "", size, lightness, x: millimeters(x), y: height - millimeters(y) });
    }

    if (line.endsWith(" Tj")) {
      const glyphs = line.match(/<(\w+)>/)[1].match(/.{1,4}/g);
      texts.at(-1).text += glyphs.map((glyph) => letters.get(font).get(hex(glyph))).join("");
    }
  }

  return texts;
}

// Returns each page's size, its texts, and the numbers of the pages that its links go to.
export function readPdf(bytes) {
  const file = bytes.toString("latin1");
  const objects = new Map(matches(file, /^(\d+) 0 obj\n([^]*?)\nendobj$/gm));
  const catalog = objects.get(idAt(file.slice(file.lastIndexOf("trailer")), "Root"));
  const ids = pageIds(objects, idAt(catalog, "Pages"));
  const named = objects.get(idAt(catalog, "Dests")) ?? "";
  const destinations = new Map(matches(named, /\/([\w-]+) \[(\d+) 0 R/g));
  const nameIn = (link) => link.match(/\/Dest \/([\w-]+)/)?.[1];
  const targetOf = (link) => ids.indexOf(destinations.get(nameIn(link))) + 1;

  return ids.map((id) => {
    const page = objects.get(id);
    const [, , width, height] = numbers(listAt(page, "MediaBox")).map(millimeters);
    const links = idsIn(listAt(page, "Annots")).map((link) => targetOf(objects.get(link)));
    return { width, height, links, texts: textsOf(objects, page, height) };
  });
}
