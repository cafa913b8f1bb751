// Reads the colors that are really on the screen, from a picture of it.
import { inflateSync } from "node:zlib";

function paeth(left, up, corner) {
  const distance = (it) => Math.abs(left + up - corner - it);
  return [left, up, corner].reduce((best, it) => (distance(it) < distance(best) ? it : best));
}

// Each filter of a PNG guesses a byte from its neighbors.
const guesses = [() => 0, (left) => left, (_, up) => up, (left, up) => (left + up) >> 1, paeth];

function readPng(file) {
  const chunks = [];
  for (let at = 8; at < file.length; at += file.readUInt32BE(at) + 12) {
    const isData = file.toString("latin1", at + 4, at + 8) === "IDAT";
    if (isData) chunks.push(file.subarray(at + 8, at + 8 + file.readUInt32BE(at)));
  }

  const bytes = inflateSync(Buffer.concat(chunks));
  const depth = file[25] === 6 ? 4 : 3;
  const stride = 1 + depth * file.readUInt32BE(16);
  for (let row = 0; row < bytes.length; row += stride) {
    for (let at = row + 1; at < row + stride; at++) {
      const back = (steps) => (at - depth > row ? bytes[at - depth - steps] ?? 0 : 0);
      bytes[at] += guesses[bytes[row]](back(0), bytes[at - stride] ?? 0, back(stride));
    }
  }

  return (x, y) => bytes.readUIntBE(y * stride + 1 + x * depth, 3);
}

// Returns a function that gives the color of each pixel that's wholly inside a box, as 0xrrggbb.
export async function photograph(tab) {
  await tab.waitUntil(() => document.getAnimations().length === 0);
  const { data } = await tab.command("Page.captureScreenshot", { optimizeForSpeed: true });
  const colorAt = readPng(Buffer.from(data, "base64"));
  return ({ left, top, right, bottom }) => {
    const colors = [];
    for (let y = Math.ceil(top); y < Math.floor(bottom); y++) {
      for (let x = Math.ceil(left); x < Math.floor(right); x++) colors.push(colorAt(x, y));
    }

    return colors;
  };
}

export function commonest(colors) {
  const counts = new Map();
  for (const color of colors) counts.set(color, (counts.get(color) ?? 0) + 1);
  return [...counts].reduce((best, it) => (it[1] > best[1] ? it : best))[0];
}

function luminance(color) {
  const linear = (it) => (it <= 0.04045 ? it / 12.92 : ((it + 0.055) / 1.055) ** 2.4);
  const [red, green, blue] = [16, 8, 0].map((shift) => linear(((color >> shift) & 255) / 255));
  return 0.2126 * red + 0.7152 * green + 0.0722 * blue;
}

// As WCAG has it: from 1, for two colors that are alike, to 21 for black and white.
export function contrast(one, other) {
  const [darker, lighter] = [one, other].map(luminance).sort((a, b) => a - b);
  return (lighter + 0.05) / (darker + 0.05);
}
