#!/usr/bin/env node
// Answers the port `Screenshots` of src/visibility.tests. A Stet test can save a picture of the
// window, but can't read it.
import { readFileSync } from "node:fs";
import { createInterface } from "node:readline";
import { inflateSync } from "node:zlib";

function paeth(left, above, corner) {
  const distance = (value) => Math.abs(left + above - corner - value);
  return [left, above, corner].reduce((best, next) => (distance(next) < distance(best) ? next : best));
}

// A PNG's rows are stored as differences from one of these guesses.
const predictors = [
  () => 0,
  (left) => left,
  (_, above) => above,
  (left, above) => (left + above) >> 1,
  paeth,
];

function decodePng(file) {
  const [width, height] = [file.readUInt32BE(16), file.readUInt32BE(20)];
  const channels = { 2: 3, 6: 4 }[file[25]];
  if (!channels || file[24] !== 8 || file[28] !== 0) throw new Error("not a plain 8-bit color PNG");

  const parts = [];
  for (let at = 8; at < file.length; at += 12 + file.readUInt32BE(at)) {
    if (file.toString("latin1", at + 4, at + 8) !== "IDAT") continue;
    parts.push(file.subarray(at + 8, at + 8 + file.readUInt32BE(at)));
  }

  const bytes = inflateSync(Buffer.concat(parts));
  const stride = 1 + width * channels;
  const rows = [];
  for (let y = 0; y < height; y++) {
    const predict = predictors[bytes[y * stride]];
    const row = bytes.subarray(y * stride + 1, (y + 1) * stride);
    const above = rows[y - 1] ?? [];
    for (let at = 0; at < row.length; at++) {
      row[at] += predict(row[at - channels] ?? 0, above[at] ?? 0, above[at - channels] ?? 0);
    }
    rows.push(row);
  }
  return { rows, channels };
}

let open = null;

const operations = {
  "Screenshots.open"(name) {
    open = decodePng(readFileSync(new URL(`../../tmp/screenshots/${name}.png`, import.meta.url)));
    return null;
  },

  "Screenshots.brightness"(left, top, width, height) {
    const levels = Buffer.alloc(width * height);
    for (let y = 0; y < height; y++) {
      for (let x = 0; x < width; x++) {
        levels[y * width + x] = open.rows[top + y].readUInt8((left + x) * open.channels + 1);
      }
    }
    return levels.toString("base64");
  },
};

for await (const line of createInterface({ input: process.stdin })) {
  const { op, args } = JSON.parse(line);
  try {
    console.log(JSON.stringify({ ok: op ? operations[op](...args) : null }));
  } catch (error) {
    console.log(JSON.stringify({ stop: `${op}: ${error.message}` }));
  }
}
