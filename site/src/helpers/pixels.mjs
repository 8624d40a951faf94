#!/usr/bin/env node
// Answers the port in pixels.tests, by decoding the PNGs that tests save. Each call and each answer
// is a line of JSON (stet doc TESTS.process).
import { readFileSync } from "node:fs";
import { createInterface } from "node:readline";
import { inflateSync } from "node:zlib";

// The picture's rows, as bytes. This reads what Chromium writes: 8 bits a channel, not interlaced.
function decode(png) {
  const [width, height] = [png.readUInt32BE(16), png.readUInt32BE(20)];
  const channels = { 2: 3, 6: 4 }[png[25]];
  if (png[24] !== 8 || !channels || png[28] !== 0) throw new Error("an unknown kind of PNG");

  const chunks = [];
  for (let at = 8; at < png.length; at += 12 + png.readUInt32BE(at)) {
    if (png.toString("latin1", at + 4, at + 8) !== "IDAT") continue;
    chunks.push(png.subarray(at + 8, at + 8 + png.readUInt32BE(at)));
  }

  // A row begins with its filter, which says how its bytes were predicted from their neighbors.
  const bytes = inflateSync(Buffer.concat(chunks));
  const stride = 1 + width * channels;
  const rows = [];
  for (let y = 0; y < height; y++) {
    const row = bytes.subarray(y * stride + 1, (y + 1) * stride);
    const above = rows[y - 1] ?? [];
    for (let i = 0; i < row.length; i++) {
      const [left, up, corner] = [row[i - channels] ?? 0, above[i] ?? 0, above[i - channels] ?? 0];
      row[i] += predicted(bytes[y * stride], left, up, corner);
    }

    rows.push(row);
  }

  return { rows, channels };
}

function predicted(filter, left, up, corner) {
  if (filter < 4) return [0, left, up, (left + up) >> 1][filter];
  const miss = (guess) => Math.abs(left + up - corner - guess);
  return [left, up, corner].reduce((best, guess) => (miss(guess) < miss(best) ? guess : best));
}

let picture;

function answer({ op, args }) {
  if (op === "Pixels.open") picture = decode(readFileSync(`tmp/screenshots/${args[0]}.png`));
  if (op !== "Pixels.column") return null;

  const [x, top, bottom] = args;
  return picture.rows.slice(top, bottom).map((row) => {
    const [red, green, blue] = row.subarray(x * picture.channels);
    return { red, green, blue };
  });
}

for await (const line of createInterface({ input: process.stdin })) {
  try {
    console.log(JSON.stringify({ ok: answer(JSON.parse(line)) }));
  } catch (error) {
    console.log(JSON.stringify({ stop: error.message }));
  }
}
