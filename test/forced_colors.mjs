#!/usr/bin/env node
// Checks that the stars which look filled are just those that were earned, in every kind of colors.
// A page test can't force colors, so this drives Chromium on the built site, by its DevTools pipe.
import assert from "node:assert/strict";
import { spawn } from "node:child_process";
import { once } from "node:events";
import { mkdtempSync, readFileSync, rmSync } from "node:fs";
import { createServer } from "node:http";
import { tmpdir } from "node:os";
import { extname, join } from "node:path";

const types = { ".html": "text/html", ".js": "text/javascript", ".css": "text/css" };
const server = createServer(({ url }, reply) => {
  const file = url === "/" ? "/index.html" : url;
  if (!(extname(file) in types)) return reply.writeHead(404).end();
  reply.writeHead(200, { "content-type": types[extname(file)] });
  reply.end(readFileSync(join(process.env.SITE, file)));
}).listen(0, "127.0.0.1");

const profile = mkdtempSync(join(tmpdir(), "stars-"));
const chromium = spawn(
  process.env.CHROME_PATH || "chromium",
  ["--headless", "--no-sandbox", "--remote-debugging-pipe", `--user-data-dir=${profile}`],
  { stdio: ["ignore", "ignore", "ignore", "pipe", "pipe"], timeout: 300_000 },
);

// Each message is JSON, and ends with a zero byte.
const answers = [];
let unread = "";
chromium.stdio[4].on("data", (chunk) => {
  const messages = (unread + chunk).split("\0");
  unread = messages.pop();
  for (const message of messages.map((text) => JSON.parse(text))) answers[message.id]?.(message);
});

const closed = once(chromium, "close");
let sessionId;

async function send(method, params = {}) {
  const answer = new Promise((resolve) => answers.push(resolve));
  const id = answers.length - 1;
  chromium.stdio[3].write(JSON.stringify({ id, method, params, sessionId }) + "\0");
  const { result, error } = await Promise.race([answer, closed.then(() => ({ error: "closed" }))]);
  assert.equal(error ?? result.exceptionDetails, undefined);
  return result;
}

async function inPage(code, ...args) {
  const expression = `(${code})(...${JSON.stringify(args)})`;
  const answer = await send("Runtime.evaluate", { expression, awaitPromise: true, returnByValue: true });
  return answer.result.value;
}

async function openMenu() {
  await send("Page.navigate", { url: `http://127.0.0.1:${server.address().port}/` });
  await inPage(async () => {
    while (!document.querySelector(".bill")) await new Promise(requestAnimationFrame);
  });
}

// Runs in the page. A hollow star has a clear outline, and what's behind it shows through. A filled
// one's middle is far from that color.
async function looks(png) {
  const picture = await createImageBitmap(new Blob([Uint8Array.from(atob(png), (c) => c.charCodeAt())]));
  const pen = new OffscreenCanvas(picture.width, picture.height).getContext("2d");
  pen.drawImage(picture, 0, 0);
  const at = (x, y) => [...pen.getImageData(x * devicePixelRatio, y * devicePixelRatio, 1, 1).data];

  return [...document.querySelectorAll(".star-row")].map((row) =>
    [...row.children].map((star) => {
      const { x, y, width, height } = star.getBoundingClientRect();
      const behind = at(x + width / 8, y);
      const gap = (down) =>
        at(x + width / 2, y + down * height).reduce((sum, part, i) => sum + Math.abs(part - behind[i]), 0);
      const hasOutline = Array.from({ length: 20 }, (_, i) => gap(i / 50)).some((it) => it >= 150);
      return gap(0.55) >= 150 ? "★" : gap(0.55) <= 6 && hasOutline ? "☆" : "?";
    }).join(""),
  );
}

async function expectStars(counts, place) {
  for (const forced of ["none", "active"]) {
    for (const theme of ["light", "dark"]) {
      const features = [
        { name: "forced-colors", value: forced },
        { name: "prefers-color-scheme", value: theme },
      ];
      await send("Emulation.setEmulatedMedia", { features });

      // A color that's still fading in would be neither one thing nor the other.
      await inPage(() => document.getAnimations().forEach((it) => it.cancel()));
      const { data } = await send("Page.captureScreenshot");
      const shown = await inPage(looks, data);
      const earned = counts.map((count) => "★".repeat(count).padEnd(3, "☆"));
      assert.deepEqual(shown, earned, `${place}, ${theme}, forced colors ${forced}: ${shown}`);
    }
  }
}

// Runs in the page, and carries shift 29's first egg straight across, too high to cook it well.
async function rideAcross() {
  const find = (selector) => document.querySelector(selector);
  find(".start input").value = "29";
  find(".start input").dispatchEvent(new InputEvent("input", { bubbles: true }));
  find(".start button").click();
  while (!find(".guest-card")) await new Promise(requestAnimationFrame);
  find(".guest-card .primary").click();
  await new Promise(requestAnimationFrame);
  find("main").dispatchEvent(new KeyboardEvent("keydown", { code: "KeyD", bubbles: true }));
  while (!find(".plate")) {
    const line = find(".balance-line")?.getBoundingClientRect();
    const point = line && { clientX: line.x + line.width / 2, clientY: line.y + 0.4 * line.height };
    if (point) find(".stage").dispatchEvent(new PointerEvent("pointermove", { ...point, bubbles: true }));
    await new Promise(requestAnimationFrame);
  }

  return Number(find(".total dd").textContent);
}

try {
  const { targetId } = await send("Target.createTarget", { url: "about:blank" });
  ({ sessionId } = await send("Target.attachToTarget", { targetId, flatten: true }));

  // Stars are at their smallest on a small phone on its side.
  const phone = { width: 568, height: 320, deviceScaleFactor: 3, mobile: false };
  await send("Emulation.setDeviceMetricsOverride", phone);
  await openMenu();
  await inPage(() => {
    const best = { first_light: 99, sunny_side: 34, short_stack: 60, full_breakfast: 53 };
    localStorage.logbook = JSON.stringify({ best, ordered: 9, served: 9 });
  });

  await openMenu();
  for (const act of [1, 2, 3, 4, 5]) {
    await inPage((number) => document.querySelector(`[aria-label^='Act ${number}']`).click(), act);
    await expectStars([3, 0, 2, 0, 1], `with act ${act} chosen`);
  }

  const score = await inPage(rideAcross);
  assert.ok(35 <= score && score < 80, `a score of ${score} doesn't show both kinds of star`);
  await expectStars([score < 60 ? 1 : 2], "in the verdict");
} finally {
  chromium.kill();
  await closed;
  server.close();
  rmSync(profile, { recursive: true, force: true, maxRetries: 5 });
}
