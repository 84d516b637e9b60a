#!/usr/bin/env node
// Has Chromium lose its graphics and restore them, which no page test can, and looks at the built
// site afterward.
import assert from "node:assert/strict";
import { spawn } from "node:child_process";
import fs from "node:fs";
import http from "node:http";
import os from "node:os";
import path from "node:path";
import { setTimeout as sleep } from "node:timers/promises";

const { SITE, CHROME, CHROME_PATH, STET_NO_BROWSER_SANDBOX } = process.env;
const types = { ".html": "text/html", ".js": "text/javascript", ".wasm": "application/wasm" };

const server = http.createServer((request, response) => {
  const file = path.join(SITE, request.url === "/" ? "index.html" : request.url);
  fs.readFile(file, (error, body) => {
    response.writeHead(error ? 404 : 200, { "content-type": types[path.extname(file)] ?? "text/plain" });
    response.end(body);
  });
});
await new Promise((listening) => server.listen(0, "127.0.0.1", listening));

// Only a canvas that the GPU draws can be lost, so Chromium is given one in software.
const profile = fs.mkdtempSync(path.join(os.tmpdir(), "film-"));
const chromium = spawn(
  CHROME ?? CHROME_PATH ?? "chromium",
  [
    "--headless", "--remote-debugging-pipe", `--user-data-dir=${profile}`,
    "--window-size=1000,700", "--enable-gpu", "--ignore-gpu-blocklist", "--use-angle=swiftshader",
    "--enable-unsafe-swiftshader", "--disable-gpu-process-crash-limit",
    ...(STET_NO_BROWSER_SANDBOX === "1" ? ["--no-sandbox"] : []),
  ],
  { stdio: ["ignore", "ignore", "ignore", "pipe", "pipe"], timeout: 180_000 },
);
const closed = new Promise((resolve) => chromium.on("close", resolve));

// Each of DevTools' messages is JSON that ends in a zero byte.
const waiting = [];
let unread = "";
chromium.stdio[4].on("data", (chunk) => {
  const messages = (unread + chunk).split("\0");
  unread = messages.pop();
  for (const message of messages.map((text) => JSON.parse(text))) waiting[message.id]?.(message);
});

async function send(method, params, sessionId) {
  const answered = new Promise((resolve) => {
    const id = waiting.push(resolve) - 1;
    chromium.stdio[3].write(`${JSON.stringify({ id, method, params, sessionId })}\0`);
  });
  const reply = await Promise.race([answered, closed]);
  assert(reply?.result, `${method} failed: ${reply?.error?.message ?? "Chromium has gone"}`);
  return reply.result;
}

async function until(what, condition) {
  const deadline = Date.now() + 30_000;
  while (!(await condition())) {
    assert(Date.now() < deadline, `gave up waiting until ${what}`);
    await sleep(50);
  }
}

async function openPage() {
  const { targetId } = await send("Target.createTarget", { url: "about:blank" });
  const { sessionId } = await send("Target.attachToTarget", { targetId, flatten: true });
  await send("Page.navigate", { url: `http://127.0.0.1:${server.address().port}/` }, sessionId);
  const inPage = async (code, ...values) => {
    const call = { expression: `(${code})(...${JSON.stringify(values)})`, returnByValue: true, awaitPromise: true };
    const { result, exceptionDetails } = await send("Runtime.evaluate", call, sessionId);
    assert(!exceptionDetails, result.description);
    return result.value;
  };
  await until("the film has run for a while", () => inPage(() => document.querySelector("#rewind")?.max > 10));
  return inPage;
}

// These three run in the page.
function click(selector) {
  document.querySelector(selector).click();
}

function texts(selector) {
  return [...document.querySelectorAll(selector)].map((found) => found.ariaLabel ?? found.textContent);
}

async function pictures() {
  for (let frame = 0; frame < 2; frame++) await new Promise(requestAnimationFrame);
  return Object.fromEntries([...document.querySelectorAll("canvas")].map((canvas) => [canvas.id, canvas.toDataURL()]));
}

async function resetGraphics(inPage) {
  await inPage(() => {
    window.unrestored = new Set(document.querySelectorAll("canvas"));
    for (const canvas of unrestored) canvas.addEventListener("contextrestored", () => unrestored.delete(canvas));
  });
  await send("Browser.crashGpuProcess");
  await until("the browser has restored each canvas", () => inPage(() => unrestored.size === 0));
}

try {
  const inPage = await openPage();
  await inPage(click, "[aria-label=Pause]");
  await inPage(click, ".pinning");
  const before = await inPage(pictures);

  await resetGraphics(inPage);
  assert((await inPage(pictures)).colors === before.colors, "the color chart isn't as it was");
  assert.deepEqual(await inPage(texts, ".playback [aria-pressed=true], .mark button"), ["Pause", "Pin"]);

  // Every canvas that the page has comes back too.
  for (const [id, picture] of Object.entries(before)) {
    await until(`#${id} is as it was`, async () => (await inPage(pictures))[id] === picture);
  }

  // So does the chart after another reset, with the film running.
  await inPage(click, "[aria-label=Pause]");
  await resetGraphics(inPage);
  assert((await inPage(pictures)).colors === before.colors, "the color chart isn't back on a running page");
} finally {
  chromium.kill();
  await closed;
  server.close();
  fs.rmSync(profile, { recursive: true, force: true, maxRetries: 10 });
}
