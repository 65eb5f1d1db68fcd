#!/usr/bin/env node
// A browser wipes every canvas when its GPU restarts, and then sends "contextrestored". A page test
// has no step for that, so this does it to the built site, in Chromium.
import assert from "node:assert";
import { spawn } from "node:child_process";
import fs from "node:fs";
import http from "node:http";
import os from "node:os";
import path from "node:path";

const { SITE, CHROME, CHROME_PATH } = process.env;

// This function runs in the page, before the page's own script.
function addHelpers() {
  const pens = new Set();
  const getContext = HTMLCanvasElement.prototype.getContext;
  HTMLCanvasElement.prototype.getContext = function (...options) {
    const pen = getContext.apply(this, options);
    pens.add(pen);
    return pen;
  };

  window.wipe = () => {
    for (const pen of pens) pen.reset();
    for (const name of ["contextlost", "contextrestored"]) {
      for (const pen of [...pens]) pen.canvas.dispatchEvent(new Event(name));
    }
  };

  window.press = label =>
    [...document.querySelectorAll("button")]
      .find(button => (button.ariaLabel ?? button.textContent) === label)
      .click();

  window.windTo = async seconds => {
    await new Promise(requestAnimationFrame);
    const slider = document.querySelector("input[type=range]");
    slider.value = seconds;
    slider.dispatchEvent(new Event("input", { bubbles: true }));
  };

  // The picture, once it has stayed the same for 20 frames.
  window.picture = async () => {
    let last, frames = 0;
    while (frames < 20) {
      await new Promise(requestAnimationFrame);
      const next = document.querySelector("#glass")?.toDataURL();
      frames = next && next === last ? frames + 1 : 0;
      last = next;
    }
    return last;
  };
}

const server = http.createServer((request, response) => {
  const name = request.url.startsWith("/?") ? "index.html" : request.url;
  fs.readFile(path.join(SITE, name), (error, body) => {
    const type = name.endsWith(".js") ? "text/javascript" : "text/html";
    response.writeHead(error ? 404 : 200, { "content-type": type }).end(body);
  });
});
await new Promise(resolve => server.listen(0, "127.0.0.1", resolve));

const profile = fs.mkdtempSync(path.join(os.tmpdir(), "wiped-canvas-"));
const chromium = spawn(
  CHROME || CHROME_PATH || "chromium",
  ["--headless", "--no-sandbox", "--disable-gpu", "--force-prefers-reduced-motion",
    "--window-size=900,640", "--remote-debugging-pipe", `--user-data-dir=${profile}`],
  { stdio: ["ignore", "ignore", "ignore", "pipe", "pipe"], timeout: 180_000 },
);
chromium.on("close", () => {
  fs.rmSync(profile, { recursive: true, force: true, maxRetries: 5 });
  process.exit();
});
process.exitCode = 1;

// Chromium's debugging protocol: JSON messages, each ending in a zero byte.
const waiting = new Map();
let unread = "", lastId = 0;
chromium.stdio[4].on("data", chunk => {
  const messages = (unread + chunk).split("\0");
  unread = messages.pop();
  for (const message of messages.map(JSON.parse)) waiting.get(message.id ?? message.method)?.(message);
});

const heard = key => new Promise(resolve => waiting.set(key, resolve));

async function send(method, params, sessionId) {
  chromium.stdio[3].write(JSON.stringify({ id: ++lastId, method, params, sessionId }) + "\0");
  const { result, error } = await heard(lastId);
  assert(!error && !result.exceptionDetails, JSON.stringify(error ?? result.exceptionDetails));
  return result;
}

try {
  const { targetId } = await send("Target.createTarget", { url: "about:blank" });
  const { sessionId } = await send("Target.attachToTarget", { targetId, flatten: true });
  const run = async expression =>
    (await send("Runtime.evaluate", { expression, awaitPromise: true }, sessionId)).result.value;

  await send("Page.enable", {}, sessionId);
  await send("Page.addScriptToEvaluateOnNewDocument", { source: `(${addHelpers})()` }, sessionId);
  const loaded = heard("Page.loadEventFired");
  const url = `http://127.0.0.1:${server.address().port}/?ware=celadon&number=1`;
  await send("Page.navigate", { url }, sessionId);
  await loaded;

  const after = step => run(`${step}; picture()`);

  // At each stage she must get back the very same picture, even one that was out of sight.
  const failures = [];
  for (const [stage, arrive, lookAway, lookBack] of [
    ["the welcome", "", "", ""],
    ["the search", "press('Take the magnifier')", "", ""],
    ["a place that she had left", "press('Hint')", "press('Show all')", "press('Hint')"],
    ["the replay", "press('My pin is on the first crack'); windTo(16)", "", ""],
  ]) {
    const before = await after(arrive);
    await after(lookAway);
    await after("wipe()");
    if (await after(lookBack) !== before) failures.push(stage);
  }

  assert(failures.length === 0, `the picture didn't come back in: ${failures.join(", ")}`);
  process.exitCode = 0;
} catch (error) {
  console.error(error.message);
} finally {
  send("Browser.close");
}
