// Serves the built site and drives it in Chromium, for the scripts in test/.
import assert from "node:assert";
import { spawn } from "node:child_process";
import { once } from "node:events";
import fs from "node:fs";
import http from "node:http";
import os from "node:os";
import path from "node:path";
import { after } from "node:test";

const { SITE, CHROME, CHROME_PATH } = process.env;

const server = http.createServer((request, response) => {
  if (request.url === "/elsewhere") return response.end("Another page");
  const name = request.url.startsWith("/?") ? "index.html" : request.url;
  fs.readFile(path.join(SITE, name), (error, body) => {
    const type = name.endsWith(".js") ? "text/javascript" : "text/html";
    response.writeHead(error ? 404 : 200, { "content-type": type }).end(body);
  });
});
await new Promise(resolve => server.listen(0, "127.0.0.1", resolve));

const profile = fs.mkdtempSync(path.join(os.tmpdir(), "first-crack-"));
const chromium = spawn(
  CHROME || CHROME_PATH || "chromium",
  ["--headless", "--no-sandbox", "--disable-gpu", "--force-prefers-reduced-motion",
    "--window-size=900,640", "--remote-debugging-pipe", `--user-data-dir=${profile}`],
  { stdio: ["ignore", "ignore", "ignore", "pipe", "pipe"], timeout: 180_000 },
);

// If Chromium goes early, a test that's waiting for it is left with nothing to wait on, and fails.
const closed = once(chromium, "close").then(() => {
  server.close();
  fs.rmSync(profile, { recursive: true, force: true, maxRetries: 5 });
});

// Chromium's debugging protocol: JSON messages, each ending in a zero byte.
const waiting = new Map();
let unread = "", lastId = 0;
chromium.stdio[4].on("data", chunk => {
  const messages = (unread + chunk).split("\0");
  unread = messages.pop();
  for (const message of messages.map(JSON.parse)) waiting.get(message.id ?? message.method)?.(message);
});

const heard = key => new Promise(resolve => waiting.set(key, resolve));

async function send(method, params, sessionId) {
  chromium.stdio[3].write(JSON.stringify({ id: ++lastId, method, params, sessionId }) + "\0");
  const { result, error } = await heard(lastId);
  assert(!error && !result.exceptionDetails, JSON.stringify(error ?? result.exceptionDetails));
  return result;
}

// A script's tests run one at a time, in this one tab.
const { targetId } = await send("Target.createTarget", { url: "about:blank" });
const { sessionId } = await send("Target.attachToTarget", { targetId, flatten: true });
export const command = (method, params = {}) => send(method, params, sessionId);
await command("Page.enable");

after(() => {
  send("Browser.close");
  return closed;
});

// `setUp` will run in each page, before the page's own script.
export const addToPages = setUp =>
  command("Page.addScriptToEvaluateOnNewDocument", { source: `(${setUp})()` });

export async function run(expression) {
  const options = { expression, awaitPromise: true, returnByValue: true };
  return (await command("Runtime.evaluate", options)).result.value;
}

export async function visit(address) {
  const loaded = heard("Page.loadEventFired");
  await command("Page.navigate", { url: `http://127.0.0.1:${server.address().port}${address}` });
  await loaded;
}

export async function reload() {
  const loaded = heard("Page.loadEventFired");
  await command("Page.reload");
  await loaded;
}

// -1 is Back, and 1 is Forward. A page that comes out of the cache has no load event.
export async function go(offset) {
  const arrived = heard("Page.frameNavigated");
  const { currentIndex, entries } = await command("Page.getNavigationHistory");
  await command("Page.navigateToHistoryEntry", { entryId: entries[currentIndex + offset].id });
  return { wasCached: (await arrived).params.type === "BackForwardCacheRestore" };
}

export const resize = (width, height) =>
  command("Emulation.setDeviceMetricsOverride", { width, height, deviceScaleFactor: 1, mobile: false });

export const mouse = (type, { x, y }, more) => command("Input.dispatchMouseEvent", { type, x, y, ...more });

export async function click(pixel, button = "left") {
  for (const type of ["mousePressed", "mouseReleased"]) {
    await mouse(type, pixel, { button, clickCount: 1 });
  }
}

// A dialog goes by Escape's code, where the page goes by each key's name.
export async function keys(...names) {
  for (const key of names) {
    const windowsVirtualKeyCode = key === "Escape" ? 27 : 0;
    for (const type of ["keyDown", "keyUp"]) {
      await command("Input.dispatchKeyEvent", { type, key, windowsVirtualKeyCode });
    }
  }
}
