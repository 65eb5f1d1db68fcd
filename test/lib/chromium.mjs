// Serves the built site and drives it in Chromium, for the scripts in test/.
import assert from "node:assert";
import { spawn } from "node:child_process";
import fs from "node:fs";
import http from "node:http";
import os from "node:os";
import path from "node:path";

const { SITE, CHROME, CHROME_PATH } = process.env;

const server = http.createServer((request, response) => {
  if (request.url === "/elsewhere") return response.end("Another page");
  const name = request.url.startsWith("/?") ? "index.html" : request.url;
  fs.readFile(path.join(SITE, name), (error, body) => {
    const type = name.endsWith(".js") ? "text/javascript" : "text/html";
    response.writeHead(error ? 404 : 200, { "content-type": type }).end(body);
  });
});
await new Promise(resolve => server.listen(0, "127.0.0.1", resolve));

const profile = fs.mkdtempSync(path.join(os.tmpdir(), "first-crack-"));
const chromium = spawn(
  CHROME || CHROME_PATH || "chromium",
  ["--headless", "--no-sandbox", "--disable-gpu", "--force-prefers-reduced-motion",
    "--window-size=900,640", "--remote-debugging-pipe", `--user-data-dir=${profile}`],
  { stdio: ["ignore", "ignore", "ignore", "pipe", "pipe"], timeout: 180_000 },
);
chromium.on("close", () => {
  fs.rmSync(profile, { recursive: true, force: true, maxRetries: 5 });
  process.exit();
});
process.exitCode = 1;

// Chromium's debugging protocol: JSON messages, each ending in a zero byte.
const waiting = new Map();
let unread = "", lastId = 0;
chromium.stdio[4].on("data", chunk => {
  const messages = (unread + chunk).split("\0");
  unread = messages.pop();
  for (const message of messages.map(JSON.parse)) waiting.get(message.id ?? message.method)?.(message);
});

const heard = key => new Promise(resolve => waiting.set(key, resolve));

async function send(method, params, sessionId) {
  chromium.stdio[3].write(JSON.stringify({ id: ++lastId, method, params, sessionId }) + "\0");
  const { result, error } = await heard(lastId);
  assert(!error && !result.exceptionDetails, JSON.stringify(error ?? result.exceptionDetails));
  return result;
}

// Runs `steps` in a tab, and sets the exit code. `addHelpers` runs in each page, before its script.
export async function inTab(addHelpers, steps) {
  try {
    const { targetId } = await send("Target.createTarget", { url: "about:blank" });
    const { sessionId } = await send("Target.attachToTarget", { targetId, flatten: true });
    const command = (method, params = {}) => send(method, params, sessionId);
    const run = async expression => {
      const options = { expression, awaitPromise: true, returnByValue: true };
      return (await command("Runtime.evaluate", options)).result.value;
    };

    const visit = async address => {
      const loaded = heard("Page.loadEventFired");
      const url = `http://127.0.0.1:${server.address().port}${address}`;
      await command("Page.navigate", { url });
      await loaded;
    };

    const click = async ({ x, y }) => {
      for (const type of ["mousePressed", "mouseReleased"]) {
        await command("Input.dispatchMouseEvent", { type, x, y, button: "left", clickCount: 1 });
      }
    };

    const resize = (width, height) =>
      command("Emulation.setDeviceMetricsOverride", { width, height, deviceScaleFactor: 1, mobile: false });

    // -1 is Back, and 1 is Forward. A page that comes out of the cache has no load event.
    const go = async offset => {
      const arrived = heard("Page.frameNavigated");
      const { currentIndex, entries } = await command("Page.getNavigationHistory");
      await command("Page.navigateToHistoryEntry", { entryId: entries[currentIndex + offset].id });
      return { wasCached: (await arrived).params.type === "BackForwardCacheRestore" };
    };

    await command("Page.enable");
    const source = `(${addCommonHelpers})(); (${addHelpers})()`;
    await command("Page.addScriptToEvaluateOnNewDocument", { source });
    await steps({ run, visit, click, resize, go, command });
    process.exitCode = 0;
  } catch (error) {
    console.error(error.message);
  } finally {
    send("Browser.close");
  }
}

function addCommonHelpers() {
  window.press = label =>
    [...document.querySelectorAll("button")]
      .find(button => (button.ariaLabel ?? button.textContent) === label)
      .click();

  window.windTo = async seconds => {
    await new Promise(requestAnimationFrame);
    const slider = document.querySelector("input[type=range]");
    slider.value = seconds;
    slider.dispatchEvent(new Event("input", { bubbles: true }));
  };

  // The picture, once it has stayed the same for 20 frames.
  window.picture = async () => {
    let last, frames = 0;
    while (frames < 20) {
      await new Promise(requestAnimationFrame);
      const next = document.querySelector("#glass")?.toDataURL();
      frames = next && next === last ? frames + 1 : 0;
      last = next;
    }
    return last;
  };
}
