#!/usr/bin/env node
// A browser wipes every canvas when its GPU restarts, and then sends "contextrestored". A page test
// has no step for that, so this does it to the built site, in Chromium.
import assert from "node:assert";
import { inTab } from "./lib/chromium.mjs";

// This function runs in the page, before the page's own script.
function addHelpers() {
  const pens = new Set();
  const getContext = HTMLCanvasElement.prototype.getContext;
  HTMLCanvasElement.prototype.getContext = function (...options) {
    const pen = getContext.apply(this, options);
    pens.add(pen);
    return pen;
  };

  window.wipe = () => {
    for (const pen of pens) pen.reset();
    for (const name of ["contextlost", "contextrestored"]) {
      for (const pen of [...pens]) pen.canvas.dispatchEvent(new Event(name));
    }
  };
}

await inTab(addHelpers, async ({ run, visit }) => {
  await visit("/?ware=celadon&number=1");
  const after = step => run(`${step}; picture()`);

  // At each stage she must get back the very same picture, even one that was out of sight.
  const failures = [];
  for (const [stage, arrive, lookAway, lookBack] of [
    ["the welcome", "", "", ""],
    ["the search", "press('Take the magnifier')", "", ""],
    ["a place that she had left", "press('Hint')", "press('Show all')", "press('Hint')"],
    ["the replay", "press('My pin is on the first crack'); windTo(16)", "", ""],
  ]) {
    const before = await after(arrive);
    await after(lookAway);
    await after("wipe()");
    if (await after(lookBack) !== before) failures.push(stage);
  }

  assert(failures.length === 0, `the picture didn't come back in: ${failures.join(", ")}`);
});
