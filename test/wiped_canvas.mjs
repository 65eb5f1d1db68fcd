#!/usr/bin/env node
// A browser wipes every canvas when its GPU restarts, and then sends "contextrestored". A page test
// has no step for that, so this does it to the built site, in Chromium.
import assert from "node:assert";
import { test } from "node:test";
import { addToPages, run } from "./lib/chromium.mjs";
import { open, pickAndWindTo, picture, press, settle } from "./lib/playing.mjs";

await addToPages(() => {
  const pens = new Set();
  const getContext = HTMLCanvasElement.prototype.getContext;
  HTMLCanvasElement.prototype.getContext = function (...options) {
    const pen = getContext.apply(this, options);
    pens.add(pen);
    return pen;
  };

  window.wipe = () => {
    for (const pen of pens) pen.reset();
    for (const name of ["contextlost", "contextrestored"]) {
      for (const pen of [...pens]) pen.canvas.dispatchEvent(new Event(name));
    }
  };
});

const wipe = () => run("wipe()").then(settle);
const wipeOutOfSight = () => press("Show all").then(wipe).then(() => press("Hint"));

test("at each stage she gets back the very same picture, even one that was out of sight", async () => {
  const failures = [];
  for (const [stage, arrive, lose] of [
    ["the welcome", () => open(1), wipe],
    ["the search", () => press("Take the magnifier"), wipe],
    ["a place that she had left", () => press("Hint"), wipeOutOfSight],
    ["the replay", () => pickAndWindTo(16), wipe],
  ]) {
    await arrive();
    const before = await picture();
    await lose();
    if (await picture() !== before) failures.push(stage);
  }

  assert(failures.length === 0, `the picture didn't come back in: ${failures.join(", ")}`);
});
