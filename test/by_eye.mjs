#!/usr/bin/env node
// What a page test can't check of a search by eye: its sound, and a very long thread.
import assert from "node:assert";
import { test } from "node:test";
import { addToPages, run } from "./lib/chromium.mjs";
import { choose, on, openWith, pickAndWindTo, press, textOf, useWideWindow } from "./lib/playing.mjs";

await useWideWindow();
await addToPages(() => {
  window.heard = [];
  const listen = (type, method, describe) => {
    const original = type.prototype[method];
    type.prototype[method] = function (...values) {
      heard.push(describe(this, values[0]));
      return original.apply(this, values);
    };
  };

  listen(OscillatorNode, "start", tone => `${tone.type} at ${tone.frequency.value} Hz`);
  listen(AudioParam, "setValueAtTime", (_, loudness) => `loudness ${loudness}`);
});

const score = () => textOf(".score dd");

test("an older crack and a younger one get the same sound and the same panel", async () => {
  const seen = [];
  for (const crack of [1494, 2793]) {
    await openWith(["go_by_eye"]);
    await choose(on[crack]);
    assert.equal(await score(), "1|By eye");
    seen.push(await run(`[heard, document.querySelector(".panel").outerHTML]`));
  }

  assert(seen[0][0].length > 0, "a junction made no sound");
  assert.deepEqual(seen[0], seen[1]);
});

// Nothing limits a thread by eye. This one goes back and forth through one junction.
test("a thread of 2,000 junctions opens, steps back and gets its verdict", async () => {
  const thereAndBack = [{ choose: [2792, 4] }, { choose: [1716, 4] }];
  await openWith(["go_by_eye", ...Array(1000).fill(thereAndBack).flat()]);
  await press("Step back");
  assert.equal(await score(), "1999|By eye");
  await pickAndWindTo(24);
  assert.equal(await score(), "1999|1000|By eye");
});
