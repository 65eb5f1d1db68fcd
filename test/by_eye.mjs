#!/usr/bin/env node
// What a page test can't check of a search by eye: its sound, and a very long thread.
import assert from "node:assert";
import { inTab } from "./lib/chromium.mjs";

// This function runs in the page, before the page's own script.
function addHelpers() {
  window.heard = [];
  const listen = (type, method, describe) => {
    const original = type.prototype[method];
    type.prototype[method] = function (...values) {
      heard.push(describe(this, values[0]));
      return original.apply(this, values);
    };
  };

  listen(OscillatorNode, "start", tone => `${tone.type} at ${tone.frequency.value} Hz`);
  listen(AudioParam, "setValueAtTime", (_, loudness) => `loudness ${loudness}`);

  // It goes by the small plan of the bowl.
  window.pixelOf = (x, y) => {
    const box = document.querySelector("#glass").getBoundingClientRect();
    const lens = name => Number(document.querySelector(".plan-lens").getAttribute(name));
    const scale = 0.47 * Math.min(box.width, box.height) / lens("r");
    return {
      x: box.x + box.width / 2 + (x - lens("cx")) * scale,
      y: box.y + box.height / 2 + (y - lens("cy")) * scale,
    };
  };

  window.score = () =>
    [...document.querySelectorAll(".score dd")].map(dd => dd.textContent).join("|");
}

// In millimeters on celadon no. 4242, where she starts on crack 1,717.
const onCrack1494 = [-65.43, 183.088], onCrack2793 = [-65.751, 186.505];

await inTab(addHelpers, async ({ run, visit, click }) => {
  const after = step => run(`${step}; picture()`);
  const openWith = async moves => {
    await run(`sessionStorage.moves = '${JSON.stringify({ "celadon 4242": moves })}'`);
    await visit("/?ware=celadon&number=4242");
    await after("");
  };

  await visit("/?ware=celadon&number=4242");
  const seen = [];
  for (const place of [onCrack1494, onCrack2793]) {
    await openWith(["go_by_eye"]);
    await click(await run(`pixelOf(${place})`));
    await after("");
    assert.equal(await run("score()"), "1|By eye");
    seen.push(await run(`[heard, document.querySelector(".panel").outerHTML]`));
  }

  assert(seen[0][0].length > 0, "a junction made no sound");
  assert.deepEqual(seen[0], seen[1]);

  // Nothing limits a thread by eye. This one goes back and forth through one junction.
  const thereAndBack = [{ choose: [2792, 4] }, { choose: [1716, 4] }];
  await openWith(["go_by_eye", ...Array(1000).fill(thereAndBack).flat()]);
  await after("press('Step back')");
  assert.equal(await run("score()"), "1999|By eye");
  await after("press('My pin is on the first crack'); windTo(24)");
  assert.equal(await run("score()"), "1999|1000|By eye");
});
