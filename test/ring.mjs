#!/usr/bin/env node
// The keys put the ring in the middle of the lens, and the mouse puts it at its pointer. A page test
// can't turn the wheel without moving the pointer, so this mixes the two in Chromium.
import assert from "node:assert";
import { test } from "node:test";
import { setTimeout as sleep } from "node:timers/promises";
import { addToPages, command, keys, mouse, run } from "./lib/chromium.mjs";
import { keptMoves, on, openWith, useWideWindow } from "./lib/playing.mjs";

await useWideWindow();
await addToPages(() => {
  // Whether the light's magenta is within 12 pixels of a point in the window.
  window.isLit = async ({ x, y }) => {
    for (const _ of [1, 2]) await new Promise(requestAnimationFrame);
    const canvas = document.querySelector("#glass"), left = canvas.getBoundingClientRect().x;
    const { data } = canvas.getContext("2d").getImageData(x - left - 12, y - 12, 24, 24);
    return data.some((red, i) => i % 4 === 0 && Math.min(red, data[i + 2]) > data[i + 1] + 60);
  };
});

const point = crack => mouse("mouseMoved", on[crack]);
const hold = crack => mouse("mousePressed", on[crack], { button: "left" });
const letGo = crack => mouse("mouseReleased", on[crack], { button: "left" });
const scroll = (crack, deltaY) => mouse("mouseWheel", on[crack], { deltaX: 0, deltaY });
const panAndReturn = () => keys("ArrowDown", "ArrowUp");

// The cracks that she has chosen, as the verdict numbers them.
const choices = async () => (await keptMoves()).map(move => move.choose[0] + 1);

async function litAmong(...cracks) {
  const lit = [];
  for (const crack of cracks) if (await run(`isLit(${JSON.stringify(on[crack])})`)) lit.push(crack);
  return lit.join(" and ");
}

for (const [deed, takeRing, chooseLit] of [
  ["a press", () => hold(1494), () => letGo(1494)],
  ["a scroll", () => scroll(1494, -100), () => keys("Enter")],
]) {
  test(`after the keys, ${deed} brings the light back to the pointer`, async () => {
    await openWith([]);
    await point(1494);
    await panAndReturn();
    assert.equal(await litAmong(1717, 1494), "1717");
    await takeRing();
    assert.equal(await litAmong(1717, 1494), "1494");
    await chooseLit();
    assert.deepEqual(await choices(), [1494]);
    assert.equal(await litAmong(1717, 1494), "1494");
  });
}

// 76 doesn't meet her own crack, so no choice moves the lens.
test("in any order of her deeds, just one crack is lit, and it's the one that she then chooses", async () => {
  await openWith([]);
  await point(76);
  let isHeld = false, lit = 76, nudge = 0;
  const chosen = [];
  const deeds = {
    point: () =>
      mouse("mouseMoved", { ...on[76], y: on[76].y + 1 - nudge++ % 2 }, { button: isHeld ? "left" : "none" }),
    keys: panAndReturn,
    scroll: () => scroll(76, -100).then(() => scroll(76, 100)),
    enter: () => keys("Enter").then(() => chosen.push(lit)),

    // She waits, so that no two clicks make a pair.
    button: async () => {
      isHeld = !isHeld;
      if (isHeld) return sleep(550).then(() => hold(76));
      await letGo(76);
      chosen.push(lit);
    },
  };

  const names = Object.keys(deeds), done = [];
  const pairs = names.flatMap(first => names.map(second => [first, second]));
  for (const name of pairs.flatMap(pair => [...pair, "button", ...pair, "button"])) {
    await deeds[name]();
    done.push(name);
    if (name !== "enter") lit = name === "keys" && !isHeld ? 1717 : 76;
    const when = `after ${done.slice(-4).join(", ")}, with the button ${isHeld ? "down" : "up"}`;
    assert.equal(await litAmong(1717, 76), `${lit}`, `just ${lit} should be lit ${when}`);
    assert.deepEqual(await choices(), chosen, `the wrong crack was chosen ${when}`);
  }
});

test("nothing is lit in a drag, and after it the light is still with the pointer", async () => {
  await openWith([]);
  await point(76);
  await hold(76);
  await mouse("mouseMoved", { ...on[76], x: on[76].x + 40 }, { button: "left" });
  await mouse("mouseMoved", on[76], { button: "left" });
  assert.equal(await litAmong(1717, 76), "");
  await letGo(76);
  assert.equal(await litAmong(1717, 76), "76");
});

test("a finger puts out the light that the keys or the mouse had left", async () => {
  await openWith([]);
  for (const light of [panAndReturn, () => point(1717)]) {
    await light();
    assert.equal(await litAmong(1717, 76), "1717");
    await command("Input.dispatchTouchEvent", { type: "touchStart", touchPoints: [on[76]] });
    await panAndReturn();
    assert.equal(await litAmong(1717, 76), "");
    await command("Input.dispatchTouchEvent", { type: "touchEnd", touchPoints: [] });
  }
});
