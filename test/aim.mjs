#!/usr/bin/env node
// The keys aim at the middle of the lens, and the mouse at its pointer. A page test can't turn the
// wheel without moving the pointer, so this mixes the two in Chromium.
import assert from "node:assert";
import { setTimeout as sleep } from "node:timers/promises";
import { inTab } from "./lib/chromium.mjs";

// This function runs in the page, before the page's own script.
function addHelpers() {
  // Whether the light's magenta is within 12 pixels of a point in the window.
  window.isLit = async ({ x, y }) => {
    for (const _ of [1, 2]) await new Promise(requestAnimationFrame);
    const canvas = document.querySelector("#glass"), left = canvas.getBoundingClientRect().x;
    const { data } = canvas.getContext("2d").getImageData(x - left - 12, y - 12, 24, 24);
    return data.some((red, i) => i % 4 === 0 && Math.min(red, data[i + 2]) > data[i + 1] + 60);
  };

  // The cracks that she has chosen, as the verdict numbers them.
  window.choices = () =>
    JSON.parse(sessionStorage.moves)["celadon 4242"].map(move => move.choose[0] + 1);
}

// In a window of 1280 by 800, where the magnifier drops. 1,717 is in the middle of the lens.
const places = { 1717: { x: 824, y: 400 }, 1494: { x: 851, y: 356 }, 76: { x: 1020, y: 370 } };

await inTab(addHelpers, async ({ run, visit, resize, command }) => {
  const mouse = (type, crack, more) =>
    command("Input.dispatchMouseEvent", { type, ...places[crack], ...more });
  const point = crack => mouse("mouseMoved", crack);
  const hold = crack => mouse("mousePressed", crack, { button: "left" });
  const letGo = crack => mouse("mouseReleased", crack, { button: "left" });
  const scroll = (crack, deltaY) => mouse("mouseWheel", crack, { deltaX: 0, deltaY });
  const keys = async (...names) => {
    for (const key of names) {
      for (const type of ["keyDown", "keyUp"]) await command("Input.dispatchKeyEvent", { type, key });
    }
  };

  const litAmong = async (...cracks) => {
    const lit = [];
    for (const crack of cracks) if (await run(`isLit(${JSON.stringify(places[crack])})`)) lit.push(crack);
    return lit.join(" and ");
  };

  const startAfresh = async () => {
    await visit("/elsewhere");
    await run(`sessionStorage.moves = '{"celadon 4242":[]}'`);
    await visit("/?ware=celadon&number=4242");
    await run("picture().then(() => {})");
  };

  await resize(1280, 800);

  // After the keys, a press or a scroll brings the light back to the pointer.
  for (const [comeBack, choose] of [
    [() => hold(1494), () => letGo(1494)],
    [() => scroll(1494, -100), () => keys("Enter")],
  ]) {
    await startAfresh();
    await point(1494);
    await keys("ArrowDown", "ArrowUp");
    assert.equal(await litAmong(1717, 1494), "1717");
    await comeBack();
    assert.equal(await litAmong(1717, 1494), "1494");
    await choose();
    assert.deepEqual(await run("choices()"), [1494]);
    assert.equal(await litAmong(1717, 1494), "1494");
  }

  // In any order of her deeds, just one crack is lit, and it's the one that she then chooses. 76
  // doesn't meet her own, so no choice moves the lens.
  await startAfresh();
  await point(76);
  let isHeld = false, lit = 76, nudge = 0;
  const chosen = [];
  const deeds = {
    point: () => mouse("mouseMoved", 76, { y: 371 - nudge++ % 2, button: isHeld ? "left" : "none" }),
    keys: () => keys("ArrowDown", "ArrowUp"),
    scroll: () => scroll(76, -100).then(() => scroll(76, 100)),
    enter: () => keys("Enter").then(() => chosen.push(lit)),

    // She waits, so that no two clicks make a pair.
    button: async () => {
      isHeld = !isHeld;
      if (isHeld) return sleep(550).then(() => hold(76));
      await letGo(76);
      chosen.push(lit);
    },
  };

  const names = Object.keys(deeds), done = [];
  const pairs = names.flatMap(first => names.map(second => [first, second]));
  for (const name of pairs.flatMap(pair => [...pair, "button", ...pair, "button"])) {
    await deeds[name]();
    done.push(name);
    if (name !== "enter") lit = name === "keys" && !isHeld ? 1717 : 76;
    const after = `after ${done.slice(-4).join(", ")}, with the button ${isHeld ? "down" : "up"}`;
    assert.equal(await litAmong(1717, 76), `${lit}`, `just ${lit} should be lit ${after}`);
    assert.deepEqual(await run("choices()"), chosen, `the wrong crack was chosen ${after}`);
  }

  // Nothing is lit in a drag, and after it the light is still with the pointer.
  if (!isHeld) await hold(76);
  await mouse("mouseMoved", 76, { x: 1060, button: "left" });
  await mouse("mouseMoved", 76, { button: "left" });
  assert.equal(await litAmong(1717, 76), "");
  await letGo(76);
  assert.equal(await litAmong(1717, 76), "76");

  // A finger has no light, so it puts out the one that the keys or the mouse had left.
  for (const aim of [() => keys("ArrowDown", "ArrowUp"), () => point(1717)]) {
    await aim();
    assert.equal(await litAmong(1717, 76), "1717");
    await command("Input.dispatchTouchEvent", { type: "touchStart", touchPoints: [places[76]] });
    await keys("ArrowDown", "ArrowUp");
    assert.equal(await litAmong(1717, 76), "");
    await command("Input.dispatchTouchEvent", { type: "touchEnd", touchPoints: [] });
  }
});
