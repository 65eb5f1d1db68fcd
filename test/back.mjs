#!/usr/bin/env node
// Back brings a page out of the browser's cache with all its vars, though a later page of the tab
// may have changed her search meanwhile. A page test has no such cache, so this uses Chromium's.
import assert from "node:assert";
import { inTab } from "./lib/chromium.mjs";

// This function runs in the page, before the page's own script.
function addHelpers() {
  window.textOf = selector =>
    [...document.querySelectorAll(selector)].map(element => element.textContent).join("|");
}

const link = "/?ware=celadon&number=4242";

// In a window of 1280 by 800, where the magnifier drops.
const on1494 = { x: 851, y: 356 }, on2793 = { x: 857, y: 386 }, on76 = { x: 1020, y: 370 };

await inTab(addHelpers, async ({ run, visit, click, resize, go, command }) => {
  const settle = () => run("picture().then(() => {})");
  const press = label => run(`press("${label}")`).then(settle);
  const choose = pixel => click(pixel).then(settle);
  const textOf = selector => run(`textOf("${selector}")`);
  const news = () => textOf(".note h2, .score dd");
  const pick = () => run("press('My pin is on the first crack'); windTo(24)").then(settle);
  const open = () => visit(link).then(settle);
  const comeAgain = () => visit("/elsewhere").then(open);

  const goTwice = async offset => {
    await go(offset);
    assert((await go(offset)).wasCached, "the page didn't come from the cache");
    await settle();
  };

  const startAfresh = async () => {
    await visit("/elsewhere");
    await run("sessionStorage.clear()");
    await open();
    await press("Take the magnifier");
  };

  await resize(1280, 800);

  // A verdict gives way to the search that she has begun since.
  await startAfresh();
  await press("Hint");
  await pick();
  await comeAgain();
  await press("Start over");
  await press("Search by eye");
  await choose(on2793);
  const pin = () => run(`document.querySelector(".plan-pin")?.outerHTML`);
  const pinOn2793 = await pin();
  await goTwice(-1);
  assert.equal(await news(), "Through a junction|1|By eye");
  assert.equal(await pin(), pinOn2793);
  assert.equal(await textOf(".replay, .way-back"), "");
  await press("Start over");
  await press("Keep searching");

  // The lens is on her pin now, and this is 1,717.
  await choose({ x: 791, y: 414 });
  assert.equal(await news(), "Through a junction|2|By eye");

  // A search gives way to the verdict on it.
  await startAfresh();
  await choose(on1494);
  await comeAgain();
  await pick();
  await goTwice(-1);
  assert.equal(await news(), "Yours was crack no. 1,494|1|0|0");
  const unlit = await run("picture()");
  await command("Input.dispatchMouseEvent", { type: "mouseMoved", ...on76 });
  assert(await run("picture()") === unlit, "pointing lit a crack after her pick");

  // A verdict gives way to the welcome, and leaves nothing behind for her next search.
  await startAfresh();
  await press("Hint");
  await pick();
  await comeAgain();
  await press("Start over");
  await goTwice(-1);
  assert.equal(await textOf(".panel button"), "Take the magnifier|Search by eye");
  await press("Take the magnifier");
  assert.equal(await news(), "Among the finest cracks|0|0|0");

  // Forward is the same, and a reload wouldn't keep her waiting for a replay that she had left.
  await press("Hint");
  await run("press('My pin is on the first crack'); windTo(0)").then(settle);
  assert.equal(await news(), "Back into the fire");
  await goTwice(1);
  assert.equal(await news(), "Yours was crack no. 1,717|0|0|1");
  await goTwice(-1);
  assert.equal(await news(), "Yours was crack no. 1,717|0|0|1");
});
