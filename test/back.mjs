#!/usr/bin/env node
// Back brings a page out of the browser's cache with all its vars, though a later page of the tab
// may have changed her search meanwhile. A page test has no such cache, so this uses Chromium's.
import assert from "node:assert";
import { test } from "node:test";
import { go, mouse, reload, run, visit } from "./lib/chromium.mjs";
import {
  choose, comeBack, news, on, open, openWith, pickAndWindTo, picture, press, settle, textOf,
  useWideWindow,
} from "./lib/playing.mjs";

await useWideWindow();

// The link is then in the tab's history twice, with another page between.
const openAgain = () => visit("/elsewhere").then(() => open());
const goToEarlier = () => go(-1).then(() => comeBack(-1));
const goToLater = () => go(1).then(() => comeBack(1));

const takeMagnifier = () => openWith().then(() => press("Take the magnifier"));

async function pickAndStartOverOnLaterPage() {
  await takeMagnifier();
  await press("Hint");
  await pickAndWindTo(24);
  await openAgain();
  await press("Start over");
}

test("if her search is as she left it, Back keeps the lens where it was, and a reload doesn't", async () => {
  await takeMagnifier();
  await choose(on[1494]);
  await press("Zoom in");

  // Her pointer leaves the bowl, and takes its light with it.
  await mouse("mouseMoved", { x: 0, y: 0 });
  const left = await picture();
  await visit("/elsewhere");
  await comeBack();
  assert(await picture() === left, "the picture isn't as she left it");
  assert.equal(await textOf(".magnification"), "×17.6");
  await reload().then(settle);
  assert.equal(await textOf(".magnification"), "×8.8");
  assert.equal(await news(), "Older!|1|0|0");
});

test("a verdict gives way to the search that she has begun since", async () => {
  await pickAndStartOverOnLaterPage();
  await press("Search by eye");
  await choose(on[2793]);
  const pin = () => run(`document.querySelector(".plan-pin")?.outerHTML`);
  const pinOn2793 = await pin();
  await goToEarlier();
  assert.equal(await news(), "Through a junction|1|By eye");
  assert.equal(await pin(), pinOn2793);
  assert.equal(await textOf(".replay, .way-back"), "");
  await press("Start over");
  await press("Keep searching");

  // The lens is on her pin now, and this is 1,717.
  await choose({ x: 791, y: 414 });
  assert.equal(await news(), "Through a junction|2|By eye");
});

test("a search gives way to the verdict on it", async () => {
  await takeMagnifier();
  await choose(on[1494]);
  await openAgain();
  await pickAndWindTo(24);
  await goToEarlier();
  assert.equal(await news(), "Yours was crack no. 1,494|1|0|0");
  const unlit = await picture();
  await mouse("mouseMoved", on[76]);
  assert(await picture() === unlit, "pointing lit a crack after her pick");
});

test("a verdict gives way to the welcome, and leaves nothing behind for her next search", async () => {
  await pickAndStartOverOnLaterPage();
  await goToEarlier();
  assert.equal(await textOf(".panel button"), "Take the magnifier|Search by eye");
  await press("Take the magnifier");
  assert.equal(await news(), "Among the finest cracks|0|0|0");
  await press("Hint");
  await pickAndWindTo(0);
  assert.equal(await news(), "Back into the fire");
});

test("Forward gives the verdict too, and a replay that she had left is at its end", async () => {
  await openWith();
  await openAgain();
  await goToEarlier();
  await press("Take the magnifier");
  await press("Hint");
  await pickAndWindTo(0);
  assert.equal(await news(), "Back into the fire");
  await goToLater();
  assert.equal(await news(), "Yours was crack no. 1,717|0|0|1");
  await goToEarlier();
  assert.equal(await news(), "Yours was crack no. 1,717|0|0|1");
});
