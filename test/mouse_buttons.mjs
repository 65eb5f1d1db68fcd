#!/usr/bin/env node
// A page test has no middle button, so this clicks with all three in Chromium.
import assert from "node:assert";
import { test } from "node:test";
import { setTimeout as sleep } from "node:timers/promises";
import { click, keys } from "./lib/chromium.mjs";
import {
  choose, keptMoves, news, on, openWith, press, settle, textOf, useWideWindow,
} from "./lib/playing.mjs";

await useWideWindow();

test("after Escape has declined Start over, her search goes on, by the main button alone", async () => {
  await openWith([]);
  await choose(on[1494]);
  await press("Start over");
  assert.match(await textOf("dialog"), /Forget this search\?/);
  await keys("Escape").then(settle);
  assert.equal(await textOf("dialog"), "");
  assert.equal(await news(), "Older!|1|0|0");

  const kept = await keptMoves();
  for (const button of ["middle", "right"]) {
    await click(on[76], button);

    // She waits, so that no two clicks make a pair.
    await sleep(550);
    assert.deepEqual(await keptMoves(), kept, `the ${button} button chose a crack`);
  }

  await choose(on[76]);
  assert.equal(await news(), "Older!|2|0|0");
});
