#!/usr/bin/env node
// Whatever she left on a page, and whatever the tab has kept since, Back gives what a reload would.
import assert from "node:assert";
import { inTab } from "./lib/chromium.mjs";

// This function runs in the page, before the page's own script.
function addHelpers() {
  window.allShown = async () => {
    const canvas = await picture();
    return { canvas, words: document.querySelector("main").innerText };
  };

  // She moves the lens and the replay from where a reload puts them, and leaves a question open.
  window.fiddle = async () => {
    if (document.querySelector(".replay")) await windTo(2);
    if (document.querySelector(".score")) press("Zoom in");
    if (document.querySelector(".guide")) press("Start over");
    await new Promise(requestAnimationFrame);
  };
}

// No search, and one of each kind before and after her pick.
const guided = [{ choose: [1493, 4] }, "take_hint"], byEye = ["go_by_eye", { choose: [2792, 3] }];
const diaries = [undefined, guided, [...guided, "pick"], byEye, [...byEye, "pick"]]
  .map(moves => JSON.stringify({ "celadon 4242": moves }));

await inTab(addHelpers, async ({ run, visit, go }) => {
  const keepElsewhere = async diary => {
    await visit("/elsewhere");
    await run(`sessionStorage.moves = '${diary}'`);
  };

  const reloaded = [];
  for (const diary of diaries) {
    await keepElsewhere(diary);
    await visit("/?ware=celadon&number=4242");
    reloaded.push(await run("allShown()"));
    assert.equal(reloaded.at(-1).words.includes("Yours was crack"), diary.includes("pick"));
  }

  // There are five, so these strides go from each one to every other.
  let found = diaries.length - 1;
  for (const stride of [1, 2, 3, 4].flatMap(stride => diaries.map(() => stride))) {
    const left = found;
    found = (left + stride) % diaries.length;
    await run("fiddle()");
    await keepElsewhere(diaries[found]);
    assert((await go(-1)).wasCached, "the page didn't come from the cache");

    const { words, canvas } = await run("allShown()");
    const change = `after ${diaries[left]} became ${diaries[found]}`;
    assert(words === reloaded[found].words, `the words are wrong ${change}:\n${words}`);
    assert(canvas === reloaded[found].canvas, `the picture is wrong ${change}`);
  }
});
