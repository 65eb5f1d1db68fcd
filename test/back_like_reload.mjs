#!/usr/bin/env node
// Whatever she left on a page, and whatever the tab has kept since, Back gives what a reload would.
import assert from "node:assert";
import { test } from "node:test";
import { addToPages, run } from "./lib/chromium.mjs";
import { comeBack, leaveAndKeep, openWith, picture } from "./lib/playing.mjs";

await addToPages(() => {
  // She moves the lens and the replay from where a reload puts them, and leaves a question open.
  window.fiddle = async () => {
    if (document.querySelector(".replay")) await windTo(2);
    if (document.querySelector(".score")) press("Zoom in");
    if (document.querySelector(".guide")) press("Start over");
    await new Promise(requestAnimationFrame);
  };
});

const allShown = async () =>
  ({ canvas: await picture(), words: await run(`document.querySelector("main").innerText`) });

// No search, and one of each kind before and after her pick.
const guided = [{ choose: [1493, 4] }, "take_hint"], byEye = ["go_by_eye", { choose: [2792, 3] }];
const diaries = [undefined, guided, [...guided, "pick"], byEye, [...byEye, "pick"]];

test("from any diary to any other, Back gives the words and the picture of a reload", async () => {
  const reloaded = [];
  for (const moves of diaries) {
    await openWith(moves);
    reloaded.push(await allShown());
    assert.equal(reloaded.at(-1).words.includes("Yours was crack"), moves?.at(-1) === "pick");
  }

  // There are five, so these strides go from each one to every other.
  let found = diaries.length - 1;
  for (const stride of [1, 2, 3, 4].flatMap(stride => diaries.map(() => stride))) {
    const left = found;
    found = (left + stride) % diaries.length;
    await run("fiddle()");
    await leaveAndKeep(diaries[found]);
    await comeBack();

    const { words, canvas } = await allShown();
    const change = `after ${JSON.stringify(diaries[left])} became ${JSON.stringify(diaries[found])}`;
    assert(words === reloaded[found].words, `the words are wrong ${change}:\n${words}`);
    assert(canvas === reloaded[found].canvas, `the picture is wrong ${change}`);
  }
});
