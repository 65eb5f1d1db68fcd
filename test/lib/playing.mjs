// Helpers for playing a bowl in a script. It's celadon no. 4242, unless the script names another.
import assert from "node:assert";
import { addToPages, click, go, resize, run, visit } from "./chromium.mjs";

// Where some cracks are in the wide window as the magnifier drops, by the verdict's numbers. She
// starts on 1,717, in the middle of the lens. It ends on 1,494, which ends on 76, and 2,793 ends on it.
export const on = {
  1717: { x: 824, y: 400 },
  1494: { x: 851, y: 356 },
  2793: { x: 857, y: 386 },
  76: { x: 1020, y: 370 },
};

export const useWideWindow = () => resize(1280, 800);

// Waits until the canvas has stayed the same for 20 frames.
export const settle = () => run("settle()");

export const picture = () => settle().then(() => run(`document.querySelector("#glass").toDataURL()`));

export const open = (number = 4242) => visit(`/?ware=celadon&number=${number}`).then(settle);

// She goes to another page, and the tab keeps these moves meanwhile. With none, it has no search.
export async function leaveAndKeep(moves) {
  await visit("/elsewhere");
  await run(`sessionStorage.moves = '${JSON.stringify({ "celadon 4242": moves })}'`);
}

export const openWith = moves => leaveAndKeep(moves).then(() => open());

export const keptMoves = () => run(`JSON.parse(sessionStorage.moves)["celadon 4242"]`);

// Goes Back or Forward to a page that has been in the browser's cache.
export async function comeBack(offset = -1) {
  assert((await go(offset)).wasCached, "the page didn't come from the cache");
  await settle();
}

export const choose = pixel => click(pixel).then(settle);

// These work a control from inside the page, so the pointer and the focus stay where they are.
export const press = label => run(`press("${label}")`).then(settle);
export const windTo = seconds => run(`windTo(${seconds})`).then(settle);
export const pickAndWindTo = seconds =>
  run("press('My pin is on the first crack')").then(() => windTo(seconds));

export const textOf = selector =>
  run(`[...document.querySelectorAll("${selector}")].map(element => element.textContent).join("|")`);

export const news = () => textOf(".note h2, .score dd");

await addToPages(() => {
  window.press = label =>
    [...document.querySelectorAll("button")]
      .find(button => (button.ariaLabel ?? button.textContent) === label)
      .click();

  window.windTo = async seconds => {
    await new Promise(requestAnimationFrame);
    const slider = document.querySelector("input[type=range]");
    slider.value = seconds;
    slider.dispatchEvent(new Event("input", { bubbles: true }));
  };

  window.settle = async () => {
    let last, frames = 0;
    while (frames < 20) {
      await new Promise(requestAnimationFrame);
      const canvas = document.querySelector("#glass");
      const image = canvas?.getContext("2d").getImageData(0, 0, canvas.width, canvas.height);
      const next = image && new Int32Array(image.data.buffer);
      const isSame = next && next.length === last?.length && next.every((pixel, i) => pixel === last[i]);
      frames = isSame ? frames + 1 : 0;
      last = next;
    }
  };
});
