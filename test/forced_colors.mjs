#!/usr/bin/env node
// A high-contrast theme replaces the page's colors. A page test can't set one, or read any pixels
// but a canvas's, so this looks at Chromium's pictures of the buttons.
import assert from "node:assert";
import { test } from "node:test";
import { addToPages, click, command, run } from "./lib/chromium.mjs";
import { openWith, pickAndWindTo, press, settle, useWideWindow } from "./lib/playing.mjs";

await useWideWindow();
await addToPages(() => {
  // Each enabled button that's in front, with the part of the window that's inside its border.
  window.buttons = () =>
    [...(document.querySelector("dialog") ?? document).querySelectorAll("button:enabled")]
      .filter(button => button.ariaDisabled !== "true")
      .map(button => {
        const { x, y, width, height } = button.getBoundingClientRect();
        const inside = { x: x + 6, y: y + 6, width: width - 12, height: height - 12 };
        return { name: button.ariaLabel ?? button.textContent, inside };
      });

  // The contrast of the lightest pixel with the darkest, as WCAG reckons it, from 1 to 21.
  window.contrastIn = async (png, { x, y, width, height }) => {
    const bitmap = await createImageBitmap(new Blob([Uint8Array.from(atob(png), c => c.charCodeAt())]));
    const pen = new OffscreenCanvas(width, height).getContext("2d");
    pen.drawImage(bitmap, -Math.round(x), -Math.round(y));
    const { data } = pen.getImageData(0, 0, pen.canvas.width, pen.canvas.height);
    const linear = i => (data[i] / 255) ** 2.2, lights = [];
    for (let i = 0; i < data.length; i += 4) {
      lights.push(0.2126 * linear(i) + 0.7152 * linear(i + 1) + 0.0722 * linear(i + 2));
    }
    return (Math.max(...lights) + 0.05) / (Math.min(...lights) + 0.05);
  };
});

const screenshot = async clip => (await command("Page.captureScreenshot", { clip })).data;
const contrastIn = (png, inside) => run(`contrastIn("${png}", ${JSON.stringify(inside)})`);
const setTheme = (forced, scheme) =>
  command("Emulation.setEmulatedMedia", {
    features: [{ name: "forced-colors", value: forced }, { name: "prefers-color-scheme", value: scheme }],
  });

test("in ordinary colors, Sound is a bare icon like the one beside it", async () => {
  await setTheme("none", "light");
  await openWith();
  const background = `getComputedStyle(document.querySelector("[aria-label=Sound]")).backgroundColor`;
  assert.equal(await run(background), "rgba(0, 0, 0, 0)");
});

test("with forced colors, Sound can be seen, and looks different on and off", async () => {
  await openWith();
  const { inside: sound } = (await run("buttons()")).find(button => button.name === "Sound");
  for (const scheme of ["light", "dark"]) {
    await setTheme("active", scheme);
    const looks = [];
    for (const state of ["on", "off"]) {
      await settle();
      assert(await contrastIn(await screenshot(), sound) > 4.5, `Sound can't be seen when ${state}, in ${scheme}`);
      looks.push(await screenshot({ ...sound, scale: 1 }));
      await click(sound);
    }

    assert(looks[0] !== looks[1], `Sound looks the same on and off, in ${scheme}`);
  }
});

test("on every screen, what's on each button stands out, even if it's pressed or current", async () => {
  const unseen = new Set();
  for (const arrive of [
    () => openWith(),
    () => press("Take the magnifier"),
    () => press("Start over"),
    () => press("Keep searching").then(() => press("Hint")),
    () => pickAndWindTo(24),
    () => press("Junction from 1,717 to 1,494"),
    () => press("Other bowls"),
  ]) {
    await arrive();
    for (const scheme of ["light", "dark"]) {
      await setTheme("active", scheme);
      await settle();
      const png = await screenshot();
      for (const { name, inside } of await run("buttons()")) {
        if (await contrastIn(png, inside) <= 4.5) unseen.add(`${name}, in ${scheme}`);
      }
    }
  }

  assert(unseen.size === 0, `these buttons can't be seen: ${[...unseen].join("; ")}`);
});
