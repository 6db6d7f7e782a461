#!/usr/bin/env node
// Turns on forced colors, as a high-contrast theme does, and reads what's chosen from the screen's pixels.
import assert from "node:assert/strict";
import { inChromium } from "./lib/chromium.mjs";

// This runs in the page. For each match, it gives the luminance of the paper and of the ink for each
// of its words and icons.
async function readScreen(png, selector) {
  const screen = await createImageBitmap(new Blob([Uint8Array.from(atob(png), (char) => char.charCodeAt(0))]));
  const pen = new OffscreenCanvas(screen.width, screen.height).getContext("2d", { willReadFrequently: true });
  pen.drawImage(screen, 0, 0);

  // This is WCAG's relative luminance, plus the 0.05 that its contrast ratio adds.
  const linear = (byte) => (byte <= 10 ? byte / 255 / 12.92 : ((byte / 255 + 0.055) / 1.055) ** 2.4);
  const luminance = ([red, green, blue]) => 0.2126 * linear(red) + 0.7152 * linear(green) + 0.0722 * linear(blue) + 0.05;

  // Most of a box is paper. The ink is its darkest or its lightest pixels, leaving out a few strays.
  function read(name, { x, y, width, height }) {
    const { data } = pen.getImageData(...[x, y, width, height].map((length) => length * devicePixelRatio));
    const shades = Float64Array.from({ length: data.length / 4 }, (_, at) => luminance(data.subarray(4 * at))).sort();
    const [darkest, paper, lightest] = [0.02, 0.5, 0.98].map((share) => shades[Math.floor(share * shades.length)]);
    return { name, paper, ink: paper / darkest > lightest / paper ? darkest : lightest };
  }

  function partsOf(node) {
    if (node.nodeName === "svg") return [read(node.closest("[aria-label]").ariaLabel, node.getBoundingClientRect())];
    if (node.nodeName !== "#text") return [...node.childNodes].flatMap(partsOf);
    const words = new Range();
    words.selectNode(node);
    return [...words.getClientRects()].slice(0, 1).map((box) => read(node.data.trim(), box));
  }

  return [...document.querySelectorAll(selector)].map(partsOf);
}

const contrast = (one, other) => Math.max(one, other) / Math.min(one, other);

// Whatever is chosen in `scope` can be read, and its paper stands out from that of every button
// that isn't. Returns the words and moves of each.
async function readChoices(tab, scope) {
  await tab.ask(() => Promise.allSettled(document.getAnimations().map((one) => one.finished)));
  const { data } = await tab.send("Page.captureScreenshot", { optimizeForSpeed: true });
  const chosen = await tab.ask(readScreen, data, `${scope} [aria-pressed=true]`);
  const others = (await tab.ask(readScreen, data, `${scope} [aria-pressed=false]`)).flat();
  for (const { name, paper, ink } of chosen.flat()) {
    assert.ok(contrast(paper, ink) >= 4.5, `"${name}" has a contrast of ${contrast(paper, ink).toFixed(1)}`);
    assert.ok(others.every((other) => contrast(paper, other.paper) >= 3), `"${name}" doesn't look chosen`);
  }

  return chosen.map((parts) => parts.map(({ name }) => name).join(" "));
}

// It's the same with the pointer on each, where a click leaves it.
async function expectChoices(tab, scope, expected) {
  const middles = await tab.ask((selector) => [...document.querySelectorAll(selector)]
    .map((one) => one.getBoundingClientRect())
    .map(({ x, y, width, height }) => ({ x: x + width / 2, y: y + height / 2 })), `${scope} [aria-pressed=true]`);

  for (const spot of [...middles, { x: 0, y: 0 }]) {
    await tab.send("Input.dispatchMouseEvent", { type: "mouseMoved", ...spot });
    await tab.nextFrame();
    assert.deepEqual(await readChoices(tab, scope), expected);
  }
}

for (const theme of ["light", "dark"]) {
  await inChromium([], async (tab) => {
    await tab.emulate({ "forced-colors": "active", "prefers-color-scheme": theme });
    await tab.resize(1280, 800, 2);

    await tab.press("Mabel", "Wren");
    await expectChoices(tab, "main", [
      "Home Pond",
      "Mabel whistle bob whistle bob splash whistle splash",
      "Wren bob whistle bob whistle whistle splash",
    ]);

    for (const [opener, closer] of [["Change", "Cancel"], ["New valley", "Stay here"]]) {
      await tab.press(opener);
      await expectChoices(tab, "dialog", ["choosy Up to 2 differences A good first ring."]);
      await tab.press(closer);
    }

    await tab.press("Mabel", "Wren", "Pip", "Mabel", "Hatch their clutch", "Gus");
    await expectChoices(tab, "main", ["Willow Pool", "On to Willow Pool", "Gus whistle bob bob bob splash whistle splash 1"]);

    await tab.press("Look back");
    await expectChoices(tab, "main", ["Look back Look back", "Home Pond"]);
  });
}
