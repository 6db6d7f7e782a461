#!/usr/bin/env node
// Restarts Chromium's GPU process, which wipes every canvas, and expects the page to come back.
import assert from "node:assert/strict";
import { inChromium } from "./lib/chromium.mjs";

// Only an accelerated canvas is wiped, so this gives Chromium a GPU that's drawn in software.
const accelerated = [
  "--enable-gpu", "--use-gl=angle", "--use-angle=swiftshader", "--enable-unsafe-swiftshader",
  "--enable-gpu-rasterization", "--ignore-gpu-blocklist", "--disable-gpu-process-crash-limit",
];

// Each season's pond, pair, destination and brood, as in site/src/rules/fixtures.tests.
const shortGame = [
  ["Home Pond", "Pip Mabel", "Willow Pool", "Fern Gus Hazel"],
  ["Home Pond", "Wren Pip", "Alder Tarn", "Ivo Juno Moss"],
  ["Willow Pool", "Gus Olive", "Reed Marsh", "Puck Rue Sage"],
  ["Alder Tarn", "Moss Juno", "Lily Mere", "Wilf Zia Bea"],
  ["Reed Marsh", "Puck Rue", "Sunset Bay", "Edie Flax Hob"],
];

// The middle of the trail from each pond to the next, as in site/src/art/layout.stet.
const waypoints = {
  "Sunset Bay": [243, 585], "Reed Marsh": [118, 382], "Willow Pool": [312, 186], "Home Pond": [688, 186],
  "Alder Tarn": [882, 382], "Lily Mere": [757, 585], "Sunrise Bay": [500, 764],
};

async function playSeason(tab, season) {
  const [nursery, pair, destination, brood] = shortGame[season - 1];
  await tab.press(nursery, ...pair.split(" "), "Hatch their clutch");
  await tab.press(destination, ...brood.split(" "), `Settle them in ${destination}`);
}

// The ponds from which a golden ribbon is painted to the next.
function ribbons(tab) {
  return tab.ask((spots) => {
    // Reading the land itself would take it off the GPU, so this reads a copy.
    const pen = new OffscreenCanvas(1000, 800).getContext("2d", { willReadFrequently: true });
    pen.drawImage(document.querySelector("#land"), 0, 0, 1000, 800);
    return Object.keys(spots).filter((pond) => `${pen.getImageData(...spots[pond], 1, 1).data}` === "245,189,46,255");
  }, waypoints);
}

// What's painted on each canvas of the page, as one text.
function pictures(tab) {
  return tab.ask(() => [...document.querySelectorAll("canvas")].map((one) => one.toDataURL()).join());
}

// The pictures, once any dance or visit is over. No stage of a visit lasts three seconds.
async function stillPictures(tab) {
  let still, since;
  await tab.until("the pictures are still", async () => {
    const [now, latest] = [Date.now(), await pictures(tab)];
    if (latest !== still) [still, since] = [latest, Date.now()];
    return now - since > 3000;
  });

  return still;
}

// Returns once every canvas has been wiped and given back.
async function resetGraphics(tab) {
  await tab.ask(() => {
    window.unrestored = new Set(document.querySelectorAll("canvas"));
    for (const canvas of unrestored) canvas.oncontextrestored = () => unrestored.delete(canvas);
  });

  await tab.sendToBrowser("Browser.crashGpuProcess");
  await tab.until("each canvas is restored", () => tab.ask(() => [...unrestored].every((one) => !one.isConnected)));
}

async function expectToComeBack(tab, what, { resets = 1 } = {}) {
  const save = () => tab.ask(() => localStorage.getItem("valley"));
  const [before, saved] = [await stillPictures(tab), await save()];
  for (let count = 0; count < resets; count++) {
    await resetGraphics(tab);
    await tab.until(`${what} is as it was, pixel for pixel`, async () => (await pictures(tab)) === before);
    assert.equal(await save(), saved);
  }
}

await inChromium(accelerated, async (tab) => {
  // The ducks then keep still, so two pictures of the map can be compared.
  await tab.emulate({ "prefers-reduced-motion": "reduce" });

  await playSeason(tab, 1);
  await tab.press("Home Pond", "Wren", "Pip");
  await expectToComeBack(tab, "a pond with a finished courtship", { resets: 2 });
  assert.deepEqual(await ribbons(tab), ["Willow Pool"]);
  assert.deepEqual(await tab.texts(".trail"), ["11"]);
  assert.deepEqual(await tab.texts(".duck[aria-pressed=true] .name"), ["Pip", "Wren"]);

  await tab.press("Wren", "Pip");
  for (const season of [2, 3, 4, 5]) await playSeason(tab, season);
  await tab.press("Look back", "Previous season", "Previous season", "Reed Marsh");
  await expectToComeBack(tab, "the look back");
  assert.deepEqual(await ribbons(tab), ["Reed Marsh", "Willow Pool", "Home Pond"]);
  assert.deepEqual(await tab.texts(".trail"), ["5", "18", "11"]);

  await tab.press("Puck’s family");
  await expectToComeBack(tab, "a family");
});
