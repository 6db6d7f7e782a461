#!/usr/bin/env node
// Restarts Chromium's GPU process, which wipes every canvas, and expects the page to come back.
import assert from "node:assert/strict";
import { inChromium } from "./lib/chromium.mjs";

// Only an accelerated canvas is wiped, so this gives Chromium a GPU that's drawn in software.
const accelerated = [
  "--enable-gpu", "--use-gl=angle", "--use-angle=swiftshader", "--enable-unsafe-swiftshader",
  "--enable-gpu-rasterization", "--ignore-gpu-blocklist", "--disable-gpu-process-crash-limit",
];

// Each season's pond, pair, destination and brood, as in site/src/rules/fixtures.tests.
const shortGame = [
  ["Home Pond", "Pip Mabel", "Willow Pool", "Fern Gus Hazel"],
  ["Home Pond", "Wren Pip", "Alder Tarn", "Ivo Juno Moss"],
  ["Willow Pool", "Gus Olive", "Reed Marsh", "Puck Rue Sage"],
  ["Alder Tarn", "Moss Juno", "Lily Mere", "Wilf Zia Bea"],
  ["Reed Marsh", "Puck Rue", "Sunset Bay", "Edie Flax Hob"],
  ["Lily Mere", "Wilf Zia", "Sunrise Bay", "Lupin Midge Opal"],
];

// The middle of the trail from each pond to the next, as in site/src/art/layout.stet.
const waypoints = {
  "Sunset Bay": [243, 585], "Reed Marsh": [118, 382], "Willow Pool": [312, 186], "Home Pond": [688, 186],
  "Alder Tarn": [882, 382], "Lily Mere": [757, 585], "Sunrise Bay": [500, 764],
};

async function chooseBrood(tab, season) {
  const [nursery, pair, destination, brood] = shortGame[season - 1];
  await tab.press(nursery, ...pair.split(" "), "Hatch their clutch", destination, ...brood.split(" "));
}

async function playSeason(tab, season) {
  await chooseBrood(tab, season);
  await tab.press(`Settle them in ${shortGame[season - 1][2]}`);
}

// This runs in the page. Reading a canvas itself would take it off the GPU, so these read copies.
function addReaders() {
  window.copyOf = (canvas, width = canvas.width, height = canvas.height) => {
    const pen = new OffscreenCanvas(width, height).getContext("2d", { alpha: false, willReadFrequently: true });
    pen.drawImage(canvas, 0, 0, width, height);
    return pen;
  };

  // The pixels of each canvas of the page, over black.
  window.pictures = () => [...document.querySelectorAll("canvas")]
    .map((canvas) => copyOf(canvas).getImageData(0, 0, canvas.width, canvas.height).data);

  // A GPU doesn't always smooth an edge in the same way, and was seen to differ by up to 9.
  window.isAsRemembered = () => pictures().every((picture, at) =>
    picture.length === remembered[at].length && picture.every((byte, index) => Math.abs(byte - remembered[at][index]) <= 24));
}

// The ponds from which a golden ribbon is painted to the next.
function ribbons(tab) {
  return tab.ask((spots) => {
    const land = copyOf(document.querySelector("#land"), 1000, 800);
    return Object.keys(spots).filter((pond) => `${land.getImageData(...spots[pond], 1, 1).data}` === "245,189,46,255");
  }, waypoints);
}

function isAllPainted(tab) {
  return tab.ask(() => pictures().every((picture) => picture.some((byte) => 0 < byte && byte < 255)));
}

// Remembers the pictures once any dance or visit is over. No stage of a visit lasts three seconds.
async function rememberPictures(tab) {
  const remember = () => tab.ask(() => ((window.remembered = pictures()), Date.now()));
  let since = await remember();
  await tab.until("the pictures are still", async () => {
    const now = Date.now();
    if (!(await tab.ask(() => isAsRemembered()))) since = await remember();
    return now - since > 3000;
  });

  await remember();
}

// Returns once every canvas has been wiped and given back. `whileLost` names a button to press in between.
async function resetGraphics(tab, { whileLost } = {}) {
  await tab.ask((label) => {
    const button = [...document.querySelectorAll("button")].find((one) => one.textContent === label);
    document.querySelector("#land").oncontextlost = () => button?.click();
    window.unrestored = new Set(document.querySelectorAll("canvas"));
    for (const canvas of unrestored) canvas.oncontextrestored = () => unrestored.delete(canvas);
  }, whileLost);

  await tab.sendToBrowser("Browser.crashGpuProcess");
  await tab.until("each canvas is restored", () => tab.ask(() => [...unrestored].every((one) => !one.isConnected)));
}

// Whatever canvases the page has, each comes back as it was, and nothing else changes.
async function expectToComeBack(tab, what, { resets = 1 } = {}) {
  const rest = () => tab.ask(() => [localStorage.getItem("valley"), document.body.innerHTML]);
  await rememberPictures(tab);
  assert.ok(await isAllPainted(tab));
  const before = await rest();
  for (let count = 0; count < resets; count++) {
    await resetGraphics(tab);
    await tab.until(`${what} is as it was`, () => tab.ask(() => isAsRemembered()));
    assert.deepEqual(await rest(), before);
  }
}

function inFirstValley(steps) {
  return inChromium(accelerated, async (tab) => {
    // The ducks then keep still, so two pictures of the map can be compared.
    await tab.emulate({ "prefers-reduced-motion": "reduce" });
    await tab.resize(1000, 600);
    await tab.ask(addReaders);
    await steps(tab);
  });
}

async function resetInPondAndLookBack(tab) {
  await playSeason(tab, 1);
  await tab.press("Home Pond", "Wren", "Pip");
  await expectToComeBack(tab, "a pond with a finished courtship", { resets: 2 });
  assert.deepEqual(await ribbons(tab), ["Willow Pool"]);
  assert.deepEqual(await tab.texts(".trail"), ["11"]);
  assert.deepEqual(await tab.texts(".duck[aria-pressed=true] .name"), ["Pip", "Wren"]);

  await tab.press("Wren", "Pip");
  for (const season of [2, 3, 4, 5]) await playSeason(tab, season);
  await tab.press("Look back", "Previous season", "Previous season", "Reed Marsh");
  await expectToComeBack(tab, "the look back");
  assert.deepEqual(await ribbons(tab), ["Reed Marsh", "Willow Pool", "Home Pond"]);
  assert.deepEqual(await tab.texts(".trail"), ["5", "18", "11"]);

  await tab.press("Puck’s family");
  await expectToComeBack(tab, "a family");
}

async function resetInClutchAndFinale(tab) {
  // A link that's made while the graphics are out is there when they're back.
  await playSeason(tab, 1);
  await chooseBrood(tab, 2);
  await resetGraphics(tab, { whileLost: "Settle them in Alder Tarn" });
  await tab.until("nothing is blank", () => isAllPainted(tab));
  assert.deepEqual(await ribbons(tab), ["Willow Pool", "Home Pond"]);

  for (const season of [3, 4, 5]) await playSeason(tab, season);
  await chooseBrood(tab, 6);
  await expectToComeBack(tab, "a clutch with a chosen brood");
  await tab.press("Settle them in Sunrise Bay", "How they parted");
  await expectToComeBack(tab, "the finale, under two family lines");
}

// Most of the time goes in waiting for dances and visits, so these run side by side. Each closes its
// browser before a failure is reported.
const outcomes = await Promise.allSettled([resetInPondAndLookBack, resetInClutchAndFinale].map(inFirstValley));
for (const { reason } of outcomes) if (reason) throw reason;
