#!/usr/bin/env node
// Every picture comes back after the browser resets its graphics. A page test can't cause that, so
// this drives the built site in Chromium.
import assert from "node:assert/strict";
import { inBrowser } from "./driver.mjs";

// This runs in the page, ahead of the game.
function watchCanvases() {
  const pens = new Set(), getContext = HTMLCanvasElement.prototype.getContext;
  HTMLCanvasElement.prototype.getContext = function (...options) {
    const pen = getContext.apply(this, options);
    pens.delete(pen);
    pens.add(pen);
    return pen;
  };

  Object.assign(game, {
    hasLost: () => game.until(() => [...pens].some((pen) => pen.isContextLost())),
    hasRestored: () => game.until(() => [...pens].every((pen) => !pen.isContextLost())),

    // Does what a reset does to just one canvas, on the page or off it. The newest has an age of 1.
    wipe(age) {
      const pen = [...pens].at(-age);
      if (!pen) return;
      pen.canvas.dispatchEvent(new Event("contextlost"));
      pen.reset();
      pen.canvas.dispatchEvent(new Event("contextrestored"));
    },

    // A small copy of each canvas on the page. Reading one directly would take it off the GPU.
    pictures: () => [...document.querySelectorAll("canvas")].map((canvas) => {
      const pen = new OffscreenCanvas(64, 39).getContext("2d", { willReadFrequently: true });
      pen.imageSmoothingQuality = "high";
      pen.drawImage(canvas, 0, 0, 64, 39);
      return [...pen.getImageData(0, 0, 64, 39).data];
    }),
  });
}

// Each picture has to be as it was on the first frame after the harm, and again after any `replay`.
async function expectToSurvive(game, what, harm, replay) {
  const before = await game("pictures");
  await harm();
  await game("frame");
  expectSame(what, before, await game("pictures"));
  await replay?.();
  expectSame(what, before, await game("pictures"));
}

function expectSame(what, before, after) {
  assert.equal(after.length, before.length);
  for (const [index, picture] of before.entries()) {
    assert(picture.filter((level) => level > 100).length > picture.length / 3, `${what} was blank`);
    const worst = Math.max(...picture.map((level, at) => Math.abs(level - after[index][at])));
    assert(worst <= 2, `${what}: canvas ${index} is off by as much as ${worst} of 255`);
  }
}

// Dresses the first shop and opens the Cathedral, and calls `check` at each kind of picture.
async function playThrough(game, check) {
  await game("play", 1000);
  await check("the window", async () => {
    await game("key", "keydown", "r");
    await game("play", 1000);
  });
  await game("key", "keydown", "r");
  await game("play", 2500);
  await game("key", "keydown", " ");
  await game("play", 2500);
  await game("key", "keyup", " ");
  await game("play", 500);
  await game("key", "keydown", " ");
  await game("key", "keyup", " ");
  await game("play", 1250);
  assert.equal(await game("words", ".pull span"), "Tap for the next shop");
  await check("the panel");
  await game("click", "Cathedral");
  await check("the Cathedral");
  assert.match(await game("words", ".cathedral hgroup p"), /^1 panel\. 1 of 8 shops/);
}

// These put the canvases on a GPU that's drawn in software, and let it be restarted again and again.
const gpuFlags = [
  "--enable-gpu", "--use-angle=swiftshader", "--ignore-gpu-blocklist", "--enable-gpu-rasterization",
  "--disable-gpu-process-crash-limit",
];

await inBrowser({ flags: gpuFlags, setUp: watchCanvases }, (game, _, toBrowser) => playThrough(game, async (what, replay) => {
  async function restartGpu() {
    await Promise.all([game("hasLost"), toBrowser("Browser.crashGpuProcess")]);
    await game("frame");
    await game("hasRestored");
  }

  await expectToSurvive(game, what, restartGpu, replay);
}));

// A browser keeps only some canvases on the GPU, so any one can be lost without the others.
await inBrowser({ setUp: watchCanvases }, (game) => playThrough(game, async (what, replay) => {
  for (let age = 1; age <= 10; age++) {
    await expectToSurvive(game, `${what}, without canvas ${age}`, () => game("wipe", age), replay);
  }
}));
