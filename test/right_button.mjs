#!/usr/bin/env node
// Holding the right mouse button pulls nothing. A page test can hold only the left one, so this
// drives the built site in Chromium.
import assert from "node:assert/strict";
import { inBrowser } from "./driver.mjs";

// The left button shows that the same steps do reach the game.
for (const [button, isPull, words] of [
  ["right", false, "Hold to pull"],
  ["left", true, "Tap for the next shop"],
]) {
  await inBrowser({}, async (game, toPage) => {
    const mouse = (type) => toPage("Input.dispatchMouseEvent", { type, button, x: 400, y: 300, clickCount: 1 });

    for (let ms = 0; ms < 10_000; ms += 50) {
      if (ms == 2500) await mouse("mousePressed");
      if (ms == 5000) await mouse("mouseReleased");
      await game("frame", 50);
      const isDown = isPull && 2500 <= ms && ms < 5000;
      assert.equal(await game("has", ".pull.held"), isDown, `the ${button} button, at ${ms} ms`);
    }

    assert.equal(await game("words", ".pull span"), words);
  });
}
