#!/usr/bin/env node
// Every picture comes back after the browser resets its graphics. A page test can't cause that, so
// this drives the built site in Chromium. It sends each frame itself, so a slow machine plays alike.
import assert from "node:assert/strict";
import { spawn } from "node:child_process";
import { once } from "node:events";
import fs from "node:fs";
import http from "node:http";
import os from "node:os";
import path from "node:path";

const types = { ".html": "text/html", ".css": "text/css", ".js": "text/javascript" };

const server = http.createServer((request, response) => {
  const file = path.join(process.env.SITE, request.url == "/" ? "index.html" : request.url);
  if (!fs.existsSync(file)) return response.writeHead(404).end();
  response.writeHead(200, { "content-type": types[path.extname(file)] ?? "text/plain" });
  response.end(fs.readFileSync(file));
});

// This runs in the page, ahead of the game.
function instrument() {
  let now = 0, waiting = [];
  window.requestAnimationFrame = (callback) => waiting.push(callback);
  Object.defineProperty(Event.prototype, "timeStamp", { get: () => now });

  const pens = new Set(), getContext = HTMLCanvasElement.prototype.getContext;
  HTMLCanvasElement.prototype.getContext = function (...options) {
    const pen = getContext.apply(this, options);
    pens.delete(pen);
    pens.add(pen);
    return pen;
  };

  const until = async (condition) => {
    do await new Promise((resume) => setTimeout(resume, 5));
    while (!condition());
  };

  window.game = {
    // A frame that takes no time leaves the game as it was.
    async frame(ms = 0) {
      await until(() => waiting.length > 0);
      now += ms;
      for (const callback of waiting.splice(0)) callback(now);
      await until(() => waiting.length > 0);
    },
    async play(ms) {
      for (; ms > 0; ms -= 250) await game.frame(Math.min(ms, 250));
    },
    key(type, key) {
      document.querySelector(".pull").dispatchEvent(new KeyboardEvent(type, { key, bubbles: true }));
    },
    async click(words) {
      [...document.querySelectorAll("button")].find((button) => button.innerText == words).click();
      await game.frame();
    },
    words: (selector) => document.querySelector(selector).innerText,
    hasLost: () => until(() => [...pens].some((pen) => pen.isContextLost())),
    hasRestored: () => until(() => [...pens].every((pen) => !pen.isContextLost())),

    // Does what a reset does to just one canvas, on the page or off it. The newest has an age of 1.
    wipe(age) {
      const pen = [...pens].at(-age);
      if (!pen) return;
      pen.canvas.dispatchEvent(new Event("contextlost"));
      pen.reset();
      pen.canvas.dispatchEvent(new Event("contextrestored"));
    },

    // A small copy of each canvas on the page. Reading one directly would take it off the GPU.
    pictures: () => [...document.querySelectorAll("canvas")].map((canvas) => {
      const pen = new OffscreenCanvas(64, 39).getContext("2d", { willReadFrequently: true });
      pen.imageSmoothingQuality = "high";
      pen.drawImage(canvas, 0, 0, 64, 39);
      return [...pen.getImageData(0, 0, 64, 39).data];
    }),
  };
}

async function inBrowser(flags, steps) {
  const profile = fs.mkdtempSync(path.join(os.tmpdir(), "winter-"));

  // Chromium's own sandbox can't start in a container, and all that it opens is this site.
  const browser = spawn(
    process.env.CHROME_PATH ?? "chromium",
    ["--headless", "--no-sandbox", "--remote-debugging-pipe", `--user-data-dir=${profile}`, ...flags],
    { stdio: ["ignore", "ignore", "ignore", "pipe", "pipe"], timeout: 240_000 },
  );
  const exited = once(browser, "exit"), replies = new Map();
  let unread = "";
  browser.stdio[4].on("data", (data) => {
    const messages = (unread + data).split("\0");
    unread = messages.pop();
    for (const message of messages.map((text) => JSON.parse(text))) replies.get(message.id)?.(message);
  });

  async function send(method, params, sessionId) {
    const id = replies.size + 1, reply = new Promise((resume) => replies.set(id, resume));
    browser.stdio[3].write(JSON.stringify({ id, method, params, sessionId }) + "\0");
    const { result, error } = await Promise.race([reply, exited.then(() => ({ error: "it quit" }))]);
    assert.equal(error ?? result.exceptionDetails, undefined);
    return result;
  }

  try {
    const { targetId } = await send("Target.createTarget", { url: "about:blank" });
    const { sessionId } = await send("Target.attachToTarget", { targetId, flatten: true });
    for (const [method, params] of [
      ["Page.enable"],
      ["Emulation.setDeviceMetricsOverride", { width: 800, height: 600, deviceScaleFactor: 1, mobile: false }],
      ["Page.addScriptToEvaluateOnNewDocument", { source: `(${instrument})()` }],
      ["Page.navigate", { url: `http://127.0.0.1:${server.address().port}/` }],
    ]) await send(method, params, sessionId);

    // Calls one of the methods of `game` in the page.
    async function game(method, ...values) {
      const expression = `game.${method}(...${JSON.stringify(values)})`;
      const options = { expression, awaitPromise: true, returnByValue: true };
      return (await send("Runtime.evaluate", options, sessionId)).result.value;
    }

    await game("frame");
    await steps(game, send);
  } finally {
    await send("Browser.close").catch(() => {});
    await exited;
    fs.rmSync(profile, { recursive: true, force: true, maxRetries: 5 });
  }
}

// Each picture has to be as it was on the first frame after the harm, and again after any `replay`.
async function expectToSurvive(game, what, harm, replay) {
  const before = await game("pictures");
  await harm();
  await game("frame");
  expectSame(what, before, await game("pictures"));
  await replay?.();
  expectSame(what, before, await game("pictures"));
}

function expectSame(what, before, after) {
  assert.equal(after.length, before.length);
  for (const [index, picture] of before.entries()) {
    assert(picture.filter((level) => level > 100).length > picture.length / 3, `${what} was blank`);
    const worst = Math.max(...picture.map((level, at) => Math.abs(level - after[index][at])));
    assert(worst <= 2, `${what}: canvas ${index} is off by as much as ${worst} of 255`);
  }
}

// Dresses the first shop and opens the Cathedral, and calls `check` at each kind of picture.
async function playThrough(game, check) {
  await game("play", 1000);
  await check("the window", async () => {
    await game("key", "keydown", "r");
    await game("play", 1000);
  });
  await game("key", "keydown", "r");
  await game("play", 2500);
  await game("key", "keydown", " ");
  await game("play", 2500);
  await game("key", "keyup", " ");
  await game("play", 500);
  await game("key", "keydown", " ");
  await game("key", "keyup", " ");
  await game("play", 1250);
  assert.equal(await game("words", ".pull span"), "Tap for the next shop");
  await check("the panel");
  await game("click", "Cathedral");
  await check("the Cathedral");
  assert.match(await game("words", ".cathedral hgroup p"), /^1 panel\. 1 of 8 shops/);
}

// These put the canvases on a GPU that's drawn in software, and let it be restarted again and again.
const gpuFlags = [
  "--enable-gpu", "--use-angle=swiftshader", "--ignore-gpu-blocklist", "--enable-gpu-rasterization",
  "--disable-gpu-process-crash-limit",
];

await once(server.listen(0, "127.0.0.1").unref(), "listening");

await inBrowser(gpuFlags, (game, send) => playThrough(game, async (what, replay) => {
  async function restartGpu() {
    await Promise.all([game("hasLost"), send("Browser.crashGpuProcess")]);
    await game("frame");
    await game("hasRestored");
  }

  await expectToSurvive(game, what, restartGpu, replay);
}));

// A browser keeps only some canvases on the GPU, so any one can be lost without the others.
await inBrowser([], (game) => playThrough(game, async (what, replay) => {
  for (let age = 1; age <= 10; age++) {
    await expectToSurvive(game, `${what}, without canvas ${age}`, () => game("wipe", age), replay);
  }
}));
