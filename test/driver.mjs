// Lets the scripts here drive the built site in Chromium. It sends each frame itself, so a slow
// machine plays alike.
import assert from "node:assert/strict";
import { spawn } from "node:child_process";
import { once } from "node:events";
import fs from "node:fs";
import http from "node:http";
import os from "node:os";
import path from "node:path";

const types = { ".html": "text/html", ".css": "text/css", ".js": "text/javascript" };

const server = http.createServer((request, response) => {
  const file = path.join(process.env.SITE, request.url == "/" ? "index.html" : request.url);
  if (!fs.existsSync(file)) return response.writeHead(404).end();
  response.writeHead(200, { "content-type": types[path.extname(file)] ?? "text/plain" });
  response.end(fs.readFileSync(file));
});

await once(server.listen(0, "127.0.0.1").unref(), "listening");

// This runs in the page, ahead of the game.
function instrument() {
  let now = 0, waiting = [];
  window.requestAnimationFrame = (callback) => waiting.push(callback);
  Object.defineProperty(Event.prototype, "timeStamp", { get: () => now });

  const until = async (condition) => {
    do await new Promise((resume) => setTimeout(resume, 5));
    while (!condition());
  };

  window.game = {
    until,

    // A frame that takes no time leaves the game as it was.
    async frame(ms = 0) {
      await until(() => waiting.length > 0);
      now += ms;
      for (const callback of waiting.splice(0)) callback(now);
      await until(() => waiting.length > 0);
    },
    async play(ms) {
      for (; ms > 0; ms -= 250) await game.frame(Math.min(ms, 250));
    },
    key(type, key) {
      document.querySelector(".pull").dispatchEvent(new KeyboardEvent(type, { key, bubbles: true }));
    },
    async click(words) {
      [...document.querySelectorAll("button")].find((button) => button.innerText == words).click();
      await game.frame();
    },
    words: (selector) => document.querySelector(selector).innerText,
    has: (selector) => document.querySelector(selector) != null,
  };
}

// `setUp` runs in the page after `instrument`, and can add methods to `game`. `steps` gets a way to
// call those methods, and ways to send a DevTools command to the page and to the browser.
export async function inBrowser({ flags = [], setUp = () => {} }, steps) {
  const profile = fs.mkdtempSync(path.join(os.tmpdir(), "winter-"));

  // Chromium's own sandbox can't start in a container, and all that it opens is this site.
  const browser = spawn(
    process.env.CHROME_PATH ?? "chromium",
    ["--headless", "--no-sandbox", "--remote-debugging-pipe", `--user-data-dir=${profile}`, ...flags],
    { stdio: ["ignore", "ignore", "ignore", "pipe", "pipe"], timeout: 240_000 },
  );
  const exited = once(browser, "exit"), replies = new Map();
  let unread = "";
  browser.stdio[4].on("data", (data) => {
    const messages = (unread + data).split("\0");
    unread = messages.pop();
    for (const message of messages.map((text) => JSON.parse(text))) replies.get(message.id)?.(message);
  });

  async function send(method, params, sessionId) {
    const id = replies.size + 1, reply = new Promise((resume) => replies.set(id, resume));
    browser.stdio[3].write(JSON.stringify({ id, method, params, sessionId }) + "\0");
    const { result, error } = await Promise.race([reply, exited.then(() => ({ error: "it quit" }))]);
    assert.equal(error ?? result.exceptionDetails, undefined);
    return result;
  }

  try {
    const { targetId } = await send("Target.createTarget", { url: "about:blank" });
    const { sessionId } = await send("Target.attachToTarget", { targetId, flatten: true });
    for (const [method, params] of [
      ["Page.enable"],
      ["Emulation.setDeviceMetricsOverride", { width: 800, height: 600, deviceScaleFactor: 1, mobile: false }],
      ["Page.addScriptToEvaluateOnNewDocument", { source: `(${instrument})(); (${setUp})()` }],
      ["Page.navigate", { url: `http://127.0.0.1:${server.address().port}/` }],
    ]) await send(method, params, sessionId);

    // Calls one of the methods of `game` in the page.
    async function game(method, ...values) {
      const expression = `game.${method}(...${JSON.stringify(values)})`;
      const options = { expression, awaitPromise: true, returnByValue: true };
      return (await send("Runtime.evaluate", options, sessionId)).result.value;
    }

    await game("frame");
    await steps(game, (method, params) => send(method, params, sessionId), send);
  } finally {
    await send("Browser.close").catch(() => {});
    await exited;
    fs.rmSync(profile, { recursive: true, force: true, maxRetries: 5 });
  }
}
