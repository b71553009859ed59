#!/usr/bin/env node
// Tries the built site for three things that a page test can't see or do: the cursor's shape, a drag
// with the right button, and a browser that refuses to copy. It drives Chromium by DevTools' protocol.
import assert from "node:assert/strict";
import { spawn } from "node:child_process";
import { once } from "node:events";
import { mkdtemp, readFile, rm } from "node:fs/promises";
import { createServer } from "node:http";
import { tmpdir } from "node:os";
import { extname, join } from "node:path";
import { after, test } from "node:test";
import { setTimeout as sleep } from "node:timers/promises";

const types = { ".html": "text/html", ".js": "text/javascript", ".css": "text/css" };

const server = createServer(async (request, response) => {
  const { pathname } = new URL(request.url, "http://127.0.0.1");
  const file = join(process.env.SITE, pathname === "/" ? "index.html" : pathname);
  const body = await readFile(file).catch(() => null);
  response.writeHead(body ? 200 : 404, { "content-type": types[extname(file)] ?? "text/plain" });
  response.end(body);
}).listen(0, "127.0.0.1");
await once(server, "listening");

// Chromium won't start its sandbox as root, and this is the only site that it opens.
const profile = await mkdtemp(join(tmpdir(), "chapati-"));
const flags = ["--headless", "--remote-debugging-pipe", `--user-data-dir=${profile}`];
if (process.getuid?.() === 0) flags.push("--no-sandbox");
const chromium = spawn(process.env.CHROME_PATH ?? "chromium", flags, {
  stdio: ["ignore", "ignore", "ignore", "pipe", "pipe"],
});

after(async () => {
  send("Browser.close");
  await once(chromium, "exit");
  server.close();
  await rm(profile, { recursive: true, maxRetries: 10 });
});

// Each message is JSON that ends with a zero byte, and a reply has its request's id.
const awaited = [];
let unread = "";
chromium.stdio[4].setEncoding("utf8").on("data", (text) => {
  const messages = (unread + text).split("\0");
  unread = messages.pop();
  for (const message of messages.map((it) => JSON.parse(it))) awaited[message.id]?.(message);
});

async function send(method, params, sessionId) {
  const { result, error } = await new Promise((resolve) => {
    const id = awaited.push(resolve) - 1;
    chromium.stdio[3].write(JSON.stringify({ id, method, params, sessionId }) + "\0");
  });
  assert.equal(error, undefined);
  return result;
}

const board = `document.querySelector("#board")`;
const chapati = `${board}?.ariaLabel`;
const eggAt = (x) => `A chapati with egg, 44 wide, crossing A at ${x}, B at ${x}, C at ${x}`;

// Opens the stall at 1280 by 800, with nothing saved.
async function openTab() {
  const { browserContextId } = await send("Target.createBrowserContext");
  const { targetId } = await send("Target.createTarget", { url: "about:blank", browserContextId });
  const { sessionId } = await send("Target.attachToTarget", { targetId, flatten: true });
  const ask = (method, params) => send(method, params, sessionId);
  const tab = {
    browserContextId,

    async read(expression) {
      return (await ask("Runtime.evaluate", { expression, returnByValue: true })).result.value;
    },

    // The page answers an event in its own time, so this gives it up to twenty seconds.
    async expect(expression, wanted) {
      for (let tries = 0; tries < 400 && (await tab.read(expression)) !== wanted; tries++) {
        await sleep(50);
      }
      assert.equal(await tab.read(expression), wanted);
    },

    async press(key) {
      for (const type of ["keyDown", "keyUp"]) await ask("Input.dispatchKeyEvent", { type, key });
    },

    async click(words) {
      await tab.expect(`document.body.innerText.includes(${JSON.stringify(words)})`, true);
      await tab.read(`[...document.querySelectorAll("button")]
        .find((button) => button.innerText.startsWith(${JSON.stringify(words)})).click()`);
    },

    // x and y are steps of the bread, which starts 40 steps into a board of 720, and 16 down.
    async mouse(type, x, y, button = "none") {
      const box = await tab.read(`${board}.getBoundingClientRect().toJSON()`);
      const scale = box.width / 720;
      const place = { x: box.x + (x + 40) * scale, y: box.y + (y + 16) * scale };
      await ask("Input.dispatchMouseEvent", { type, button, ...place });
    },

    async drag(from, to, button) {
      await tab.mouse("mousePressed", from, 70, button);
      await tab.mouse("mouseMoved", to, 70, button);
      await tab.mouse("mouseReleased", to, 70, button);
    },
  };

  const screen = { width: 1280, height: 800, deviceScaleFactor: 1, mobile: false };
  await ask("Emulation.setDeviceMetricsOverride", screen);
  await ask("Page.navigate", { url: `http://127.0.0.1:${server.address().port}/` });
  await tab.expect(chapati, "A bare chapati");
  return tab;
}

async function layEgg(tab) {
  await tab.press("e");
  await tab.expect(chapati, eggAt(110));
}

test("the cursor shows what a drag would take hold of", async () => {
  const tab = await openTab();
  await layEgg(tab);
  const places = [[110, 70, "grab"], [110, 10, "move"], [138, 110, "ew-resize"], [400, 70, "auto"]];
  for (const [x, y, cursor] of places) {
    await tab.mouse("mouseMoved", x, y);
    await tab.expect(`getComputedStyle(${board}).cursor`, cursor);
  }
});

test("the right button drags nothing", async () => {
  const tab = await openTab();
  await layEgg(tab);
  await tab.drag(110, 300, "right");
  await tab.expect(chapati, eggAt(110));

  // The left button only finds the egg here if the right one has left it alone.
  await tab.drag(110, 200, "left");
  await tab.expect(chapati, eggAt(200));
});

test("a browser that won't copy Cook's own link leaves that to the cook", async () => {
  const tab = await openTab();
  const { browserContextId } = tab;
  const permission = { name: "clipboard-write" };
  await send("Browser.setPermission", { permission, setting: "denied", browserContextId });
  await tab.click("Menu");
  await tab.click("Cook's own");
  await tab.expect(`document.querySelector("dialog[open]")`, null);
  await layEgg(tab);
  await tab.click("Copy link");
  const refusal = "This browser wouldn't copy it. Select the link and copy it yourself.";
  await tab.expect(`document.body.innerText.includes(${JSON.stringify(refusal)})`, true);
});
