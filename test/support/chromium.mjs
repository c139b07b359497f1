// The built site in a real Chromium, for what a page test can't do: Back's cache of pages, a long
// press, the browser's font size and forced colors.
import { spawn } from "node:child_process";
import { once } from "node:events";
import { mkdtemp, readFile, rm } from "node:fs/promises";
import { createServer } from "node:http";
import { tmpdir } from "node:os";
import { join } from "node:path";
import { after } from "node:test";
import { setTimeout as sleep } from "node:timers/promises";

// While `site.delay` is a promise, the game's page doesn't arrive until it's settled.
export const site = { delay: null, requests: 0 };

const server = createServer(async (request, response) => {
  const path = new URL(request.url, site.address).pathname;
  const reply = (type, body) => response.writeHead(200, { "content-type": type }).end(body);
  const built = (name) => readFile(join(process.env.SITE, name));
  if (path.endsWith(".js")) return reply("text/javascript", await built(path));
  if (path !== "/") return reply("text/html", "<p>Some other page");
  site.requests += 1;
  await site.delay;
  reply("text/html", await built("index.html"));
});
await once(server.listen(0, "127.0.0.1"), "listening");
site.address = `http://127.0.0.1:${server.address().port}`;

const profile = await mkdtemp(join(tmpdir(), "grasshopper-"));
const flags = ["--headless", "--mute-audio", "--remote-debugging-pipe"];
flags.push(`--user-data-dir=${profile}`);

// Chromium can't have its sandbox as root.
if (process.getuid?.() === 0) flags.push("--no-sandbox");
const chromium = spawn(process.env.CHROME_PATH ?? "chromium", flags, {
  stdio: ["ignore", "ignore", "ignore", "pipe", "pipe"],
});

const awaited = new Map();
let lastId = 0;
let unread = "";

chromium.stdio[4].setEncoding("utf8").on("data", (text) => {
  const messages = (unread + text).split("\0");
  unread = messages.pop();
  for (const { id, error, result } of messages.map((message) => JSON.parse(message))) {
    if (error) awaited.get(id)?.reject(new Error(error.message));
    else awaited.get(id)?.resolve(result);
    awaited.delete(id);
  }
});

function send(method, params = {}, sessionId) {
  const id = ++lastId;
  chromium.stdio[3].write(JSON.stringify({ id, method, params, sessionId }) + "\0");
  return new Promise((resolve, reject) => awaited.set(id, { resolve, reject }));
}

after(async () => {
  await Promise.all([once(chromium, "exit"), send("Browser.close")]);
  server.close().closeAllConnections();
  await rm(profile, { recursive: true, force: true, maxRetries: 5 });
});

export async function until(what, isSo) {
  const deadline = Date.now() + 30_000;
  while (!(await isSo())) {
    if (Date.now() > deadline) throw new Error(`gave up waiting until ${what}`);
    await sleep(10);
  }
}

const keyCodes = { " ": 32, Enter: 13, Tab: 9, Escape: 27, ArrowLeft: 37, ArrowUp: 38 };

class Tab {
  constructor(sessionId) {
    this.send = (method, params) => send(method, params, sessionId);
  }

  // Calls a function in the page. It can use only its arguments.
  async run(code, ...args) {
    const { result, exceptionDetails } = await this.send("Runtime.evaluate", {
      expression: `(${code})(...${JSON.stringify(args)})`,
      awaitPromise: true,
      returnByValue: true,
    });
    if (exceptionDetails) throw new Error(exceptionDetails.exception.description);
    return result.value;
  }

  // A page that's on its way in or out can't answer, which counts as no.
  until(code, ...args) {
    return until(code, () => this.run(code, ...args).catch(() => false));
  }

  texts(selector) {
    return this.run((s) => [...document.querySelectorAll(s)].map((e) => e.textContent), selector);
  }

  // These are the boxes of the matches that show.
  boxes(selector) {
    return this.run(
      (s) =>
        [...document.querySelectorAll(s)]
          .filter((element) => element.checkVisibility({ visibilityProperty: true }))
          .map((element) => element.getBoundingClientRect().toJSON()),
      selector,
    );
  }

  resize(width, height) {
    const metrics = { width, height, deviceScaleFactor: 1, mobile: false };
    return this.send("Emulation.setDeviceMetricsOverride", metrics);
  }

  async press(key) {
    const code = keyCodes[key] ?? key.toUpperCase().charCodeAt(0);
    const text = key === "Enter" ? "\r" : key.length === 1 ? key : undefined;
    for (const type of ["keyDown", "keyUp"]) {
      await this.send("Input.dispatchKeyEvent", { type, key, text, windowsVirtualKeyCode: code });
    }
  }

  mouse(action, x, y, button = "left") {
    const type = `mouse${action}`;
    return this.send("Input.dispatchMouseEvent", { type, x, y, button, clickCount: 1 });
  }

  async clickAt({ x, y, width = 0, height = 0 }, button = "left") {
    for (const action of ["Pressed", "Released"]) {
      await this.mouse(action, x + width / 2, y + height / 2, button);
    }
  }

  // Waits until there's a match, and any dialog has finished rising into its place.
  waitFor(selector) {
    return this.until((s) => {
      const moving = document.getAnimations().map(({ effect }) => effect.target);
      return !!document.querySelector(s) && !moving.some((element) => element.matches("dialog"));
    }, selector);
  }

  async click(selector) {
    await this.waitFor(selector);
    await this.clickAt((await this.boxes(selector))[0]);
  }
}

// Opens a tab in a browser that has kept nothing, until the end of the test.
export async function openTab(test) {
  const { browserContextId } = await send("Target.createBrowserContext");
  test.after(() => send("Target.disposeBrowserContext", { browserContextId }));
  const { targetId } = await send("Target.createTarget", { url: "about:blank", browserContextId });
  const { sessionId } = await send("Target.attachToTarget", { targetId, flatten: true });
  const tab = new Tab(sessionId);
  await tab.send("Page.enable");
  return tab;
}
