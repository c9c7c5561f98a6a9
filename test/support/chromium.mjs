// Serves the built site on the loopback address, and opens it in a headless Chromium.
import { spawn } from "node:child_process";
import { EventEmitter, once } from "node:events";
import { existsSync, mkdtempSync, readFileSync, rmSync } from "node:fs";
import { createServer } from "node:http";
import { tmpdir } from "node:os";
import { delimiter, extname, join } from "node:path";
import { setTimeout as sleep } from "node:timers/promises";

const timeLimit = 300_000;
const contentTypes = { ".html": "text/html", ".js": "text/javascript", ".svg": "image/svg+xml" };

// Calls `work`, and then tidies up. It's given a function that opens the page in a fresh browser
// profile, and one that makes such a profile for several tabs to share.
export async function withChromium(work) {
  let download = Promise.resolve();
  const server = createServer(async (request, response) => {
    if (request.url.endsWith(".js")) await download;
    serveFile(request, response);
  }).listen(0, "127.0.0.1");
  await once(server, "listening");
  const profile = mkdtempSync(join(tmpdir(), "doorstep-"));
  const flags = ["--headless", "--mute-audio", "--remote-debugging-pipe", `--user-data-dir=${profile}`];
  if (process.env.STET_NO_BROWSER_SANDBOX) flags.push("--no-sandbox");
  const browser = spawn(findChromium(), flags, { stdio: ["ignore", "ignore", "pipe", "pipe", "pipe"] });

  // Its helpers outlive it, and still write to the profile. They share its stderr, so "close" waits for them.
  browser.stderr.resume();
  const closed = once(browser, "close");
  const events = new EventEmitter();
  const send = connect(browser, events);
  const address = `http://127.0.0.1:${server.address().port}/`;

  async function newProfile() {
    const { browserContextId } = await send("Target.createBrowserContext");
    return {
      newTab: (prelude = "") => newTab(send, events, browserContextId, address, prelude),
      close: () => send("Target.disposeBrowserContext", { browserContextId }),

      // Tabs share a download, so all that ask for the page's script meanwhile get it at once.
      slowDownload(time) {
        download = sleep(time);
      },
    };
  }

  async function open(prelude) {
    const own = await newProfile();
    const page = await own.newTab(prelude);
    await page.visit("");
    return { ...page, close: own.close };
  }

  try {
    await Promise.race([
      work(open, newProfile),
      closed.then(() => Promise.reject(new Error("Chromium quit"))),
      sleep(timeLimit, null, { ref: false }).then(() => Promise.reject(new Error("out of time"))),
    ]);
  } finally {
    browser.kill();
    await closed;
    server.closeAllConnections();
    server.close();
    rmSync(profile, { recursive: true, force: true, maxRetries: 10 });
  }
}

// Runs each method of `tests` in turn, with the function that opens the page, and reports it by name.
export function runTests(tests) {
  return withChromium(async (open) => {
    for (const [title, test] of Object.entries(tests)) {
      try {
        await test(open);
        console.log(`ok: ${title}`);
      } catch (error) {
        console.log(`FAILED: ${title}\n${error.stack}`);
        process.exitCode = 1;
      }
    }
  });
}

function findChromium() {
  const onPath = process.env.PATH.split(delimiter).flatMap((folder) =>
    ["chromium", "chromium-browser", "google-chrome"].map((name) => join(folder, name)),
  );
  const found = process.env.CHROME || process.env.CHROME_PATH || onPath.find(existsSync);
  if (!found) throw new Error("Chromium isn't on the PATH, and CHROME_PATH isn't set");
  return found;
}

function serveFile(request, response) {
  const { pathname } = new URL(request.url, "http://localhost");
  const file = join(process.env.SITE, pathname === "/" ? "index.html" : pathname);
  if (!existsSync(file)) return response.writeHead(404).end();
  response.writeHead(200, { "content-type": contentTypes[extname(file)] ?? "text/plain" });
  response.end(readFileSync(file));
}

// The DevTools protocol, whose messages are JSON with a zero byte after each. Those that answer
// nothing go to `events`, under their session and method.
function connect(browser, events) {
  const waiting = new Map();
  let lastId = 0;
  let unread = "";
  browser.stdio[4].setEncoding("utf8").on("data", (chunk) => {
    const messages = (unread + chunk).split("\0");
    unread = messages.pop();
    for (const message of messages.map((text) => JSON.parse(text))) {
      if (message.method) events.emit(`${message.sessionId} ${message.method}`);
      else waiting.get(message.id)?.(message);
    }
  });

  return async (method, params, sessionId) => {
    const id = ++lastId;
    browser.stdio[3].write(JSON.stringify({ id, method, params, sessionId }) + "\0");
    const { result, error } = await new Promise((resolve) => waiting.set(id, resolve));
    if (error) throw new Error(`${method}: ${error.message}`);
    return result;
  };
}

// `prelude` is a script that runs in the page before the page's own.
async function newTab(send, events, browserContextId, address, prelude) {
  const { targetId } = await send("Target.createTarget", { url: "about:blank", browserContextId });
  const { sessionId } = await send("Target.attachToTarget", { targetId, flatten: true });
  const ask = (method, params) => send(method, params, sessionId);

  const page = {
    async visit(fragment) {
      await ask("Page.navigate", { url: address + fragment });
      await page.waitFor(`document.querySelector(".sing")`);
    },

    async reload() {
      await Promise.all([once(events, `${sessionId} Page.loadEventFired`), ask("Page.reload")]);
      await page.waitFor(`document.querySelector(".sing")`);
    },

    async evaluate(expression) {
      const answer = await ask("Runtime.evaluate", { expression, awaitPromise: true, returnByValue: true });
      if (answer.exceptionDetails) throw new Error(answer.exceptionDetails.exception.description);
      return answer.result.value;
    },

    async waitFor(expression) {
      for (let tries = 0; tries < 600; tries++) {
        if (await page.evaluate(`Promise.resolve(${expression}).then(Boolean)`)) return;
        await sleep(50);
      }
      throw new Error(`this never came true: ${expression}`);
    },

    // A real click, which is what makes a browser allow sound.
    async click(selector) {
      await page.mouse("mousePressed", selector);
      await page.mouse("mouseReleased", selector);
    },

    // `across` is 0 at the element's left edge, and 1 at its right.
    async mouse(type, selector, across = 0.5) {
      const box = await page.evaluate(
        `document.querySelector(${JSON.stringify(selector)}).getBoundingClientRect().toJSON()`,
      );
      const point = { x: box.x + box.width * across, y: box.y + box.height / 2 };
      await ask("Input.dispatchMouseEvent", { type, ...point, button: "left", clickCount: 1 });
    },

    texts: (selector) =>
      page.evaluate(`[...document.querySelectorAll(${JSON.stringify(selector)})].map((element) => element.textContent)`),
  };

  await ask("Page.enable");
  await ask("Emulation.setDeviceMetricsOverride", { width: 1280, height: 800, deviceScaleFactor: 1, mobile: false });
  await ask("Page.addScriptToEvaluateOnNewDocument", { source: prelude });
  return page;
}
