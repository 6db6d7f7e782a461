// Drives the built site in Chromium, by its DevTools protocol. That's for what test_tabs can't do,
// such as restarting the GPU process or forcing colors.
import { spawn } from "node:child_process";
import { once } from "node:events";
import { mkdtemp, readFile, rm } from "node:fs/promises";
import { createServer } from "node:http";
import { tmpdir } from "node:os";
import { extname, join } from "node:path";
import { setTimeout as sleep } from "node:timers/promises";

const types = { ".html": "text/html", ".js": "text/javascript", ".css": "text/css", ".svg": "image/svg+xml" };

async function serve(folder) {
  const server = createServer(async (request, response) => {
    const { pathname } = new URL(request.url, "http://localhost");
    const file = join(folder, pathname === "/" ? "index.html" : pathname);
    const body = await readFile(file).catch(() => null);
    response.writeHead(body ? 200 : 404, { "content-type": types[extname(file)] ?? "text/plain" }).end(body);
  });

  await once(server.listen(0, "127.0.0.1"), "listening");
  return server;
}

// Gives a function that sends a command, and waits for its result.
function connect(browser) {
  const waiting = new Map();
  let lastId = 0, unread = "";
  browser.stdio[4].setEncoding("utf8").on("data", (text) => {
    const messages = (unread + text).split("\0");
    unread = messages.pop();
    for (const message of messages.map((one) => JSON.parse(one))) waiting.get(message.id)?.(message);
  });

  return async (method, params = {}, sessionId) => {
    const id = ++lastId;
    browser.stdio[3].write(JSON.stringify({ id, method, params, sessionId }) + "\0");
    const { result, error } = await new Promise((resolve) => waiting.set(id, resolve));
    if (error) throw new Error(`${method}: ${error.message}`);
    return result;
  };
}

// Runs `steps` on the first valley, in a browser of its own that has these flags too.
export async function inChromium(flags, steps) {
  const server = await serve(process.env.SITE);
  const profile = await mkdtemp(join(tmpdir(), "ducks-"));

  // Chromium won't start its sandbox as root.
  const sandbox = process.getuid() === 0 ? ["--no-sandbox"] : [];
  const browser = spawn(
    process.env.CHROME_PATH || process.env.CHROME || "chromium",
    ["--headless", "--remote-debugging-pipe", `--user-data-dir=${profile}`, ...sandbox, ...flags],
    { stdio: ["ignore", "ignore", "ignore", "pipe", "pipe"], timeout: 600_000 },
  );

  const closed = once(browser, "exit");
  const send = connect(browser);
  async function run() {
    const { targetId } = await send("Target.createTarget", { url: "about:blank" });
    const { sessionId } = await send("Target.attachToTarget", { targetId, flatten: true });
    const tab = new Tab(send, sessionId);
    await tab.resize(1280, 800);
    await tab.send("Page.navigate", { url: `http://127.0.0.1:${server.address().port}/` });
    await tab.until("the page loads", () => tab.ask(() => document.querySelector(".map") !== null));
    await steps(tab);
  }

  try {
    await Promise.race([run(), closed.then(() => Promise.reject(new Error("Chromium has gone")))]);
  } finally {
    send("Browser.close");
    await closed;
    server.close();
    await rm(profile, { recursive: true, maxRetries: 5 });
  }
}

class Tab {
  constructor(send, sessionId) {
    this.sendToBrowser = send;
    this.send = (method, params) => send(method, params, sessionId);
  }

  // Calls a function in the page. Its arguments and its result go as JSON.
  async ask(question, ...args) {
    const { result, exceptionDetails } = await this.send("Runtime.evaluate", {
      expression: `(${question})(...${JSON.stringify(args)})`,
      awaitPromise: true,
      returnByValue: true,
    });

    if (exceptionDetails) throw new Error(exceptionDetails.exception.description);
    return result.value;
  }

  // The clock is the real one here, so this allows for a slow machine.
  async until(what, condition) {
    const deadline = Date.now() + 60_000;
    while (!(await condition())) {
      if (Date.now() > deadline) throw new Error(`Gave up waiting until ${what}`);
      await sleep(100);
    }
  }

  resize(width, height, pixelRatio = 1) {
    return this.send("Emulation.setDeviceMetricsOverride", { width, height, deviceScaleFactor: pixelRatio, mobile: false });
  }

  // Takes media features, such as { "forced-colors": "active" }.
  emulate(media) {
    const features = Object.entries(media).map(([name, value]) => ({ name, value }));
    return this.send("Emulation.setEmulatedMedia", { features });
  }

  // Presses each of these buttons in turn, in the topmost dialog if there is one.
  async press(...labels) {
    for (const label of labels) {
      await this.until(`"${label}" can be pressed`, () => this.ask((wanted) => {
        const scope = [...document.querySelectorAll("dialog")].at(-1) ?? document;
        const button = [...scope.querySelectorAll("button:enabled")]
          .find((one) => (one.ariaLabel ?? (one.querySelector("strong") ?? one).textContent) === wanted);
        button?.click();
        return button !== undefined;
      }, label));
      await this.nextFrame();
    }
  }

  nextFrame() {
    return this.ask(() => new Promise((resolve) => requestAnimationFrame(() => requestAnimationFrame(resolve))));
  }

  texts(selector) {
    return this.ask((wanted) => [...document.querySelectorAll(wanted)].map((one) => one.textContent), selector);
  }
}
