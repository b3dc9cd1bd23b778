// Opens the built site in Chromium, for what a page test can't do: see pixels, and hear sound.
import { spawn, spawnSync } from "node:child_process";
import { EventEmitter, once } from "node:events";
import { mkdtemp, readFile, rm } from "node:fs/promises";
import { createServer } from "node:http";
import { tmpdir } from "node:os";
import { extname, join } from "node:path";
import { setTimeout as sleep } from "node:timers/promises";

const patienceMs = 60_000;
const lifetimeMs = 300_000;
const types = { ".html": "text/html", ".js": "text/javascript", ".css": "text/css" };

// Runs `steps` on evening 1 in a new browser. `prepare` runs in the page, before the page's script.
export function withPage(steps, prepare) {
  return withProfile((visit) => visit(steps, prepare));
}

// Gives `visits` a function like `withPage`, whose browsers share what's on the disk.
export async function withProfile(visits) {
  const server = await serve(process.env.SITE ?? join(import.meta.dirname, "../../tmp/site"));
  const url = `http://127.0.0.1:${server.address().port}/?evening=1`;
  const profile = await mkdtemp(join(tmpdir(), "buoys-"));
  try {
    await visits((steps, prepare) => visit(url, profile, steps, prepare));
  } finally {
    server.close();
    await rm(profile, { recursive: true, force: true, maxRetries: 10 });
  }
}

// Unless `steps` quits the browser, all of its processes are then killed, with no chance to save.
async function visit(url, profile, steps, prepare = () => {}) {
  const chromium = launch(profile);
  const exited = once(chromium, "exit");
  try {
    const { send, next } = connect(chromium);
    const openTab = async (address) => {
      const { targetId } = await send("Target.createTarget", { url: "about:blank" });
      const { sessionId } = await send("Target.attachToTarget", { targetId, flatten: true });
      const page = new Page(
        (method, params) => send(method, params, sessionId),
        (event) => next(event, sessionId),
      );
      await page.open(new URL(address, url).href, prepare);
      return page;
    };
    const quit = () => Promise.allSettled([send("Browser.close"), exited]);
    await steps(await openTab(url), { openTab, quit });
  } finally {
    const isRunning = chromium.exitCode === null && chromium.signalCode === null;
    if (isRunning) process.kill(-chromium.pid, "SIGKILL");
    await exited;
  }
}

class Page {
  constructor(send, next) {
    this.send = send;
    this.next = next;
  }

  async open(url, prepare) {
    await this.send("Page.enable");
    await this.send("Page.addScriptToEvaluateOnNewDocument", { source: `(${prepare})()` });
    await this.send("Emulation.setDeviceMetricsOverride", {
      width: 1280, height: 900, deviceScaleFactor: 1, mobile: false,
    });

    // Nothing is then halfway through an animation when it's clicked or looked at.
    await this.send("Emulation.setEmulatedMedia", {
      features: [{ name: "prefers-reduced-motion", value: "reduce" }],
    });
    await this.send("Page.navigate", { url });
    await this.waitFor("[aria-label='Your dice'], .ending");
  }

  // Page.reload would answer while the old page was still there, and cut off the next call.
  async reopen() {
    await this.send("Page.navigate", { url: await this.run(() => location.href) });
  }

  // Sends a command that changes the tab's page, and waits until the old page has gone.
  async navigateBy(method, params) {
    await Promise.all([this.next("Page.frameNavigated"), this.send(method, params)]);
  }

  // Calls a function inside the page, so it can use nothing from here but its arguments.
  async run(code, ...args) {
    const { result, exceptionDetails } = await this.send("Runtime.evaluate", {
      expression: `(${code})(...${JSON.stringify(args)})`, awaitPromise: true, returnByValue: true,
    });
    if (exceptionDetails) throw new Error(result.description);
    return result.value;
  }

  async until(what, condition, ...args) {
    const deadline = performance.now() + patienceMs;
    while (!(await this.run(condition, ...args))) {
      if (performance.now() > deadline) throw new Error(`Gave up waiting for ${what}.`);
      await sleep(20);
    }
  }

  waitFor(selector) {
    return this.until(selector, (it) => document.querySelector(it) !== null, selector);
  }

  waitForText(text) {
    return this.until(text, (it) => document.body?.textContent.includes(it), text);
  }

  texts(selector) {
    return this.run((it) => [...document.querySelectorAll(it)].map((e) => e.textContent), selector);
  }

  async box(selector) {
    await this.waitFor(selector);
    return this.run((it) => document.querySelector(it).getBoundingClientRect().toJSON(), selector);
  }

  async hover(selector) {
    const point = middle(await this.box(selector));
    await this.send("Input.dispatchMouseEvent", { type: "mouseMoved", ...point });
    return point;
  }

  async click(selector) {
    const point = await this.hover(selector);
    for (const type of ["mousePressed", "mouseReleased"]) {
      await this.send("Input.dispatchMouseEvent", { type, button: "left", clickCount: 1, ...point });
    }
  }

  pickUp(face) {
    return this.click(`[aria-label='Pick up the ${face}']`);
  }

  // Places a die, and waits for the turn's swells to pass.
  async place(face, buoy) {
    const turn = await this.run(() => Number(document.body.textContent.match(/Turn (\d+) of/)[1]));
    await this.pickUp(face);
    await this.click(`#lane-${buoy}`);
    const next = turn < 12 ? `Turn ${turn + 1} of` : "Your rank tonight";
    await this.waitForText(next);
  }
}

export function middle(box) {
  return { x: box.x + box.width / 2, y: box.y + box.height / 2 };
}

async function serve(folder) {
  const server = createServer(async (request, response) => {
    const { pathname } = new URL(request.url, "http://127.0.0.1");
    const file = join(folder, pathname === "/" ? "index.html" : pathname);
    const body = await readFile(file).catch(() => null);
    response.writeHead(body ? 200 : 404, { "content-type": types[extname(file)] ?? "text/plain" });
    response.end(body);
  });
  await once(server.listen(0, "127.0.0.1"), "listening");
  return server.unref();
}

function launch(profile) {
  const names = ["chromium", "chromium-browser", "google-chrome"];
  const program = process.env.CHROME ?? process.env.CHROME_PATH
    ?? names.find((name) => !spawnSync(name, ["--version"]).error);
  if (!program) throw new Error("Put Chromium on the PATH, or set CHROME_PATH.");

  // Text for an LCD has colored fringes, which could be taken for gold.
  const flags = ["--headless", "--remote-debugging-pipe", "--mute-audio", "--disable-lcd-text"];
  flags.push("--force-color-profile=srgb", "--disable-background-networking");
  if (process.env.STET_NO_BROWSER_SANDBOX === "1") flags.push("--no-sandbox");
  return spawn(program, [...flags, `--user-data-dir=${profile}`], {
    stdio: ["ignore", "ignore", "ignore", "pipe", "pipe"], timeout: lifetimeMs, detached: true,
  });
}

// The DevTools protocol, in which each message is JSON that ends with a zero byte.
function connect(chromium) {
  const [commands, replies] = chromium.stdio.slice(3);
  const calls = [];
  const events = new EventEmitter();
  const gone = once(chromium, "exit").then(() => ({ error: { message: "Chromium has exited" } }));
  let unread = "";
  replies.setEncoding("utf8").on("data", (text) => {
    const messages = (unread + text).split("\0");
    unread = messages.pop();
    for (const message of messages.map((it) => JSON.parse(it))) {
      if (message.method) events.emit(`${message.sessionId} ${message.method}`);
      else calls[message.id]?.(message);
    }
  });

  const send = async (method, params = {}, sessionId) => {
    commands.write(JSON.stringify({ id: calls.length, method, params, sessionId }) + "\0");
    const { result, error } = await Promise.race([new Promise((done) => calls.push(done)), gone]);
    if (error) throw new Error(`${method}: ${error.message}`);
    return result;
  };

  const next = (event, sessionId) =>
    once(events, `${sessionId} ${event}`, { signal: AbortSignal.timeout(patienceMs) });

  return { send, next };
}
