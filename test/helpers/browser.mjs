// What the scripts share: the built site, in a Chromium whose font size and colors can be set,
// which a page test's can't. The page gets a frame only when a script lets time pass.
import { spawn } from "node:child_process";
import { once } from "node:events";
import { mkdtemp, readFile, rm } from "node:fs/promises";
import { createServer } from "node:http";
import { tmpdir } from "node:os";
import { extname, join } from "node:path";
import { setTimeout as sleep } from "node:timers/promises";

const types = { ".html": "text/html", ".js": "text/javascript", ".svg": "image/svg+xml" };

async function serve(request, response) {
  const path = request.url === "/" ? "/index.html" : request.url;
  const body = await readFile(join(process.env.SITE, path)).catch(() => null);
  response.writeHead(body ? 200 : 404, { "content-type": types[extname(path)] ?? "text/plain" });
  response.end(body);
}

// Returns a function that sends a command of the DevTools protocol, and gives its result.
function connect(chromium) {
  const waiting = new Map();
  let sent = 0, unread = "";
  chromium.stdio[4].setEncoding("utf8").on("data", (text) => {
    const messages = (unread + text).split("\0");
    unread = messages.pop();
    for (const reply of messages.map((message) => JSON.parse(message))) {
      waiting.get(reply.id)?.(reply);
      waiting.delete(reply.id);
    }
  });

  return (method, params, sessionId) => new Promise((resolve, reject) => {
    waiting.set(++sent, (reply) =>
      reply.error ? reject(new Error(`${method}: ${reply.error.message}`)) : resolve(reply.result));
    chromium.stdio[3].write(JSON.stringify({ id: sent, method, params, sessionId }) + "\0");
  });
}

// This runs in the page, before its own script.
function holdFrames() {
  let now = 0, callbacks = [];
  window.requestAnimationFrame = (callback) => callbacks.push(callback);
  window.isWaitingForFrame = () => callbacks.length > 0;
  window.nextFrame = async () => {
    now += 100;
    for (const callback of callbacks.splice(0)) callback(now);
    await scheduler.yield();
  };
}

// Runs `script`, which is given `visit(device, steps)`. That opens the page, takes the steps on it and
// closes it. An error in the steps is reported, and the script goes on to its next visit.
export async function withBrowser(script) {
  const server = createServer(serve).listen(0, "127.0.0.1");
  await once(server, "listening");
  const profile = await mkdtemp(join(tmpdir(), "beads-"));
  const flags = ["--headless", "--remote-debugging-pipe", "--mute-audio", `--user-data-dir=${profile}`];
  if (process.getuid?.() === 0) flags.push("--no-sandbox"); // Chromium has none for root.
  const program = process.env.CHROME_PATH ?? "chromium";
  const chromium = spawn(program, flags, { stdio: ["ignore", "ignore", "ignore", "pipe", "pipe"] });
  const exited = once(chromium, "exit");
  const send = connect(chromium);
  async function visit(device, steps) {
    const page = await Page.open(send, `http://127.0.0.1:${server.address().port}/`, device);
    await steps(page).catch((error) => page.report(error.stack));
    await page.close();
  }

  try {
    await script(visit);
  } finally {
    send("Browser.close").catch(() => {});
    await exited;
    server.close();
    await rm(profile, { recursive: true, force: true, maxRetries: 10 });
  }
}

class Page {
  // How long the float has been rolling.
  seconds = 0;

  // `contrast` is "light" or "dark" for that theme of high contrast.
  static async open(send, url, { width, height, font = 16, contrast, stored = {} }) {
    const { browserContextId } = await send("Target.createBrowserContext");
    const { targetId } = await send("Target.createTarget", { url: "about:blank", browserContextId });
    const { sessionId } = await send("Target.attachToTarget", { targetId, flatten: true });
    const page = new Page();
    page.contrast = contrast;
    page.send = (method, params) => send(method, params, sessionId);
    page.close = () => send("Target.disposeBrowserContext", { browserContextId });
    await page.send("Page.enable");
    await page.send("Emulation.setTouchEmulationEnabled", { enabled: true });
    await page.send("Emulation.setFocusEmulationEnabled", { enabled: true });
    await page.send("Emulation.setEmulatedMedia", {
      features: [
        { name: "forced-colors", value: contrast ? "active" : "none" },
        { name: "prefers-color-scheme", value: contrast ?? "light" },
        { name: "prefers-reduced-motion", value: "reduce" },
      ],
    });

    const source = `(${holdFrames})(); Object.assign(localStorage, ${JSON.stringify(stored)})`;
    await page.send("Page.addScriptToEvaluateOnNewDocument", { source });
    await page.resize(width, height, font);
    await page.send("Page.navigate", { url });
    await page.until(() => document.querySelector("canvas") && isWaitingForFrame());
    await page.pass(0.2);
    return page;
  }

  // Says what's wrong and on what device, and makes the script fail when it ends.
  report(fault) {
    const theme = this.contrast ? `, ${this.contrast} high contrast` : "";
    console.error(`${this.width} by ${this.height}, font ${this.font}${theme}: ${fault}`);
    process.exitCode = 1;
  }

  // Calls a function in the page.
  async run(code, ...values) {
    const expression = `(${code})(...${JSON.stringify(values)})`;
    const { result, exceptionDetails } =
      await this.send("Runtime.evaluate", { expression, awaitPromise: true, returnByValue: true });
    if (exceptionDetails) throw new Error(result.description);
    return result.value;
  }

  async until(condition, ...values) {
    for (let tries = 0; !(await this.run(condition, ...values)); tries++) {
      if (tries > 1500) throw new Error(`This never came true: ${condition}`);
      await sleep(20);
    }
  }

  async resize(width, height, font = this.font) {
    Object.assign(this, { width, height, font });
    await this.send("Page.setFontSizes", { fontSizes: { standard: font } });
    const metrics = { width, height, deviceScaleFactor: 1, mobile: false };
    await this.send("Emulation.setDeviceMetricsOverride", metrics);
    await this.until((...wanted) => {
      const font = parseFloat(getComputedStyle(document.documentElement).fontSize);
      return [innerWidth, innerHeight, font].every((value, i) => value === wanted[i]);
    }, width, height, font);
  }

  async pass(seconds) {
    await this.run(async (frames) => { while (frames-- > 0) await nextFrame(); }, Math.round(seconds * 10));
    this.seconds += seconds;
  }

  texts(selector) {
    return this.run((s) => [...document.querySelectorAll(s)].map((it) => it.textContent), selector);
  }

  // Puts a finger down, or with no place lifts it.
  touch(place) {
    const [type, touchPoints] = place ? ["touchStart", [place]] : ["touchEnd", []];
    return this.send("Input.dispatchTouchEvent", { type, touchPoints });
  }

  // Scrolls a panel to the control if need be, and taps its middle.
  async tap(label) {
    const place = await this.run((label) => {
      const control = [...document.querySelectorAll("button, input")]
        .find((it) => (it.ariaLabel ?? it.textContent) === label);
      const panel = control.closest(".panel");
      if (panel) panel.scrollTop += control.getBoundingClientRect().top - innerHeight / 2;
      const box = control.getBoundingClientRect();
      const [x, y] = [box.x + box.width / 2, box.y + box.height / 2];
      if (!control.contains(document.elementFromPoint(x, y))) throw new Error(`${label} is out of reach`);
      window.wasClicked = false;
      control.addEventListener("click", () => (window.wasClicked = true), { once: true });
      return { x, y };
    }, label);

    await this.touch(place);
    await this.touch();
    await this.until(() => wasClicked);
  }

  // Returns once a press can't be taken for the second half of a double tap.
  async startRide() {
    await this.tap("Start the parade");
    this.seconds = 0;
    await sleep(600);
  }

  // Twirls for a second, and lets go at this place along the street. The float starts at 200, and
  // takes a moment to reach 58 units a second.
  async throwAt(x, y) {
    const scale = Math.min(this.height / 760, this.width / 560);
    const float = 200 + 58 * (this.seconds + 1 - 0.4);
    await this.throwInWindow({
      x: (x - float) * scale + 0.3 * this.width,
      y: y * scale + 0.62 * (this.height - 760 * scale),
    });
  }

  // The twirl begins in the middle of the window, since there may be a button at the place.
  async throwInWindow(place) {
    await this.touch({ x: this.width / 2, y: this.height / 2 });
    await this.pass(1);
    await this.send("Input.dispatchTouchEvent", { type: "touchMove", touchPoints: [place] });
    await this.touch();
  }

  // Goes from the pause to the results, and returns once they'll take a press.
  async skipToEnd() {
    await this.tap("Skip to the end");
    await this.run(async () => { while (!document.querySelector(".totals")) await nextFrame(); });
    await this.until(() => document.querySelector("dialog .gilt:enabled"));
  }
}
