// Opens the built site in Chromium, and reads the pixels that it paints.
import { spawn } from "node:child_process";
import { once } from "node:events";
import { mkdtemp, readFile, rm } from "node:fs/promises";
import { createServer } from "node:http";
import { tmpdir } from "node:os";
import { extname, join } from "node:path";

const timeLimitMs = 240_000;
const types = { ".html": "text/html", ".js": "text/javascript", ".css": "text/css", ".svg": "image/svg+xml" };

async function serve(folder) {
  const server = createServer(async (request, response) => {
    const { pathname } = new URL(request.url, "http://127.0.0.1");
    const file = join(folder, pathname === "/" ? "index.html" : pathname);
    const body = await readFile(file).catch(() => null);
    response.writeHead(body ? 200 : 404, { "content-type": types[extname(file)] ?? "text/plain" });
    response.end(body);
  });
  await once(server.listen(0, "127.0.0.1"), "listening");
  return server;
}

// Returns a function that makes one call of the DevTools protocol, whose messages end in a zero.
function connect(browser) {
  const waiting = [];
  let unread = "";
  browser.stdio[4].setEncoding("utf8").on("data", (text) => {
    const messages = (unread + text).split("\0");
    unread = messages.pop();
    for (const { id, result, error } of messages.map((it) => JSON.parse(it))) {
      if (error) waiting[id]?.reject(new Error(error.message));
      else waiting[id]?.resolve(result);
    }
  });
  browser.on("exit", () => waiting.forEach((call) => call.reject(new Error("Chromium has stopped"))));
  return (method, params = {}, sessionId) =>
    new Promise((resolve, reject) => {
      const id = waiting.push({ resolve, reject }) - 1;
      browser.stdio[3].write(JSON.stringify({ id, method, params, sessionId }) + "\0");
    });
}

class Page {
  constructor(call, origin) {
    Object.assign(this, { call, origin });
  }

  // Runs a function inside the page, so it can use only its arguments.
  async run(code, ...values) {
    const expression = `(${code})(...${JSON.stringify(values)})`;
    const reply = await this.call("Runtime.evaluate", { expression, awaitPromise: true, returnByValue: true });
    if (reply.exceptionDetails) throw new Error(reply.exceptionDetails.exception.description);
    return reply.result.value;
  }

  async waitFor(selector) {
    while (!(await this.run((it) => document.querySelector(it) !== null, selector)));
  }

  async click(selector) {
    await this.run((it) => document.querySelector(it).click(), selector);
  }

  async focus(selector) {
    await this.run((it) => document.querySelector(it).focus(), selector);
  }

  async press(key) {
    for (const type of ["keyDown", "keyUp"]) await this.call("Input.dispatchKeyEvent", { type, key });
  }

  async open(progress, court) {
    const source = `localStorage.progress = ${JSON.stringify(JSON.stringify(progress))}`;
    await this.call("Page.enable");
    await this.call("Page.addScriptToEvaluateOnNewDocument", { source });
    await this.call("Page.navigate", { url: court ? `${this.origin}/?court=${court}` : this.origin });
    await this.waitFor(".seat");
  }

  // A touch screen is a phone's, whose scroll bars take no room.
  async resize(width, height, { touch = false } = {}) {
    this.hasTouch = touch;
    await this.call("Emulation.setDeviceMetricsOverride", { width, height, deviceScaleFactor: 1, mobile: touch });
    await this.call("Emulation.setTouchEmulationEnabled", { enabled: touch, maxTouchPoints: 5 });
  }

  // This is the browser's own setting, which media queries follow too.
  async setFontSize(standard) {
    await this.call("Page.enable");
    await this.call("Page.setFontSizes", { fontSizes: { standard } });
  }

  // Waits until the page has heard all the input so far, and has been drawn.
  async settle() {
    await this.run(() => new Promise((done) => requestAnimationFrame(() => setTimeout(done))));
  }

  box(selector) {
    return this.run((it) => document.querySelector(it).getBoundingClientRect().toJSON(), selector);
  }

  text(selector) {
    return this.run((it) => document.querySelector(it)?.textContent, selector);
  }

  // Scrolls to a share of the way down the page, and returns how many pixels that is.
  async scroll(share) {
    await this.run((it) => scrollTo(0, it * (document.documentElement.scrollHeight - innerHeight)), share);
    await this.settle();
    return this.run(() => scrollY);
  }

  // The step is "down", "move" or "up". It's a finger's on a touch screen, and otherwise the mouse's.
  // The page is told that it came at `time`, however slow this machine is.
  async pointer(step, { x, y }, { time = Date.now(), button = "left" } = {}) {
    const timestamp = time / 1000;
    if (this.hasTouch) {
      const type = { down: "touchStart", move: "touchMove", up: "touchEnd" }[step];
      await this.call("Input.dispatchTouchEvent", { type, touchPoints: [{ x, y }], timestamp });
    } else {
      const type = { down: "mousePressed", move: "mouseMoved", up: "mouseReleased" }[step];
      await this.call("Input.dispatchMouseEvent", { type, x, y, button, clickCount: 1, timestamp });
    }
    await this.settle();
  }

  async setReducedMotion(isReduced) {
    const value = isReduced ? "reduce" : "no-preference";
    await this.call("Emulation.setEmulatedMedia", { features: [{ name: "prefers-reduced-motion", value }] });
  }

  // The theme is "light" or "dark".
  async forceColors(theme) {
    const settings = { "forced-colors": "active", "prefers-color-scheme": theme, "prefers-reduced-motion": "reduce" };
    const features = Object.entries(settings).map(([name, value]) => ({ name, value }));
    await this.call("Emulation.setEmulatedMedia", { features });
  }

  // The red, green and blue at a point of an element's box, given as shares of its width and
  // height. Any animation that has an end is finished first.
  async color(selector, across = 0.5, down = 0.5) {
    const box = await this.run((it) => {
      const element = document.querySelector(it);
      if (!element) throw new Error(`nothing matches ${it}`);
      for (const animation of document.getAnimations()) {
        if (animation.effect.getComputedTiming().endTime < Infinity) animation.finish();
      }
      return element.getBoundingClientRect().toJSON();
    }, selector);
    const [x, y] = [box.x + box.width * across, box.y + box.height * down].map(Math.floor);
    const { data } = await this.call("Page.captureScreenshot", { clip: { x, y, width: 1, height: 1, scale: 1 } });
    return this.run(async (png) => {
      const picture = await createImageBitmap(new Blob([Uint8Array.from(png)]));
      const canvas = new OffscreenCanvas(1, 1).getContext("2d");
      canvas.drawImage(picture, 0, 0);
      return [...canvas.getImageData(0, 0, 1, 1).data.slice(0, 3)];
    }, [...Buffer.from(data, "base64")]);
  }
}

export async function withPage(site, steps) {
  const server = await serve(site);
  const profile = await mkdtemp(join(tmpdir(), "throne-"));
  const flags = ["--headless", "--remote-debugging-pipe", "--window-size=1280,1000", `--user-data-dir=${profile}`];
  flags.push("--force-color-profile=srgb", "--disable-background-networking");

  // Root can't have Chromium's own sandbox, here or in Stet's page tests.
  if (process.getuid?.() === 0) flags.push("--no-sandbox");
  const browser = spawn(process.env.CHROME_PATH ?? "chromium", flags, {
    stdio: ["ignore", "ignore", "ignore", "pipe", "pipe"],
    timeout: timeLimitMs,
  });
  const exited = once(browser, "exit");
  try {
    const call = connect(browser);
    const { targetId } = await call("Target.createTarget", { url: "about:blank" });
    const { sessionId } = await call("Target.attachToTarget", { targetId, flatten: true });
    const origin = `http://127.0.0.1:${server.address().port}`;
    await steps(new Page((method, params) => call(method, params, sessionId), origin));
  } finally {
    browser.kill();
    await exited;
    server.close();
    await rm(profile, { recursive: true, force: true, maxRetries: 10 });
  }
}
