// Opens the built site in Chromium, for what a page test can't get at: its pixels and its sound.
import assert from "node:assert/strict";
import { spawn } from "node:child_process";
import { once } from "node:events";
import { existsSync, mkdirSync, mkdtempSync, readFileSync, writeFileSync } from "node:fs";
import { rm } from "node:fs/promises";
import { createServer } from "node:http";
import { tmpdir } from "node:os";
import { delimiter, extname, join } from "node:path";
import { setTimeout as sleep } from "node:timers/promises";

export const desktop = { width: 1280, height: 800, deviceScaleFactor: 1, mobile: false };
export const phone = { width: 360, height: 640, deviceScaleFactor: 2, mobile: true };
export const tablet = { width: 1024, height: 768, deviceScaleFactor: 1, mobile: true, hasPen: true };

export const streets = ["mildew_mews", "gristle_lane", "howling_row", "crooked_crescent", "dead_end"];

// Pages that aren't the game. A game that's opened from the second gets a process of its own.
export const elsewhere = "/elsewhere";
export const anotherSite = "/another-site";

// Calls `play` with a Tab, and leaves nothing running afterward. `cachesPages` is whether Back and
// Forward bring a page to life again, or load it anew.
export async function withTab(device, play, { cachesPages = true } = {}) {
  const server = await serve(process.env.SITE);
  const profile = mkdtempSync(join(tmpdir(), "mail-slot-"));
  const chromium = launch(profile, cachesPages);
  const exited = once(chromium, "exit");
  const send = connect(chromium);
  try {
    const { targetId } = await send("Target.createTarget", { url: "about:blank" });
    const { sessionId } = await send("Target.attachToTarget", { targetId, flatten: true });
    const origin = `http://127.0.0.1:${server.address().port}`;
    const tab = new Tab((method, params) => send(method, params, sessionId), origin, device, cachesPages);
    await tab.send("Page.enable");
    await tab.send("Emulation.setDeviceMetricsOverride", device);
    await tab.send("Emulation.setTouchEmulationEnabled", { enabled: device.mobile });
    await tab.beforeEachPage(holdFrames);
    await tab.beforeEachPage(noteArrivals);
    await play(tab);
  } finally {
    send("Browser.close").catch(() => {});  // It may be gone before it can answer.
    await exited;
    server.close();
    await rm(profile, { recursive: true, force: true, maxRetries: 10 });
  }
}

// Waits for several calls of `withTab`. Each gets to close its browser, even if another fails.
export async function allFinish(runs) {
  for (const { status, reason } of await Promise.allSettled(runs)) if (status === "rejected") throw reason;
}

class Tab {
  constructor(send, origin, device, cachesPages) {
    Object.assign(this, { send, origin, device, cachesPages });
  }

  beforeEachPage(work) {
    return this.send("Page.addScriptToEvaluateOnNewDocument", { source: `(${work})()` });
  }

  // Runs a function in the page. It can use only its arguments, which go as JSON.
  async run(work, ...args) {
    const expression = `(${work})(...${JSON.stringify(args)})`;
    const reply = await this.send("Runtime.evaluate", { expression, awaitPromise: true, returnByValue: true });
    if (reply.exceptionDetails) throw new Error(reply.exceptionDetails.exception.description);
    return reply.result.value;
  }

  // Starts a street afresh, where the tab would otherwise take up its last.
  async openAfresh(address) {
    await this.run(() => {
      if (location.protocol === "http:") sessionStorage.clear();

      // The old page may save again as it goes.
      Storage.prototype.setItem = () => {};
    });
    await this.send("Page.navigate", { url: this.origin + address });
    await this.run(async () => {
      while (!document.querySelector("main")) await new Promise((done) => setTimeout(done, 10));
    });
  }

  // Opens an address, as by a bookmark, and leaves what the tab has saved alone.
  open(address) {
    const origin = address === anotherSite ? this.origin.replace("127.0.0.1", "localhost") : this.origin;
    return this.#leave(`location.assign(${JSON.stringify(origin + address)})`, false);
  }

  // Goes Forward by some pages, or Back if that's negative.
  go(pages, isFromCache = this.cachesPages) {
    return this.#leave(`history.go(${pages})`, isFromCache);
  }

  reload() {
    return this.#leave("location.reload()", false);
  }

  async #leave(code, isFromCache) {
    const oldPage = await this.run(() => performance.timeOrigin);
    await this.run(`() => void setTimeout(() => ${code})`);
    for (let tries = 0; tries < 1500; tries++) {
      await sleep(20);

      // A call fails if its page goes meanwhile.
      const arrival = await this.run((oldPage) => {
        return performance.timeOrigin !== oldPage && document.querySelector("main") && window.arrival;
      }, oldPage).catch(() => null);
      if (arrival) return assert.equal(arrival.isFromCache, isFromCache, `whether ${code} used the cache`);
    }

    assert.fail(`no page came after ${code}`);
  }

  // Spends some of the game's time in another tab. A hidden tab gets no frames.
  async hideFor(ms) {
    const { targetId } = await this.send("Target.createTarget", { url: "about:blank" });
    await this.#waitUntilHidden(true);
    await this.run((ms) => (gameMs += ms), ms);
    await this.send("Page.bringToFront");
    await this.#waitUntilHidden(false);
    await this.send("Target.closeTarget", { targetId });
  }

  #waitUntilHidden(isHidden) {
    return this.run(async (isHidden) => {
      while (document.hidden !== isHidden) await new Promise((done) => document.addEventListener("visibilitychange", done, { once: true }));
    }, isHidden);
  }

  // The page opens on the first street that has no stamp.
  async openStreet(street, town) {
    const best = Object.fromEntries(streets.slice(0, streets.indexOf(street)).map((earlier) => [earlier, 1]));
    await this.openAfresh("/");
    await this.run((best) => localStorage.setItem("progress", JSON.stringify({ best })), best);
    await this.openAfresh(`/?town=${town}`);
  }

  // Plays `count` frames, each of which takes `ms` by the game's clock.
  frames(count, ms = 100) {
    return this.run((count, ms) => playFrames(count, ms), count, ms);
  }

  box(selector) {
    return this.run((selector) => document.querySelector(selector).getBoundingClientRect().toJSON(), selector);
  }

  texts(selector) {
    return this.run((selector) => [...document.querySelectorAll(selector)].map((part) => part.textContent), selector);
  }

  // Presses, moves or lifts the mouse, a phone's finger or a tablet's pen.
  async pointer(action, { x, y }) {
    if (this.device.mobile && !this.device.hasPen) {
      const type = { down: "touchStart", move: "touchMove", up: "touchEnd" }[action];
      await this.send("Input.dispatchTouchEvent", { type, touchPoints: action === "up" ? [] : [{ x, y }] });

      // Chromium keeps a finger's move for its own next frame.
      return this.run(() => realFrame().then(realFrame));
    }

    const type = { down: "mousePressed", move: "mouseMoved", up: "mouseReleased" }[action];
    const button = action === "move" ? "none" : "left";
    const pointerType = this.device.hasPen ? "pen" : "mouse";
    return this.send("Input.dispatchMouseEvent", { type, x, y, button, pointerType, clickCount: 1 });
  }

  // Presses or lifts a key. `key` is what it types, and `code` is where it is on the keyboard.
  key(action, key, code, modifiers = 0) {
    return this.send("Input.dispatchKeyEvent", { type: { down: "keyDown", up: "keyUp" }[action], key, code, modifiers });
  }

  // Presses a button by Enter, which the page never takes for half of a double click.
  async press(label) {
    await this.run((label) => {
      [...document.querySelectorAll("button")].find((button) => (button.ariaLabel ?? button.textContent) === label).focus();
    }, label);
    await this.send("Input.dispatchKeyEvent", { type: "keyDown", key: "Enter", text: "\r" });
    await this.send("Input.dispatchKeyEvent", { type: "keyUp", key: "Enter" });
    await this.frames(2);
  }

  // A PNG of the window, in base64, with its animations over.
  async screenshot() {
    await this.run(() => {
      for (const animation of document.getAnimations()) {
        if (animation.effect.getTiming().iterations === Infinity) animation.cancel();
        else animation.finish();
      }
    });
    return (await this.send("Page.captureScreenshot", { optimizeForSpeed: true })).data;
  }

  // The [red, green, blue] that's on the screen at each point.
  async colorsAt(points) {
    const ratio = this.device.deviceScaleFactor;
    const pixels = points.map(({ x, y }) => [Math.floor(x * ratio), Math.floor(y * ratio)]);
    return (await this.readPng(await this.screenshot(), pixels)).map((color) => color.slice(0, 3));
  }

  // The [red, green, blue, alpha] of each [x, y] in a PNG.
  readPng(png, pixels) {
    return this.run(async (png, pixels) => {
      const bytes = Uint8Array.from(atob(png), (letter) => letter.charCodeAt(0));
      const picture = await createImageBitmap(new Blob([bytes]));
      const { width, height } = picture;
      const pen = new OffscreenCanvas(width, height).getContext("2d");
      pen.drawImage(picture, 0, 0);
      const { data } = pen.getImageData(0, 0, width, height);
      return pixels.map(([x, y]) => 4 * (y * width + x)).map((at) => [...data.subarray(at, at + 4)]);
    }, png, pixels);
  }
}

export function middleOf(box) {
  return { x: box.x + box.width / 2, y: box.y + box.height / 2 };
}

export function savePicture(name, png) {
  const path = `tmp/screenshots/${name}.png`;
  mkdirSync("tmp/screenshots", { recursive: true });
  writeFileSync(path, png, "base64");
  return path;
}

// Runs in the page. Frames then come only when they're asked for, so a busy machine plays the same
// game as an idle one.
function holdFrames() {
  const waiting = new Map();
  let lastId = 0;
  const requestRealFrame = requestAnimationFrame;
  window.realFrame = () => new Promise((done) => requestRealFrame(done));
  window.gameMs = 0;
  window.requestAnimationFrame = (callback) => (waiting.set(++lastId, callback), lastId);
  window.cancelAnimationFrame = (id) => waiting.delete(id);
  window.playFrames = async (count, ms) => {
    for (let frame = 0; frame < count; frame++) {
      gameMs += ms;
      for (const [id, callback] of [...waiting]) if (waiting.delete(id)) callback(gameMs);
      await scheduler.postTask(() => {});
    }
  };
}

// Runs in the page.
function noteArrivals() {
  addEventListener("pageshow", (event) => (window.arrival = { isFromCache: event.persisted }));
}

async function serve(folder) {
  const types = { ".html": "text/html", ".js": "text/javascript", ".css": "text/css", ".svg": "image/svg+xml" };
  const server = createServer((request, response) => {
    const { pathname } = new URL(request.url, "http://127.0.0.1");
    if ([elsewhere, anotherSite].includes(pathname)) return response.writeHead(200, { "content-type": "text/html" }).end("<main>Elsewhere</main>");
    const file = join(folder, pathname === "/" ? "index.html" : pathname);
    if (!existsSync(file)) return response.writeHead(404).end();
    response.writeHead(200, { "content-type": types[extname(file)] ?? "text/plain" }).end(readFileSync(file));
  });
  await once(server.listen(0, "127.0.0.1"), "listening");
  return server;
}

function launch(profile, cachesPages) {
  const onPath = ["chrome-headless-shell", "chromium", "chromium-browser", "google-chrome"]
    .flatMap((name) => process.env.PATH.split(delimiter).map((folder) => join(folder, name)));
  const program = process.env.CHROME_PATH ?? onPath.find(existsSync);
  if (!program) throw new Error("Chromium isn't on PATH. Set CHROME_PATH, and add --script-env CHROME_PATH.");

  // Root can't have Chromium's own sandbox. It's only ever shown this site.
  const flags = ["--headless", "--disable-gpu", "--remote-debugging-pipe", `--user-data-dir=${profile}`];
  if (process.getuid?.() === 0) flags.push("--no-sandbox");
  if (!cachesPages) flags.push("--disable-back-forward-cache");
  return spawn(program, flags, { stdio: ["ignore", "ignore", "ignore", "pipe", "pipe"], timeout: 540_000 });
}

// The DevTools protocol, whose messages are JSON with a zero byte after each.
function connect(chromium) {
  const calls = new Map();
  let lastId = 0;
  let unread = "";
  chromium.stdio[4].setEncoding("utf8").on("data", (text) => {
    const messages = (unread + text).split("\0");
    unread = messages.pop();
    for (const { id, result, error } of messages.map((message) => JSON.parse(message))) {
      if (error) calls.get(id).reject(new Error(error.message));
      else calls.get(id)?.resolve(result);
      calls.delete(id);
    }
  });
  chromium.on("exit", () => calls.forEach((call) => call.reject(new Error("Chromium has stopped"))));

  return (method, params, sessionId) => new Promise((resolve, reject) => {
    calls.set(++lastId, { resolve, reject });
    chromium.stdio[3].write(JSON.stringify({ id: lastId, method, params, sessionId }) + "\0");
  });
}
