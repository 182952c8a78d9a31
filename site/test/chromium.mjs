// Drives the built site in an ordinary Chromium, for what a page test can't bring about: the
// back/forward cache, a restart of the graphics process, forced colors, and the canvas's words.
import { spawn } from "node:child_process";
import { once } from "node:events";
import { mkdtemp, readFile, rm } from "node:fs/promises";
import { createServer } from "node:http";
import { tmpdir } from "node:os";
import { join } from "node:path";
import { setTimeout as sleep } from "node:timers/promises";
import { inspect, isDeepStrictEqual } from "node:util";

const server = createServer(serve).listen(0, "127.0.0.1").unref();
await once(server, "listening");

const { port } = server.address();
export const game = `http://127.0.0.1:${port}/`;
export const sameSite = `http://127.0.0.1:${port}/elsewhere`;
export const otherSite = `http://localhost:${port}/elsewhere`;

// These are `six_moves` in src/rules/samples.tests, which says who sits where on plate 806.
export const moves = [
  ["a", "Clockwise"], ["c", "Counterclockwise"], ["h", "Counterclockwise"],
  ["e", "Counterclockwise"], ["b", "Counterclockwise"], ["d", "Clockwise"],
];

// Waits until `read` gives what's expected. It may throw meanwhile, as it does between two pages.
export async function becomes(read, expected, seconds = 15) {
  const deadline = Date.now() + seconds * 1000;
  let found;
  while (Date.now() < deadline) {
    found = await read().catch(error => error);
    if (isDeepStrictEqual(found, expected)) return;
    await sleep(25);
  }

  throw new Error(`expected ${inspect(expected)}, but found ${inspect(found)}`);
}

async function serve(request, response) {
  const path = new URL(request.url, game).pathname;
  const isScript = path.endsWith(".js");
  response.setHeader("content-type", isScript ? "text/javascript" : "text/html");
  if (path !== "/" && !isScript) return response.end("<p>Another page</p>");
  response.end(await readFile(join(process.env.SITE, isScript ? path : "index.html")));
}

// Runs `steps` in a browser of their own, and fails the script if they throw.
export async function test(title, steps) {
  const profile = await mkdtemp(join(tmpdir(), "field-guide-"));
  const browser = new Browser(profile);
  try {
    await steps(browser);
    console.log(`passed: ${title}`);
  } catch (error) {
    console.log(`FAILED: ${title}\n${error.stack}`);
    process.exitCode = 1;
  }

  await browser.close();
  await rm(profile, { recursive: true, maxRetries: 10 });
}

class Browser {
  #replies = new Map();

  constructor(profile) {
    const flags = ["--headless", "--remote-debugging-pipe", "--window-size=1366,768"];

    // Chromium won't start its sandbox as root.
    const sandbox = process.getuid() === 0 ? ["--no-sandbox"] : [];
    this.process = spawn(
      process.env.CHROME_PATH ?? "chromium",
      [...flags, ...sandbox, `--user-data-dir=${profile}`],
      { stdio: ["ignore", "ignore", "ignore", "pipe", "pipe"] },
    );
    this.exited = once(this.process, "exit");

    let unfinished = "";
    this.process.stdio[4].setEncoding("utf8").on("data", text => {
      const messages = (unfinished + text).split("\0");
      unfinished = messages.pop();
      for (const message of messages.map(JSON.parse)) this.#replies.get(message.id)?.(message);
    });
  }

  async send(method, params = {}, sessionId) {
    const id = this.#replies.size + 1;
    const reply = new Promise(resolve => this.#replies.set(id, resolve));
    this.process.stdio[3].write(JSON.stringify({ id, method, params, sessionId }) + "\0");
    const silence = sleep(30_000, { error: { message: "no reply" } }, { ref: false });
    const { result, error } = await Promise.race([reply, silence]);
    if (error) throw new Error(`${method}: ${error.message}`);
    return result;
  }

  async attach(targetId) {
    const { sessionId } = await this.send("Target.attachToTarget", { targetId, flatten: true });
    return new Tab(this, sessionId);
  }

  async openTab() {
    return this.attach((await this.send("Target.createTarget", { url: "about:blank" })).targetId);
  }

  // Opens plate 806 in a new tab, with Robin opening.
  async openTable() {
    const tab = await this.openTab();
    await tab.visit(sameSite);
    await tab.run(() => sessionStorage.setItem("meal", '{"plate":806,"opener":"robin"}'));
    await tab.visit(game);
    return tab;
  }

  // A tab that a page opens starts with a copy of its storage, as a duplicated tab does.
  async duplicate(tab, url) {
    const opened = async () => (await this.send("Target.getTargets")).targetInfos
      .find(target => target.openerId && target.url === url && !target.attached);
    await tab.run(url => { open(url); }, url);
    await becomes(async () => await opened() !== undefined, true);
    return this.attach((await opened()).targetId);
  }

  async close() {
    this.send("Browser.close").catch(() => this.process.kill());
    await this.exited;
  }
}

class Tab {
  constructor(browser, sessionId) {
    this.send = (method, params) => browser.send(method, params, sessionId);
  }

  // Calls a function in the page, and gives its result.
  async run(code, ...values) {
    const { result, exceptionDetails } = await this.send("Runtime.evaluate", {
      expression: `(${code})(...${JSON.stringify(values)})`,
      returnByValue: true,
      awaitPromise: true,
      userGesture: true,
    });
    if (exceptionDetails) throw new Error(result.description);
    return result.value;
  }

  // Has each page that the tab loads from now on call this function first.
  async runFirst(code) {
    await this.send("Page.enable");
    await this.send("Page.addScriptToEvaluateOnNewDocument", { source: `(${code})()` });
  }

  // Waits for the page that a step leads to, which may be one that was shown before.
  async #arriveBy(method, params) {
    const step = Math.random();
    await this.run(step => { window.leftAt = step; }, step);
    await this.send(method, params);
    const hasArrived = step => window.leftAt !== step && document.querySelector("p") !== null;
    await becomes(() => this.run(hasArrived, step), true);
  }

  visit(url) { return this.#arriveBy("Page.navigate", { url, transitionType: "typed" }); }
  reload() { return this.#arriveBy("Page.reload"); }

  // Kills the page's process, once its last writes have had time to leave it.
  async crash() {
    await sleep(1000);
    this.send("Page.crash").catch(() => {});
    await sleep(2000);
  }

  // Goes this far through the tab's history in one step.
  async jump(distance) {
    const { entries, currentIndex } = await this.send("Page.getNavigationHistory");
    const entryId = entries[currentIndex + distance].id;
    await this.#arriveBy("Page.navigateToHistoryEntry", { entryId });
  }

  async back(times) { for (let press = 0; press < times; press++) await this.jump(-1); }
  async forward(times) { for (let press = 0; press < times; press++) await this.jump(1); }

  // Clicks the button or label that has this text, once it can be pressed.
  click(text) {
    const press = text => {
      const scope = document.querySelector("dialog[open]") ?? document;
      const control = [...scope.querySelectorAll("button:enabled, label:has(:enabled)")]
        .find(control => ` ${control.textContent.trim()} `.includes(` ${text} `));
      control?.click();
      return control ? "pressed" : `nothing to press for ${text}`;
    };
    return becomes(() => this.run(press, text), "pressed");
  }

  async play(moves) {
    for (const move of moves) {
      for (const text of [...move, "Send the saucer", "Skip ahead"]) await this.click(text);
    }
  }

  async resize(width, height) {
    await this.send("Emulation.setDeviceMetricsOverride", { width, height, deviceScaleFactor: 1, mobile: false });
    await becomes(() => this.run(() => [innerWidth, innerHeight]), [width, height]);
  }

  setMedia(features) {
    return this.send("Emulation.setEmulatedMedia", {
      features: Object.entries(features).map(([name, value]) => ({ name, value })),
    });
  }

  box(selector) {
    return this.run(selector => document.querySelector(selector).getBoundingClientRect().toJSON(), selector);
  }

  // What's on the screen in each of these boxes, as a list of pixels that are [red, green, blue].
  async pixels(boxes, scale = 1) {
    const clip = await this.run(async scale => {
      for (let frame = 0; frame < 2; frame++) await new Promise(requestAnimationFrame);
      return { x: scrollX, y: scrollY, width: innerWidth, height: innerHeight, scale };
    }, scale);
    const { data } = await this.send("Page.captureScreenshot", { clip, optimizeForSpeed: true });
    const crops = await this.run(async (data, boxes, scale) => {
      const picture = await createImageBitmap(new Blob([Uint8Array.fromBase64(data)]));
      const pen = new OffscreenCanvas(picture.width, picture.height).getContext("2d");
      pen.drawImage(picture, 0, 0);
      return boxes.map(({ x, y, width, height }) => {
        const crop = pen.getImageData(...[x, y, width, height].map(length => Math.round(length * scale)));
        return new Uint8Array(crop.data).toBase64();
      });
    }, data, boxes, scale);
    return crops.map(crop => Buffer.from(crop, "base64")).map(bytes =>
      Array.from({ length: bytes.length / 4 }, (_, at) => [...bytes.subarray(at * 4, at * 4 + 3)]));
  }

  texts(selector) {
    const read = selector => [...document.querySelectorAll(selector)].map(part => part.textContent);
    return this.run(read, selector);
  }

  // Waits until the elements that match have just these texts.
  shows(selector, ...texts) { return becomes(() => this.texts(selector), texts); }
}
