// Drives the built site in Chromium, for the few things that test_tabs can't do: roll the wheel at a
// chosen point, press with a click count, and show scroll bars that take up room.
import { spawn, spawnSync } from "node:child_process";
import { once } from "node:events";
import { mkdtempSync, readFileSync, rmSync } from "node:fs";
import { createServer } from "node:http";
import { tmpdir } from "node:os";
import { extname, join } from "node:path";

const types = { ".html": "text/html", ".js": "text/javascript", ".svg": "image/svg+xml" };

async function serveSite() {
  const server = createServer((request, response) => {
    const file = join(process.env.SITE, request.url === "/" ? "index.html" : request.url);
    try {
      const body = readFileSync(file);
      response.writeHead(200, { "content-type": types[extname(file)] ?? "text/plain" }).end(body);
    } catch {
      response.writeHead(404).end();
    }
  });
  await once(server.listen(0, "127.0.0.1"), "listening");
  return server;
}

function findChromium() {
  const { CHROME, CHROME_PATH } = process.env;
  const names = [CHROME, CHROME_PATH, "chromium", "chromium-browser", "google-chrome"];
  const found = names.find((name) => name && !spawnSync(name, ["--version"]).error);
  if (!found) throw new Error("Chromium isn't on PATH, and CHROME_PATH doesn't name it");
  return found;
}

// Gives a function that sends one command of the DevTools protocol, and waits for its result.
function connect(browser) {
  const waiting = new Map();
  let unread = "", lastId = 0;
  browser.stdio[4].setEncoding("utf8").on("data", (chunk) => {
    const messages = (unread + chunk).split("\0");
    unread = messages.pop();
    for (const reply of messages.map((text) => JSON.parse(text))) waiting.get(reply.id)?.(reply);
  });
  return (method, params, sessionId) => new Promise((resolve, reject) => {
    waiting.set(++lastId, ({ result, error }) => error ? reject(Error(error.message)) : resolve(result));
    browser.stdio[3].write(JSON.stringify({ id: lastId, method, params, sessionId }) + "\0");
  });
}

// This runs in the page, so that overtime deals the same board every time.
function repeatRandomNumbers() {
  let seed = 1;
  crypto.getRandomValues = (numbers) => {
    for (const i of numbers.keys()) numbers[i] = seed = seed * 48271 % 2147483647;
    return numbers;
  };
}

class Tab {
  constructor(send) { this.send = send; }

  // Runs a function in the page.
  async run(code, ...values) {
    const expression = `(${code})(...${JSON.stringify(values)})`;
    const reply = await this.send("Runtime.evaluate", { expression, awaitPromise: true, returnByValue: true });
    if (reply.exceptionDetails) throw new Error(reply.exceptionDetails.exception.description);
    return reply.result.value;
  }

  // Waits for the page to draw what the last step did.
  settle() {
    return this.run(async () => { for (let i = 0; i < 3; i++) await new Promise(requestAnimationFrame); });
  }

  resize(width, height) {
    return this.send("Emulation.setDeviceMetricsOverride", { width, height, deviceScaleFactor: 1, mobile: false });
  }

  async click(label) {
    await this.run(async (label) => {
      const find = () => [...document.querySelectorAll("button")]
        .find((button) => (button.ariaLabel ?? button.textContent) === label);
      while (!find()) await new Promise(requestAnimationFrame);
      find().click();
    }, label);
    await this.settle();
  }

  async press(key) {
    for (const type of ["keyDown", "keyUp"]) await this.send("Input.dispatchKeyEvent", { type, key });
    await this.settle();
  }

  async mouse(type, more) {
    await this.send("Input.dispatchMouseEvent", { type, ...this.pixel, ...more });
    await this.settle();
  }

  moveToPixel(x, y) {
    this.pixel = { x, y };
    return this.mouse("mouseMoved", { button: this.isDown ? "left" : "none" });
  }

  // The place is in the board's units.
  async moveTo([x, y]) {
    const box = await this.boardBox();
    await this.moveToPixel(box.x + x * box.width / 2000, box.y + y * box.width / 2000);
  }

  down(clickCount = 1) {
    this.isDown = true;
    return this.mouse("mousePressed", { button: "left", clickCount });
  }

  up(clickCount = 1) {
    this.isDown = false;
    return this.mouse("mouseReleased", { button: "left", clickCount });
  }

  // Down is positive.
  async roll(notches, pixels = 120) {
    for (let i = 0; i < Math.abs(notches); i++) {
      await this.mouse("mouseWheel", { deltaX: 0, deltaY: Math.sign(notches) * pixels });
    }
  }

  boardBox() { return this.run(() => document.querySelector("#board").getBoundingClientRect().toJSON()); }

  text(selector) { return this.run((selector) => document.querySelector(selector).textContent, selector); }

  // Each panel as it's drawn, by its letter. Its heading is the direction of its first corner.
  panels() {
    return this.run(() => Object.fromEntries([...document.querySelectorAll(".panel")].map((panel) => {
      const [x, y] = ["x", "y"].map((name) => Number(panel.querySelector(".letter").getAttribute(name)));
      const corner = panel.querySelector(".rim").points[0];
      const heading = Math.round(Math.atan2(corner.y - y, corner.x - x) * 180 / Math.PI + 360) % 360;
      return [panel.dataset.panel, { place: [x, y], heading, isBack: panel.classList.contains("back") }];
    })));
  }
}

// Runs each of the named checks. A check is given `open`, which opens a fresh shift in a new tab.
export async function runChecks(checks) {
  const program = findChromium();
  const server = await serveSite();
  const profile = mkdtempSync(join(tmpdir(), "switchboard-"));
  const flags = [
    "--headless", "--remote-debugging-pipe", `--user-data-dir=${profile}`, "--mute-audio",
    "--force-prefers-reduced-motion", "--disable-smooth-scrolling", "--disable-background-networking",
    // Chromium's sandbox refuses to start as root.
    ...(process.getuid() === 0 ? ["--no-sandbox"] : []),
  ];
  const browser = spawn(program, flags, { stdio: ["ignore", "ignore", "ignore", "pipe", "pipe"], timeout: 540_000 });
  const send = connect(browser);
  const exited = once(browser, "exit");
  let context;

  async function open(shift, width = 1280, height = 800) {
    if (context) await send("Target.disposeBrowserContext", context);
    context = await send("Target.createBrowserContext");
    const { targetId } = await send("Target.createTarget", { url: "about:blank", ...context });
    const { sessionId } = await send("Target.attachToTarget", { targetId, flatten: true });
    const tab = new Tab((method, params) => send(method, params, sessionId));
    await tab.resize(width, height);
    await tab.send("Page.enable");
    await tab.send("Page.addScriptToEvaluateOnNewDocument", { source: `(${repeatRandomNumbers})()` });
    await tab.send("Page.navigate", { url: `http://127.0.0.1:${server.address().port}/` });
    await tab.click(shift);
    return tab;
  }

  for (const [name, check] of Object.entries(checks)) {
    try {
      await Promise.race([check(open), exited.then(() => { throw Error("Chromium has gone"); })]);
      console.log(`ok: ${name}`);
    } catch (error) {
      console.log(`FAILED: ${name}\n${error.stack}`);
      process.exitCode = 1;
    }
  }

  send("Browser.close");
  await exited;
  server.close();
  rmSync(profile, { recursive: true, force: true, maxRetries: 5 });
}
