// Drives the built site in a Chromium of its own. The scripts beside this file use it for what a
// page test can't do: set the browser's font size, hold Ctrl on the wheel, and crash the graphics.
import { spawn } from "node:child_process";
import { once } from "node:events";
import { mkdir, mkdtemp, readFile, rm, writeFile } from "node:fs/promises";
import { createServer } from "node:http";
import { tmpdir } from "node:os";
import { extname, join } from "node:path";
import { setTimeout as sleep } from "node:timers/promises";

const contentTypes = { ".html": "text/html", ".js": "text/javascript" };

async function serve(request, response) {
  const path = new URL(request.url, "http://site").pathname.replace(/\/$/, "/index.html");
  const body = await readFile(join(process.env.SITE, path)).catch(() => null);
  response.writeHead(body ? 200 : 404, { "content-type": contentTypes[extname(path)] ?? "" });
  response.end(body);
}

// Gives a function that sends one DevTools command, and waits for its result.
function connect(chromium) {
  const waiting = new Map();
  let lastId = 0, unread = "";
  chromium.stdio[4].setEncoding("utf8").on("data", (text) => {
    const messages = (unread + text).split("\0");
    unread = messages.pop();
    for (const message of messages.map((it) => JSON.parse(it))) waiting.get(message.id)?.(message);
  });

  return async (method, params = {}, sessionId) => {
    const id = ++lastId;
    chromium.stdio[3].write(JSON.stringify({ id, method, params, sessionId }) + "\0");
    const { result, error } = await new Promise((resolve) => waiting.set(id, resolve));
    waiting.delete(id);
    if (error) throw new Error(`${method}: ${error.message}`);
    return result;
  };
}

export async function withPage({ fontSize = 16, flags = [] }, steps) {
  const server = createServer(serve).listen(0, "127.0.0.1");
  const profile = await mkdtemp(join(tmpdir(), "fungus-"));
  const preferences = { webkit: { webprefs: { default_font_size: fontSize } } };
  await mkdir(join(profile, "Default"));
  await writeFile(join(profile, "Default", "Preferences"), JSON.stringify(preferences));
  const chromium = spawn(
    process.env.CHROME_PATH ?? process.env.CHROME ?? "chromium",
    ["--headless", "--no-sandbox", "--remote-debugging-pipe", `--user-data-dir=${profile}`, ...flags],
    { stdio: ["ignore", "ignore", "ignore", "pipe", "pipe"], timeout: 600_000 },
  );
  const closed = once(chromium, "close");
  const send = connect(chromium);
  try {
    const { targetId } = await send("Target.createTarget", { url: "about:blank" });
    const { sessionId } = await send("Target.attachToTarget", { targetId, flatten: true });
    const address = `http://127.0.0.1:${server.address().port}/`;
    return await steps(new Page(address, (method, params) => send(method, params, sessionId), send));
  } finally {
    chromium.kill();
    await closed;
    server.close();
    await rm(profile, { recursive: true, force: true, maxRetries: 5 });
  }
}

class Page {
  constructor(address, send, sendToBrowser) {
    Object.assign(this, { address, send, sendToBrowser });
  }

  // Calls a function in the page.
  async run(code, ...values) {
    const { result, exceptionDetails } = await this.send("Runtime.evaluate", {
      expression: `(${code})(...${JSON.stringify(values)})`,
      awaitPromise: true,
      returnByValue: true,
    });
    if (exceptionDetails) throw new Error(exceptionDetails.exception.description);
    return result.value;
  }

  async until(code, ...values) {
    for (let tries = 0; tries < 1200; tries++) {
      if (await this.run(code, ...values)) return;
      await sleep(50);
    }

    throw new Error(`This never came true: ${code} ${values}`);
  }

  // Waits for the page to be drawn, and for anything that glides to arrive.
  settle() {
    return this.run(async () => {
      for (let i = 0; i < 2; i++) await new Promise(requestAnimationFrame);
      await Promise.allSettled(document.getAnimations().map((it) => it.finished));
    });
  }

  resize(width, height, deviceScaleFactor = 1) {
    const metrics = { width, height, deviceScaleFactor, mobile: false };
    return this.send("Emulation.setDeviceMetricsOverride", metrics);
  }

  async load() {
    await this.run(() => document.body.replaceChildren());
    await this.send("Page.navigate", { url: this.address });
    await this.until(() => document.querySelector(".title") !== null);
  }

  // Continues a save in forest 1. A turn is an hour, a move and its plant or caste.
  async continueGame(hour, turns) {
    turns = turns.map(([hour, move, what]) => ({ hour, move: { [move]: what } }));
    const save = JSON.stringify({ season: { version: 1, seed: 1, turns, hour } });
    if (await this.run(() => location.protocol === "about:")) await this.load();
    await this.run((save) => localStorage.setItem("progress", save), save);
    await this.load();
    await this.click(".title > .primary");
    await this.until(() => document.querySelector("#day") !== null);

    // A colony takes no moves by click for its first half second.
    await sleep(500);
  }

  // The text of each match that shows.
  text(selector) {
    return this.run((selector) => {
      const shown = [...document.querySelectorAll(selector)].filter((it) => it.checkVisibility());
      return shown.map((it) => it.textContent.trim()).join(" | ");
    }, selector);
  }

  middleOf(selector) {
    return this.run((selector) => {
      const element = document.querySelector(selector);
      element.scrollIntoView({ block: "nearest" });
      const { x, y, width, height } = element.getBoundingClientRect();
      return { x: x + width / 2, y: y + height / 2 };
    }, selector);
  }

  // The click goes to whatever is on top at the element's middle.
  async click(selector) {
    const press = { ...(await this.middleOf(selector)), button: "left", clickCount: 1 };
    for (const type of ["mousePressed", "mouseReleased"]) {
      await this.send("Input.dispatchMouseEvent", { type, ...press });
    }

    await this.settle();
  }
}
