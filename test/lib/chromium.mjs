// Opens the built site in Chromium and reads its pixels. A page test can do neither that nor force
// the colors.
import { spawn } from "node:child_process";
import { once } from "node:events";
import { mkdtemp, readFile, rm } from "node:fs/promises";
import { createServer } from "node:http";
import { tmpdir } from "node:os";
import { join } from "node:path";
import { setTimeout as sleep } from "node:timers/promises";

export async function withTab(site, use) {
  const server = createServer(async (request, reply) => {
    const file = request.url === "/" ? "index.html" : request.url;
    const body = await readFile(join(site, file)).catch(() => null);
    const type = file.endsWith(".js") ? "text/javascript" : "text/html";
    reply.writeHead(body ? 200 : 404, { "content-type": type }).end(body);
  }).listen(0, "127.0.0.1");
  const profile = await mkdtemp(join(tmpdir(), "chromium-"));
  const browser = spawn(
    process.env.CHROME_PATH ?? process.env.CHROME ?? "chromium",
    ["--headless", "--no-sandbox", "--remote-debugging-pipe", `--user-data-dir=${profile}`],
    { stdio: ["ignore", "ignore", "ignore", "pipe", "pipe"], timeout: 300_000 },
  );
  const exited = once(browser, "exit");
  const send = connect(browser, exited);
  try {
    const { targetId } = await send("Target.createTarget", { url: "about:blank" });
    const { sessionId } = await send("Target.attachToTarget", { targetId, flatten: true });
    const address = `http://127.0.0.1:${server.address().port}/`;
    await use(new Tab(address, (method, params) => send(method, params, sessionId)));
  } finally {
    await Promise.allSettled([send("Browser.close"), exited]);
    server.close();
    await rm(profile, { recursive: true, maxRetries: 10 });
  }
}

// Each message of the DevTools protocol is JSON, and ends with a zero byte.
function connect(browser, exited) {
  const waiting = [];
  let unread = "";
  browser.stdio[4].setEncoding("utf8").on("data", (text) => {
    const messages = text.split("\0");
    messages[0] = unread + messages[0];
    unread = messages.pop();
    for (const message of messages.map((json) => JSON.parse(json))) waiting[message.id]?.(message);
  });
  return async (method, params, sessionId) => {
    const reply = new Promise((resolve) => {
      const id = waiting.push(resolve) - 1;
      browser.stdio[3].write(JSON.stringify({ id, method, params, sessionId }) + "\0");
    });
    const { result, error } = await Promise.race([reply, exited]);
    if (!result) throw new Error(`${method}: ${error?.message ?? "Chromium stopped"}`);
    return result;
  };
}

class Tab {
  constructor(address, send) {
    Object.assign(this, { address, send });
  }

  // The window is taller than the essay, so nothing needs scrolling to.
  async load() {
    const size = { width: 1200, height: 14_000, deviceScaleFactor: 1, mobile: false };
    await this.send("Emulation.setDeviceMetricsOverride", size);
    await this.send("Page.navigate", { url: this.address });
  }

  setColors(theme, isForced) {
    const features = [
      { name: "prefers-color-scheme", value: theme },
      { name: "forced-colors", value: isForced ? "active" : "none" },
      { name: "prefers-reduced-motion", value: "reduce" },
    ];
    return this.send("Emulation.setEmulatedMedia", { features });
  }

  // Calls `code` in the page.
  async run(code, ...args) {
    const expression = `(${code})(...${JSON.stringify(args)})`;
    const options = { expression, awaitPromise: true, returnByValue: true };
    const { result, exceptionDetails } = await this.send("Runtime.evaluate", options);
    if (exceptionDetails) throw new Error(result.description);
    return result.value;
  }

  async until(condition) {
    while (!(await this.run(condition))) await sleep(50);
  }

  boxes(selector) {
    return this.run((selector) => {
      return [...document.querySelectorAll(selector)].map((it) => it.getBoundingClientRect().toJSON());
    }, selector);
  }

  mouse(type, x, y) {
    return this.send("Input.dispatchMouseEvent", { type, x, y, button: "left", clickCount: 1 });
  }

  // Returns, for each box, its columns of pixels, each of which is [red, green, blue].
  async pixels(boxes) {
    const edge = (pick, side) => pick(...boxes.map((box) => Math.round(box[side])));
    const [left, top] = [edge(Math.min, "left"), edge(Math.min, "top")];
    const [width, height] = [edge(Math.max, "right") - left, edge(Math.max, "bottom") - top];
    const clip = { x: left, y: top, width, height, scale: 1 };
    const { data } = await this.send("Page.captureScreenshot", { clip, optimizeForSpeed: true });
    const rgba = Buffer.from(await this.run(decodePng, data), "base64");
    const span = (from, to) => {
      return Array.from({ length: Math.round(to) - Math.round(from) }, (_, at) => Math.round(from) + at);
    };
    return boxes.map((box) => span(box.left, box.right).map((x) => span(box.top, box.bottom).map((y) => {
      const at = 4 * ((y - top) * width + x - left);
      return [rgba[at], rgba[at + 1], rgba[at + 2]];
    })));
  }
}

async function decodePng(base64) {
  const picture = await createImageBitmap(new Blob([Uint8Array.from(atob(base64), (c) => c.charCodeAt(0))]));
  const canvas = new OffscreenCanvas(picture.width, picture.height).getContext("2d");
  canvas.drawImage(picture, 0, 0);
  const reader = new FileReader();
  reader.readAsDataURL(new Blob([canvas.getImageData(0, 0, picture.width, picture.height).data]));
  await new Promise((resolve) => reader.addEventListener("load", resolve));
  return reader.result.split(",")[1];
}
