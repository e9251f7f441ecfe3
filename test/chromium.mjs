// Opens the built site in a real Chromium, for what a page test can't see: paper and sound.
import { spawn, spawnSync } from "node:child_process";
import { once } from "node:events";
import { mkdtemp, readFile, rm } from "node:fs/promises";
import { createServer } from "node:http";
import { tmpdir } from "node:os";
import { extname, join } from "node:path";
import { setTimeout as sleep } from "node:timers/promises";

const timeLimit = 180_000;
const mediaTypes = {
  ".html": "text/html",
  ".js": "text/javascript",
  ".css": "text/css",
  ".svg": "image/svg+xml",
};

// `stored` is put in the page's storage, and `prepare` runs in the page before its own code does.
export async function withPage({ stored, prepare = () => {} }, steps) {
  const program = findChromium();
  const server = await serveSite();
  const profile = await mkdtemp(join(tmpdir(), "click-track-"));
  const browser = startChromium(program, profile);
  const closed = once(browser, "close");
  const send = connect(browser);
  try {
    const { targetId } = await send("Target.createTarget", { url: "about:blank" });
    const { sessionId } = await send("Target.attachToTarget", { targetId, flatten: true });
    const page = pageOf((method, params) => send(method, params, sessionId));
    await page.send("Page.enable");
    await page.send("Page.addScriptToEvaluateOnNewDocument", {
      source: `${callText(store, stored)}; ${callText(prepare)}`,
    });
    await page.send("Page.navigate", { url: `http://127.0.0.1:${server.address().port}/` });
    while (!(await page.run(() => document.querySelector(".deck") !== null))) await sleep(50);
    return await steps(page);
  } finally {
    await send("Browser.close").catch(() => browser.kill());
    await closed;
    server.close();
    await rm(profile, { recursive: true, force: true, maxRetries: 10 });
  }
}

function store(values) {
  for (const key in values) localStorage.setItem(key, JSON.stringify(values[key]));
}

function callText(code, ...args) {
  return `(${code})(...${JSON.stringify(args)})`;
}

function pageOf(send) {
  async function run(code, ...args) {
    const { result, exceptionDetails } = await send("Runtime.evaluate", {
      expression: callText(code, ...args),
      awaitPromise: true,
      returnByValue: true,
      userGesture: true,
    });
    if (exceptionDetails) throw new Error(result.description);
    return result.value;
  }

  async function click(label) {
    const buttons = [...document.querySelectorAll("button")];
    buttons.find((button) => (button.ariaLabel ?? button.textContent.trim()) === label).click();
    await new Promise(requestAnimationFrame);
  }

  return { send, run, click: (label) => run(click, label) };
}

async function serveSite() {
  const server = createServer(async (request, response) => {
    const { pathname } = new URL(request.url, "http://127.0.0.1");
    const file = join(process.env.SITE, pathname === "/" ? "index.html" : pathname);
    const body = await readFile(file).catch(() => undefined);
    response.writeHead(body ? 200 : 404, { "content-type": mediaTypes[extname(file)] ?? "" });
    response.end(body);
  });
  await once(server.listen(0, "127.0.0.1"), "listening");
  return server;
}

function findChromium() {
  const names = [process.env.CHROME, process.env.CHROME_PATH, "chromium", "google-chrome"];
  const found = names.find((name) => name && spawnSync(name, ["--version"]).status === 0);
  if (!found) throw new Error("Put Chromium on the PATH, or name it in CHROME_PATH.");
  return found;
}

function startChromium(program, profile) {
  const flags = [
    "--headless",
    "--remote-debugging-pipe",
    "--disable-background-networking",
    "--disable-dev-shm-usage",
    `--user-data-dir=${profile}`,
  ];

  // Chromium has no sandbox for root. It loads only this project's own page.
  if (process.getuid() === 0) flags.push("--no-sandbox");
  const stdio = ["ignore", "ignore", "ignore", "pipe", "pipe"];
  return spawn(program, flags, { stdio, timeout: timeLimit });
}

// The DevTools protocol is JSON over two pipes, with a zero byte after each message.
function connect(browser) {
  const [requests, replies] = browser.stdio.slice(3);
  const stopped = once(browser, "close").then(() => ({ error: { message: "Chromium stopped" } }));
  const waiting = [];
  let unread = "";
  requests.on("error", () => browser.kill());
  replies.setEncoding("utf8").on("data", (text) => {
    const messages = (unread + text).split("\0");
    unread = messages.pop();
    for (const reply of messages.map((message) => JSON.parse(message))) waiting[reply.id]?.(reply);
  });

  return async (method, params, sessionId) => {
    requests.write(JSON.stringify({ id: waiting.length, method, params, sessionId }) + "\0");
    const reply = await Promise.race([new Promise((resolve) => waiting.push(resolve)), stopped]);
    if (reply.error) throw new Error(`${method}: ${reply.error.message}`);
    return reply.result;
  };
}
