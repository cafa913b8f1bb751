// Opens the built site in a headless Chromium, which is driven over its DevTools pipe.
import { spawn } from "node:child_process";
import { once } from "node:events";
import { existsSync } from "node:fs";
import { mkdtemp, readFile, rm } from "node:fs/promises";
import { createServer } from "node:http";
import { tmpdir } from "node:os";
import { delimiter, extname, join } from "node:path";

const timeLimit = 5 * 60_000;
const contentTypes = { ".html": "text/html", ".js": "text/javascript", ".css": "text/css" };

function findChromium() {
  const names = ["chromium", "chromium-browser", "google-chrome"];
  const folders = process.env.PATH.split(delimiter);
  const onPath = folders.flatMap((folder) => names.map((name) => join(folder, name)));
  const found = process.env.CHROME || process.env.CHROME_PATH || onPath.find(existsSync);
  if (!found) throw new Error("Chromium isn't on the PATH, and CHROME_PATH isn't set.");
  return found;
}

async function serve(folder) {
  const server = createServer(async (request, response) => {
    const { pathname } = new URL(request.url, "http://127.0.0.1");
    const file = join(folder, pathname === "/" ? "index.html" : pathname);
    const body = await readFile(file).catch(() => null);
    const type = contentTypes[extname(file)] ?? "application/octet-stream";
    response.writeHead(body ? 200 : 404, { "content-type": type }).end(body);
  });

  await once(server.listen(0, "127.0.0.1").unref(), "listening");
  return `http://127.0.0.1:${server.address().port}/`;
}

// Returns a function that sends a command and waits for its result. Each message ends in a zero.
function connect(browser) {
  const waiting = new Map();
  let unread = "";
  browser.stdio[4].setEncoding("utf8").on("data", (text) => {
    const messages = (unread + text).split("\0");
    unread = messages.pop();
    for (const message of messages.map((it) => JSON.parse(it))) waiting.get(message.id)?.(message);
  });

  browser.on("exit", () => waiting.forEach((reply) => reply({ error: { message: "It quit." } })));

  return async (method, params = {}, sessionId = undefined) => {
    const id = waiting.size + 1;
    browser.stdio[3].write(JSON.stringify({ id, method, params, sessionId }) + "\0");
    const { result, error } = await new Promise((resolve) => waiting.set(id, resolve));
    if (error) throw new Error(`Chromium failed at ${method}: ${error.message}`);
    return result;
  };
}

// A private tab has storage of its own, in memory, so it starts as a first visit does.
async function openTab(send, url, { isPrivate = true } = {}) {
  const { browserContextId } = isPrivate ? await send("Target.createBrowserContext") : {};
  const { targetId } = await send("Target.createTarget", { url: "about:blank", browserContextId });
  const { sessionId } = await send("Target.attachToTarget", { targetId, flatten: true });
  await send("Page.navigate", { url }, sessionId);

  // Calls a function in the page.
  async function run(code, ...values) {
    const expression = `(${code})(...${JSON.stringify(values)})`;
    const reply = await send("Runtime.evaluate", { expression, returnByValue: true }, sessionId);
    if (reply.exceptionDetails) throw new Error(reply.exceptionDetails.exception.description);
    return reply.result.value;
  }

  async function waitUntil(code, ...values) {
    for (let tries = 0; tries < 600; tries++) {
      if (await run(code, ...values)) return;
      await new Promise((resolve) => setTimeout(resolve, 50));
    }

    throw new Error(`This never became true, given [${values}]: ${code}`);
  }

  async function printToPdf() {
    const { data } = await send("Page.printToPDF", { preferCSSPageSize: true }, sessionId);
    return Buffer.from(data, "base64");
  }

  const command = (method, params) => send(method, params, sessionId);
  return { run, waitUntil, printToPdf, command };
}

function startChromium(profile) {
  const flags = ["--headless", "--remote-debugging-pipe", "--disable-background-networking"];
  if (process.env.STET_NO_BROWSER_SANDBOX === "1") flags.push("--no-sandbox");
  const browser = spawn(findChromium(), [...flags, `--user-data-dir=${profile}`], {
    stdio: ["ignore", "ignore", "ignore", "pipe", "pipe"],
    timeout: timeLimit,
    detached: true,
  });

  // This kills the browser's helper processes with it, so none of them can finish a save.
  const exited = once(browser, "exit");
  async function kill() {
    if (browser.exitCode === null && !browser.signalCode) process.kill(-browser.pid, "SIGKILL");
    await exited;
  }

  return { send: connect(browser), kill };
}

// Passes `work` a function that opens the site in a new tab, and one that kills the browser and
// starts it again.
export async function withSite(work) {
  const url = await serve(process.env.SITE);
  const profile = await mkdtemp(join(tmpdir(), "planner-"));
  let browser = startChromium(profile);
  async function crash() {
    await browser.kill();
    browser = startChromium(profile);
  }

  try {
    await work((options) => openTab(browser.send, url, options), crash);
  } finally {
    await browser.kill();
    await rm(profile, { recursive: true, force: true, maxRetries: 10 });
  }
}
