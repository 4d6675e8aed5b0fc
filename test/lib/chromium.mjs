// Runs the built site in a Chromium that can be killed or refuse to copy, as a test's tab can't.
import { spawn } from "node:child_process";
import { once } from "node:events";
import { mkdtempSync, rmSync } from "node:fs";
import { readFile } from "node:fs/promises";
import { createServer } from "node:http";
import { tmpdir } from "node:os";
import { extname, join } from "node:path";

const types = { ".html": "text/html", ".js": "text/javascript", ".css": "text/css" };

const server = createServer(async (request, response) => {
  const file = join(process.env.SITE, request.url === "/" ? "index.html" : request.url);
  const body = await readFile(file).catch(() => null);
  response.writeHead(body ? 200 : 404, { "content-type": types[extname(file)] ?? "text/plain" });
  response.end(body);
});
await once(server.listen(0, "127.0.0.1").unref(), "listening");

// Every browser that a script starts has this profile.
const profile = mkdtempSync(join(tmpdir(), "trains-"));
let running = null;
process.on("exit", () => {
  if (running) process.kill(-running.pid, "SIGKILL");
  rmSync(profile, { recursive: true, force: true, maxRetries: 5 });
});

// Opens the page in a new browser. `setup` is a script that runs before the page's own.
export async function startBrowser(setup) {
  const program = process.env.CHROME ?? process.env.CHROME_PATH ?? "chromium";
  const flags = ["--headless", "--no-sandbox", "--remote-debugging-pipe", "--window-size=1280,900"];
  const browser = spawn(program, [...flags, `--user-data-dir=${profile}`], {
    detached: true,
    stdio: ["ignore", "ignore", "ignore", "pipe", "pipe"],
  });
  running = browser;
  const ended = once(browser, "exit").then(() => (running = null));

  const replies = [];
  let unread = "";
  browser.stdio[4].setEncoding("utf8").on("data", (text) => {
    const messages = (unread + text).split("\0");
    unread = messages.pop();
    for (const message of messages.map((it) => JSON.parse(it))) replies[message.id]?.(message);
  });

  async function ask(method, params, sessionId) {
    const reply = await new Promise((resolve) => {
      const id = replies.push(resolve) - 1;
      browser.stdio[3].write(JSON.stringify({ id, method, params, sessionId }) + "\0");
    });
    if (reply.error) throw new Error(`${method}: ${reply.error.message}`);
    return reply.result;
  }

  const { targetId } = await ask("Target.createTarget", { url: "about:blank" });
  const { sessionId } = await ask("Target.attachToTarget", { targetId, flatten: true });
  const send = (method, params) => ask(method, params, sessionId);
  await send("Page.enable");
  await send("Page.addScriptToEvaluateOnNewDocument", { source: setup });
  await send("Page.navigate", { url: `http://127.0.0.1:${server.address().port}/` });

  return {
    send,

    // Calls a function in the page, and returns its result.
    async run(action, ...values) {
      const expression = `(${action})(...${JSON.stringify(values)})`;
      const reply = await send("Runtime.evaluate", { expression, returnByValue: true });
      if (reply.exceptionDetails) throw new Error(`${expression}: ${reply.result.description}`);
      return reply.result.value;
    },

    async quit() {
      ask("Browser.close");
      await ended;
    },

    async kill() {
      process.kill(-browser.pid, "SIGKILL");
      await ended;
    },
  };
}
