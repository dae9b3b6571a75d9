// Opens the built site in Chromium, for what a page test can't set up.
import { spawn } from "node:child_process";
import fs from "node:fs";
import http from "node:http";
import os from "node:os";
import path from "node:path";

const types = { ".html": "text/html", ".js": "text/javascript", ".svg": "image/svg+xml" };

function serve(request, response) {
  const file = path.join(process.env.SITE, request.url === "/" ? "index.html" : request.url);
  if (!fs.existsSync(file)) return response.writeHead(404).end();
  response.writeHead(200, { "content-type": types[path.extname(file)] }).end(fs.readFileSync(file));
}

// Calls `steps` with a tab, and stops the browser and the server afterward.
export async function withTab(steps) {
  const server = http.createServer(serve);
  await new Promise(resolve => server.listen(0, "127.0.0.1", resolve));
  const profile = fs.mkdtempSync(path.join(os.tmpdir(), "ministry-"));
  const flags = ["--headless", "--remote-debugging-pipe", `--user-data-dir=${profile}`];

  // Chromium has no sandbox for root.
  if (process.getuid?.() === 0) flags.push("--no-sandbox");
  const browser = spawn(process.env.CHROME_PATH ?? "chromium", flags, {
    stdio: ["ignore", "ignore", "ignore", "pipe", "pipe"],
  });
  const closed = new Promise(resolve => browser.on("close", resolve));

  const waiting = new Map();
  let unread = "", sessionId;
  browser.stdio[4].setEncoding("utf8").on("data", text => {
    const messages = (unread + text).split("\0");
    unread = messages.pop();
    for (const message of messages.map(json => JSON.parse(json))) waiting.get(message.id)?.(message);
  });

  const send = (method, params) => new Promise((resolve, reject) => {
    const id = waiting.size + 1;
    waiting.set(id, ({ result, error }) => error ? reject(new Error(error.message)) : resolve(result));
    browser.stdio[3].write(JSON.stringify({ id, method, params, sessionId }) + "\0");
  });

  // Runs a function in the page.
  async function run(code, ...values) {
    const expression = `(${code})(...${JSON.stringify(values)})`;
    const reply = await send("Runtime.evaluate", { expression, returnByValue: true, awaitPromise: true });
    if (reply.exceptionDetails) throw new Error(reply.exceptionDetails.exception.description);
    return reply.result.value;
  }

  async function waitFor(selector) {
    for (let tries = 0; tries < 600; tries++) {
      if (await run(it => document.querySelector(it) !== null, selector)) return;
      await new Promise(resolve => setTimeout(resolve, 50));
    }

    throw new Error(`${selector} never appeared`);
  }

  async function visit() {
    await run(() => document.body.replaceChildren());
    await send("Page.navigate", { url: `http://127.0.0.1:${server.address().port}/` });
    await waitFor("main");
  }

  try {
    const { targetId } = await send("Target.createTarget", { url: "about:blank" });
    ({ sessionId } = await send("Target.attachToTarget", { targetId, flatten: true }));
    await steps({ send, run, waitFor, visit });
  } finally {
    sessionId = undefined;
    send("Browser.close");
    server.close().closeAllConnections();
    await closed;
    await fs.promises.rm(profile, { recursive: true, maxRetries: 10 });
  }
}
