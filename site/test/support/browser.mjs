// Serves the built site and drives Chromium, for the scripts in the folder above.
import assert from "node:assert/strict";
import { spawn } from "node:child_process";
import { once } from "node:events";
import { readFile } from "node:fs/promises";
import { createServer } from "node:http";
import { extname, join } from "node:path";
import { setTimeout as sleep } from "node:timers/promises";

const types = {
  ".css": "text/css",
  ".html": "text/html",
  ".js": "text/javascript",
  ".svg": "image/svg+xml",
};

// Nothing may go in the browser's ordinary cache, which could stand in for the service worker.
export async function serve(site) {
  const server = createServer(async (request, response) => {
    const path = new URL(request.url, "http://127.0.0.1").pathname;
    const file = extname(path) ? path : "index.html";
    const body = await readFile(join(site, file)).catch(() => null);
    response.writeHead(body ? 200 : 404, {
      "content-type": types[extname(file)] ?? "text/plain",
      "cache-control": "no-store",
    });
    response.end(body);
  });

  await once(server.listen(0, "127.0.0.1"), "listening");
  return server;
}

// Returns a function that calls the browser by its DevTools protocol. A zero ends each message.
function connect(browser) {
  const [requests, replies] = browser.stdio.slice(3);
  const callers = [];
  let unread = "";
  replies.setEncoding("utf8").on("data", (text) => {
    const messages = (unread + text).split("\0");
    unread = messages.pop();
    for (const reply of messages.map((message) => JSON.parse(message))) callers[reply.id]?.(reply);
  });

  return (method, params, sessionId) =>
    new Promise((resolve, reject) => {
      requests.write(JSON.stringify({ id: callers.length, method, params, sessionId }) + "\0");
      callers.push(({ error, result }) => (error ? reject(Error(error.message)) : resolve(result)));
    });
}

async function openTab(call, origin) {
  const { targetId } = await call("Target.createTarget", { url: "about:blank" });
  const { sessionId } = await call("Target.attachToTarget", { targetId, flatten: true });

  async function evaluate(expression) {
    const options = { expression, awaitPromise: true, returnByValue: true };
    const { result, exceptionDetails } = await call("Runtime.evaluate", options, sessionId);
    if (exceptionDetails) throw Error(`${expression}: ${result.description}`);
    return result.value;
  }

  // An expression can throw while the page is still loading.
  async function until(expression) {
    for (let tries = 0; tries < 300; tries++) {
      if (await evaluate(expression).catch(() => false)) return;
      await sleep(100);
    }

    assert.fail(`Never true: ${expression}\n${await evaluate("document.body.innerText")}`);
  }

  const all = (selector) => `[...document.querySelectorAll(${JSON.stringify(selector)})]`;
  return {
    evaluate,
    until,
    visit: (path) => call("Page.navigate", { url: origin + path }, sessionId),
    sees: (text) => until(`document.body.innerText.includes(${JSON.stringify(text)})`),
    texts: (selector) => evaluate(`${all(selector)}.map(it => it.textContent).sort()`),
    async click(label) {
      const button = `${all("button")}.find(it => it.textContent == ${JSON.stringify(label)})`;
      await until(`${button} != null`);
      await evaluate(`${button}.click()`);
    },
  };
}

// It heeds the same environment variables as the page tests' Chromium does.
export async function inBrowser(profile, origin, steps) {
  const flags = ["--headless", "--remote-debugging-pipe", "--disable-background-networking"];
  if (process.env.STET_NO_BROWSER_SANDBOX === "1") flags.push("--no-sandbox");
  const browser = spawn(
    process.env.CHROME ?? process.env.CHROME_PATH ?? "chromium",
    [...flags, `--user-data-dir=${profile}`],
    { stdio: ["ignore", "ignore", "ignore", "pipe", "pipe"], timeout: 120_000 },
  );
  await once(browser, "spawn");

  const [call, closed] = [connect(browser), once(browser, "close")];
  try {
    await steps(await openTab(call, origin));
  } finally {
    call("Browser.close");
    await closed;
  }
}
