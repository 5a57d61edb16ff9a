// Opens the built site in Chromium, for what a page test can't ask about.
import { spawn } from "node:child_process";
import { once } from "node:events";
import { mkdtemp, readFile, rm } from "node:fs/promises";
import { createServer } from "node:http";
import { tmpdir } from "node:os";
import { extname, join } from "node:path";

const types = { ".css": "text/css", ".html": "text/html", ".js": "text/javascript" };

async function serve(request, response) {
  const path = new URL(request.url, "http://site").pathname;
  const file = join(process.env.SITE, path === "/" ? "index.html" : path);
  const body = await readFile(file).catch(() => null);
  response.writeHead(body ? 200 : 404, { "content-type": types[extname(file)] ?? "text/plain" });
  response.end(body);
}

// Returns a function that sends a DevTools command. A zero byte ends each message on the pipes.
function connect(browser) {
  const waiting = [];
  let unread = "";
  browser.stdio[4].setEncoding("utf8").on("data", text => {
    const messages = (unread + text).split("\0");
    unread = messages.pop();
    for (const message of messages.map(JSON.parse)) waiting[message.id]?.(message);
  });

  return async (method, params, sessionId) => {
    const reply = await new Promise(resolve => {
      const id = waiting.push(resolve) - 1;
      browser.stdio[3].write(JSON.stringify({ id, method, params, sessionId }) + "\0");
    });
    if (reply.error) throw Error(`${method}: ${reply.error.message}`);
    return reply.result;
  };
}

// Opens the page on a saved day, and gives `steps` the tab.
export async function withDay(record, steps) {
  const server = createServer(serve).listen(0, "127.0.0.1");
  await once(server, "listening");
  const profile = await mkdtemp(join(tmpdir(), "sundown-"));
  const browser = spawn(
    process.env.CHROME_PATH ?? "chromium",
    ["--headless", "--no-sandbox", "--hide-scrollbars", "--remote-debugging-pipe", `--user-data-dir=${profile}`],
    { stdio: ["ignore", "ignore", "ignore", "pipe", "pipe"], timeout: 300_000 },
  );
  const closed = once(browser, "close");
  const send = connect(browser);

  async function visit() {
    const { targetId } = await send("Target.createTarget", { url: "about:blank" });
    const { sessionId } = await send("Target.attachToTarget", { targetId, flatten: true });
    const command = (method, params) => send(method, params, sessionId);

    // This runs a function in the page, so the function can use nothing from the script.
    async function run(code, ...values) {
      const expression = `(${code})(...${JSON.stringify(values)})`;
      const reply = await command("Runtime.evaluate", { expression, awaitPromise: true, returnByValue: true });
      if (reply.exceptionDetails) throw Error(reply.result.description);
      return reply.result.value;
    }

    await command("Page.enable");
    await command("Page.addScriptToEvaluateOnNewDocument", {
      source: `localStorage.setItem("sundown", ${JSON.stringify(JSON.stringify(record))})`,
    });
    await command("Page.navigate", { url: `http://127.0.0.1:${server.address().port}/` });
    await run(async () => {
      while (!document.querySelector("main")) await new Promise(requestAnimationFrame);
    });

    await steps({
      run,
      resize: (width, height) =>
        command("Emulation.setDeviceMetricsOverride", { width, height, deviceScaleFactor: 1, mobile: false }),
    });
  }

  try {
    await Promise.race([visit(), closed.then(() => Promise.reject(Error("Chromium stopped")))]);
  } finally {
    send("Browser.close");
    await closed;
    server.close();
    await rm(profile, { recursive: true, maxRetries: 5 });
  }
}
