// Serves the built site, and drives real tabs of Chromium through its debugging pipe.
import { spawn } from "node:child_process";
import { once } from "node:events";
import { mkdtemp, readFile, rm } from "node:fs/promises";
import { createServer } from "node:http";
import { tmpdir } from "node:os";
import { extname, join } from "node:path";
import { setTimeout as sleep } from "node:timers/promises";

const types = { ".html": "text/html", ".js": "text/javascript", ".svg": "image/svg+xml" };

// `use` is given a function that makes a fresh browser, which has no storage yet.
export async function withChromium(use) {
  const server = createServer(async (request, response) => {
    const path = request.url.split("?")[0].replace(/\/$/, "/index.html");
    const body = await readFile(join(process.env.SITE, path)).catch(() => null);
    response.writeHead(body ? 200 : 404, { "content-type": types[extname(path)] ?? "text/plain" });
    response.end(body);
  });
  await once(server.listen(0, "127.0.0.1"), "listening");
  const origin = `http://127.0.0.1:${server.address().port}`;

  const profile = await mkdtemp(join(tmpdir(), "lizard-"));
  const chromium = spawn(
    process.env.CHROME_PATH ?? process.env.CHROME ?? "chromium",
    ["--headless", "--no-sandbox", "--remote-debugging-pipe", `--user-data-dir=${profile}`],
    { stdio: ["ignore", "ignore", "ignore", "pipe", "pipe"], timeout: 300_000 },
  );
  const send = connect(chromium.stdio[3], chromium.stdio[4]);
  try {
    await use(() => newBrowser(send, origin));
  } finally {
    send("Browser.close");
    await once(chromium, "exit");
    server.close();
    await rm(profile, { recursive: true, maxRetries: 10 });
  }
}

function connect(input, output) {
  const waiting = new Map();
  let lastId = 0;
  let rest = "";
  output.setEncoding("utf8").on("data", (chunk) => {
    const messages = (rest + chunk).split("\0");
    rest = messages.pop();
    for (const message of messages.map(JSON.parse)) waiting.get(message.id)?.(message);
  });

  return (method, params = {}, sessionId) => new Promise((resolve, reject) => {
    const id = ++lastId;
    waiting.set(id, ({ result, error }) => error ? reject(new Error(error.message)) : resolve(result));
    input.write(JSON.stringify({ id, method, params, sessionId }) + "\0");
  });
}

async function newBrowser(send, origin) {
  const context = await send("Target.createBrowserContext");

  async function newTab() {
    const { targetId } = await send("Target.createTarget", { url: "about:blank", newWindow: true, ...context });
    const { sessionId } = await send("Target.attachToTarget", { targetId, flatten: true });
    const command = (method, params) => send(method, params, sessionId);

    async function run(expression) {
      const answer = await command("Runtime.evaluate", { expression, returnByValue: true });
      if (answer.exceptionDetails) throw new Error(answer.result.description);
      return answer.result.value;
    }

    // Waits for the page to go, and for the next to be drawn.
    async function load(method, params, selector = ".story") {
      await run("window.isLeaving = true");
      await command(method, params);
      const isReady = `!window.isLeaving && !!document.querySelector("${selector}")`;
      for (let tries = 0; !await run(isReady).catch(() => false); tries++) {
        if (tries === 600) throw new Error("The page didn't load.");
        await sleep(50);
      }
    }

    return {
      command,
      run,
      visit: (address, selector) => load("Page.navigate", { url: origin + address }, selector),
      reload: () => load("Page.reload"),
      texts: (selector) => run(`[...document.querySelectorAll("${selector}")].map(it => it.textContent)`),
      click: (label) => run(`[...document.querySelectorAll("button, .name")]
        .find(it => (it.ariaLabel ?? it.textContent) === "${label}").click()`),
    };
  }

  return { newTab, close: () => send("Target.disposeBrowserContext", context) };
}
