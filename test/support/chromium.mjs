// Opens the built site in Chromium, for faults of the browser that a page test can't cause.
import { spawn } from "node:child_process";
import { once } from "node:events";
import { mkdtemp, readFile, rm } from "node:fs/promises";
import { createServer } from "node:http";
import { tmpdir } from "node:os";
import { extname, join } from "node:path";
import { setTimeout as sleep } from "node:timers/promises";

const mediaTypes = { ".html": "text/html", ".js": "text/javascript", ".svg": "image/svg+xml" };
const longestWaitMs = 60_000;
const longestRunMs = 300_000;

// Calls `steps` with a function that opens a tab. Each request for a worker's script waits for
// `servesWorker` to answer. If that's false, the script is missing.
export async function inChromium(steps, { servesWorker = () => true } = {}) {
  const server = await serve(servesWorker);
  const profile = await mkdtemp(join(tmpdir(), "sky-"));
  const chromium = launch(profile);
  const exited = once(chromium, "exit");
  const send = connect(chromium);
  try {
    await steps(options => openTab(send, `http://127.0.0.1:${server.address().port}/`, options));
  } finally {
    chromium.kill();
    await exited;
    server.close();
    await rm(profile, { recursive: true, maxRetries: 10 });
  }
}

async function serve(servesWorker) {
  const server = createServer(async (request, response) => {
    const path = request.url === "/" ? "/index.html" : request.url;
    const file = await readFile(join(process.env.SITE, path)).catch(() => false);
    if (!file || (path.includes("worker") && !await servesWorker())) return response.writeHead(404).end();
    response.writeHead(200, { "content-type": mediaTypes[extname(path)] }).end(file);
  });
  await once(server.listen(0, "127.0.0.1"), "listening");
  return server;
}

function launch(profile) {
  const flags = ["--headless", "--remote-debugging-pipe", `--user-data-dir=${profile}`, "--mute-audio"];
  flags.push("--disable-background-networking", "--disable-background-timer-throttling");
  if (process.getuid() === 0) flags.push("--no-sandbox"); // Chromium has no sandbox for root.
  const program = process.env.CHROME_PATH ?? process.env.CHROME ?? "chromium";
  return spawn(program, flags, { stdio: ["ignore", "ignore", "ignore", "pipe", "pipe"], timeout: longestRunMs });
}

// Gives a function that sends a command of the DevTools protocol, whose messages end in a zero byte.
function connect(chromium) {
  const calls = [];
  let unread = "";
  chromium.stdio[4].setEncoding("utf8").on("data", text => {
    const messages = (unread + text).split("\0");
    unread = messages.pop();
    for (const { id, result, error } of messages.map(message => JSON.parse(message))) {
      if (error) calls[id].reject(new Error(error.message));
      else calls[id]?.resolve(result);
    }
  });
  chromium.on("exit", () => calls.forEach(call => call.reject(new Error("Chromium has gone"))));

  return (method, params, sessionId) => new Promise((resolve, reject) => {
    chromium.stdio[3].write(JSON.stringify({ id: calls.length, method, params, sessionId }) + "\0");
    calls.push({ resolve, reject });
  });
}

// Each tab has storage of its own, with the `saved` duel in it. `script` runs before the page does,
// and `fontSize` is the one in the browser's settings. A phone has a touch screen and no scroll bars.
async function openTab(send, url, { saved, script = "", fontSize = 16, isPhone = false }) {
  const { browserContextId } = await send("Target.createBrowserContext");
  const { targetId } = await send("Target.createTarget", { url: "about:blank", browserContextId });
  const { sessionId } = await send("Target.attachToTarget", { targetId, flatten: true });
  const call = (method, params) => send(method, params, sessionId);

  const tab = {
    async read(expression) {
      const { result, exceptionDetails } = await call("Runtime.evaluate", { expression, returnByValue: true });
      if (exceptionDetails) throw new Error(result.description);
      return result.value;
    },
    texts: selector => tab.read(`[...document.querySelectorAll("${selector}")].map(found => found.innerText)`),
    async press(key) {
      for (const type of ["keyDown", "keyUp"]) await call("Input.dispatchKeyEvent", { type, key });
    },
    async waitFor(selector, count, withinMs = longestWaitMs) {
      for (const end = Date.now() + withinMs; Date.now() < end; await sleep(100)) {
        if ((await tab.texts(selector)).length === count) return;
      }
      throw new Error(`The game is stuck at "${await tab.texts(".controls [role=status]")}"`);
    },
    // Waits until the tale has this many moves, and it's a person's turn.
    async waitForTurnAfter(moves, withinMs) {
      await tab.waitFor(".story li", moves, withinMs);
      await tab.waitFor(".weigh:enabled", 1, withinMs);
    },
    resize: (width, height) =>
      call("Emulation.setDeviceMetricsOverride", { width, height, deviceScaleFactor: 1, mobile: isPhone }),
    close: () => send("Target.disposeBrowserContext", { browserContextId }),
  };

  const source = `localStorage.duel = ${JSON.stringify(JSON.stringify(saved))}; ${script}`;
  await call("Page.enable");
  await call("Page.setFontSizes", { fontSizes: { standard: fontSize } });
  await call("Emulation.setTouchEmulationEnabled", { enabled: isPhone });
  await call("Page.addScriptToEvaluateOnNewDocument", { source });
  await call("Page.navigate", { url });
  return tab;
}
