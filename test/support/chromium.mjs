// Drives the built site in Chromium, for what a page test can't do: give it any address, press keys
// that the browser itself acts on, and time it.
import { spawn } from "node:child_process";
import { once } from "node:events";
import { mkdtempSync, rmSync } from "node:fs";
import { readFile } from "node:fs/promises";
import { tmpdir } from "node:os";
import { extname, join } from "node:path";

const types = { ".html": "text/html", ".js": "text/javascript", ".css": "text/css" };

// Calls `steps` with a function that opens an address in a browser that has never seen the site.
// Requests are answered from the built site, as if it were at `home`, and none leaves Chromium.
export async function withSite(home, steps) {
  const profile = mkdtempSync(join(tmpdir(), "chromium-"));
  const flags = ["--headless", "--remote-debugging-pipe", "--host-resolver-rules=MAP * ~NOTFOUND"];
  if (process.getuid() === 0) flags.push("--no-sandbox");
  const chromium = spawn(
    process.env.CHROME_PATH ?? "chromium",
    [...flags, `--user-data-dir=${profile}`],
    { stdio: ["ignore", "ignore", "ignore", "pipe", "pipe"], timeout: 180_000 },
  );
  const ended = once(chromium, "close");
  const send = connect(chromium, async ({ requestId, request }, sessionId) => {
    const file = request.url.slice(home.length).split("?")[0] || "index.html";
    const body = request.url.startsWith(home)
      && await readFile(join(process.env.SITE, file), "base64").catch(() => false);
    const responseHeaders = [{ name: "content-type", value: types[extname(file)] ?? "text/plain" }];
    const reply = body ? { responseCode: 200, responseHeaders, body } : { responseCode: 404 };

    // The page may have moved on by now.
    await send("Fetch.fulfillRequest", { requestId, ...reply }, sessionId).catch(() => {});
  });

  try {
    await steps((address) => openTab(send, address));
  } finally {
    send("Browser.close");
    await ended;
    rmSync(profile, { recursive: true, force: true, maxRetries: 10 });
  }
}

function connect(chromium, onRequest) {
  const waiting = new Map();
  let lastId = 0, unread = "";
  chromium.stdio[4].setEncoding("utf8").on("data", (text) => {
    const messages = (unread + text).split("\0");
    unread = messages.pop();
    for (const { id, error, result, method, params, sessionId } of messages.map((it) => JSON.parse(it))) {
      if (method === "Fetch.requestPaused") onRequest(params, sessionId);
      else if (error) waiting.get(id).reject(new Error(error.message));
      else waiting.get(id)?.resolve(result);
    }
  });

  return (method, params, sessionId) => new Promise((resolve, reject) => {
    waiting.set(++lastId, { resolve, reject });
    chromium.stdio[3].write(JSON.stringify({ id: lastId, method, params, sessionId }) + "\0");
  });
}

async function openTab(send, address) {
  const { browserContextId } = await send("Target.createBrowserContext");
  const permissions = ["clipboardReadWrite", "clipboardSanitizedWrite"];
  await send("Browser.grantPermissions", { permissions, browserContextId });
  const { targetId } = await send("Target.createTarget", { url: "about:blank", browserContextId });
  const { sessionId } = await send("Target.attachToTarget", { targetId, flatten: true });
  const call = (method, params) => send(method, params, sessionId);

  // Runs a function in the page.
  async function run(code, ...args) {
    const expression = `(${code})(...${JSON.stringify(args)})`;
    const reply = await call("Runtime.evaluate", { expression, awaitPromise: true, returnByValue: true });
    if (reply.exceptionDetails) throw new Error(reply.exceptionDetails.exception.description);
    return reply.result.value;
  }

  const drawn = () => run(async () => {
    for (const _ of [1, 2, 3]) await new Promise(requestAnimationFrame);
  });

  // A link leaves the address once its proof is open.
  async function loaded() {
    const isLoaded = () => !window.isLeaving && !location.hash && !!document.querySelector(".paper");
    while (!await run(isLoaded).catch(() => false));
    await drawn();
  }

  const tab = {
    run,
    close: () => send("Target.disposeBrowserContext", { browserContextId }),
    texts: (selector) => run((it) => [...document.querySelectorAll(it)].map((e) => e.textContent), selector),
    value: (label) => run((it) => document.querySelector(`[aria-label="${it}"]`).value, label),

    async reload() {
      await run(() => window.isLeaving = true);
      await call("Page.reload");
      await loaded();
    },

    async click(label) {
      const place = await run((wanted) => {
        const control = [...document.querySelectorAll("button, input, textarea")]
          .find((it) => (it.ariaLabel ?? it.textContent) === wanted);
        control.scrollIntoView({ block: "center", behavior: "instant" });
        const { x, y, width, height } = control.getBoundingClientRect();
        return { x: x + width / 2, y: y + height / 2 };
      }, label);
      for (const type of ["mousePressed", "mouseReleased"]) {
        await call("Input.dispatchMouseEvent", { type, ...place, button: "left", clickCount: 1 });
      }
      await drawn();
    },

    async type(label, text) {
      await tab.click(label);
      for (const key of text) await tab.press({ key, text: key });
    },

    // `key` has the parameters of the protocol's Input.dispatchKeyEvent.
    async press(key) {
      for (const type of ["keyDown", "keyUp"]) await call("Input.dispatchKeyEvent", { type, ...key });
      await drawn();
    },
  };

  await call("Fetch.enable");
  await call("Emulation.setFocusEmulationEnabled", { enabled: true });
  await call("Page.navigate", { url: address });
  await loaded();
  return tab;
}
