// Opens the built site in a plain Chromium, for what Stet's page tests can't see.
import { spawn } from "node:child_process";
import { once } from "node:events";
import { existsSync, mkdtempSync, readFileSync } from "node:fs";
import { rm } from "node:fs/promises";
import { createServer } from "node:http";
import { tmpdir } from "node:os";
import { delimiter, extname, join } from "node:path";
import { setTimeout as sleep } from "node:timers/promises";

const timeLimit = 180_000;
const types = { ".html": "text/html", ".js": "text/javascript", ".css": "text/css" };
const keys = { "^": "ArrowUp", ">": "ArrowRight", v: "ArrowDown", "<": "ArrowLeft", ".": " " };

// Runs `steps` on a tab of a fresh browser, and then stops the browser and the server.
export async function withTab(steps) {
  const server = createServer(serveFile).listen(0, "127.0.0.1");
  await once(server, "listening");
  const profile = mkdtempSync(join(tmpdir(), "ride-the-gap-"));
  const browser = launch(profile);
  const ended = once(browser, "close");
  const send = connect(browser);
  try {
    return await Promise.race([
      openTab(send, `http://127.0.0.1:${server.address().port}`).then(steps),
      ended.then(() => Promise.reject(new Error("Chromium stopped, or ran out of time."))),
    ]);
  } finally {
    // A signal would leave its helpers writing to the profile. No reply may come to this.
    if (browser.exitCode === null && !browser.killed) send("Browser.close");
    await ended;
    server.close();
    await rm(profile, { recursive: true, maxRetries: 10 });
  }
}

function serveFile(request, response) {
  const { pathname } = new URL(request.url, "http://127.0.0.1");
  const file = join(process.env.SITE, pathname === "/" ? "index.html" : pathname);
  if (!existsSync(file)) return response.writeHead(404).end();
  response.writeHead(200, { "content-type": types[extname(file)] ?? "application/octet-stream" });
  response.end(readFileSync(file));
}

// It goes by the same settings as Stet's own tests. Chromium has no sandbox to offer root.
function launch(profile) {
  const { CHROME, CHROME_PATH, PATH, STET_NO_BROWSER_SANDBOX } = process.env;
  const names = ["chromium", "chromium-browser", "google-chrome"];
  const places = names.flatMap((name) => PATH.split(delimiter).map((folder) => join(folder, name)));
  const program = CHROME ?? CHROME_PATH ?? places.find(existsSync);
  if (!program) throw new Error("This needs Chromium, on PATH or named by CHROME_PATH.");
  const flags = ["--headless", "--remote-debugging-pipe", "--disable-background-networking"];
  if (STET_NO_BROWSER_SANDBOX || process.getuid?.() === 0) flags.push("--no-sandbox");
  return spawn(program, [...flags, "--mute-audio", `--user-data-dir=${profile}`], {
    stdio: ["ignore", "ignore", "ignore", "pipe", "pipe"],
    timeout: timeLimit,
  });
}

// Returns a function that makes a call in the DevTools protocol, whose messages end in a zero byte.
function connect(browser) {
  const waiting = new Map();
  let lastId = 0;
  let unread = "";
  browser.stdio[4].setEncoding("utf8").on("data", (chunk) => {
    const messages = (unread + chunk).split("\0");
    unread = messages.pop();
    for (const message of messages.map((text) => JSON.parse(text))) {
      waiting.get(message.id)?.(message);
    }
  });
  return async (method, params, sessionId) => {
    const id = ++lastId;
    browser.stdio[3].write(JSON.stringify({ id, method, params, sessionId }) + "\0");
    const { result, error } = await new Promise((resolve) => waiting.set(id, resolve));
    if (error) throw new Error(`${method}: ${error.message}`);
    return result;
  };
}

async function openTab(sendToBrowser, origin) {
  const { targetId } = await sendToBrowser("Target.createTarget", { url: "about:blank" });
  const { sessionId } = await sendToBrowser("Target.attachToTarget", { targetId, flatten: true });
  const send = (method, params) => sendToBrowser(method, params, sessionId);

  // Calls a function in the page, and returns its result.
  async function run(code, ...values) {
    const { result, exceptionDetails } = await send("Runtime.evaluate", {
      expression: `(${code})(...${JSON.stringify(values)})`,
      awaitPromise: true,
      returnByValue: true,
    });
    if (exceptionDetails) throw new Error(exceptionDetails.exception.description);
    return result.value;
  }

  // Waits for a function in the page to give this result.
  async function expectSoon(read, expected) {
    let shown;
    for (let tries = 0; tries < 200; tries++) {
      // The call fails while one page is giving way to another.
      shown = await run(read).catch((error) => error.message);
      if (shown === expected) return;
      await sleep(100);
    }
    throw new Error(`Expected ${expected}, but found ${shown}.`);
  }

  // Waits for the page to have this address and this count of moves.
  function expectShown(address, moves) {
    const read = () => `${location.search}: ${document.querySelector(".score dd")?.textContent}`;
    return expectSoon(read, `${address}: ${moves}`);
  }

  async function press(key) {
    for (const type of ["keyDown", "keyUp"]) await send("Input.dispatchKeyEvent", { type, key });
  }

  // Presses the key for each move, in the notation of notation.stet.
  async function ride(route) {
    for (const move of route) await press(keys[move]);
  }

  // Clicks the button that says this, with the mouse.
  async function click(label) {
    const [x, y] = await run((text) => {
      const buttons = [...document.querySelectorAll("button")];
      const box = buttons.find((button) => button.textContent === text).getBoundingClientRect();
      return [box.x + box.width / 2, box.y + box.height / 2];
    }, label);
    for (const type of ["mousePressed", "mouseReleased"]) {
      await send("Input.dispatchMouseEvent", { type, x, y, button: "left", clickCount: 1 });
    }
  }

  const visit = (address) => send("Page.navigate", { url: `${origin}/${address}` });
  return { origin, send, run, visit, expectSoon, expectShown, press, ride, click };
}
