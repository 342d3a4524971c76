// Drives the built site in Chromium, for what a page test can't set: the browser's font size, and
// the speed of its processor. The scripts beside this file import it.
import { spawn } from "node:child_process";
import { once } from "node:events";
import { mkdtempSync, readFileSync, rmSync } from "node:fs";
import { createServer } from "node:http";
import { tmpdir } from "node:os";
import { extname, join } from "node:path";
import { setTimeout as sleep } from "node:timers/promises";

const types = { ".html": "text/html", ".js": "text/javascript", ".css": "text/css" };

function serve(request, response) {
  const path = request.url === "/" ? "index.html" : request.url;
  try {
    const body = readFileSync(join(process.env.SITE, path));
    response.writeHead(200, { "content-type": types[extname(path)] ?? "text/plain" }).end(body);
  } catch {
    response.writeHead(404).end();
  }
}

// Returns a function that sends one DevTools command, and waits for its answer.
function connect(chromium) {
  const waiting = new Map();
  let unread = "";
  let lastId = 0;
  chromium.stdio[4].setEncoding("utf8").on("data", (text) => {
    const messages = (unread + text).split("\0");
    unread = messages.pop();
    for (const message of messages.map((each) => JSON.parse(each))) waiting.get(message.id)?.(message);
  });

  return async (method, params = {}, sessionId) => {
    const id = ++lastId;
    chromium.stdio[3].write(JSON.stringify({ id, method, params, sessionId }) + "\0");
    const { result, error } = await new Promise((resolve) => waiting.set(id, resolve));
    waiting.delete(id);
    if (error) throw new Error(`${method}: ${error.message}`);
    return result;
  };
}

class Tab {
  constructor(send, address) {
    Object.assign(this, { send, address });
  }

  // Runs a function in the page, and returns its result.
  async run(code, ...args) {
    const { result, exceptionDetails } = await this.send("Runtime.evaluate", {
      expression: `(${code})(...${JSON.stringify(args)})`,
      awaitPromise: true,
      returnByValue: true,
    });
    if (exceptionDetails) throw new Error(exceptionDetails.exception.description);
    return result.value;
  }

  async until(condition) {
    const deadline = Date.now() + 30_000;
    while (!(await this.run(condition))) {
      if (Date.now() > deadline) throw new Error(`This never came true: ${condition}`);
      await sleep(20);
    }
  }

  resize(width, height) {
    return this.send("Emulation.setDeviceMetricsOverride", { width, height, deviceScaleFactor: 1, mobile: false });
  }

  // This is the browser's own setting, which media queries go by too.
  async setFontSize(standard) {
    await this.send("Page.setFontSizes", { fontSizes: { standard } });
    await this.drawn();
  }

  // Loads the page with this in its storage.
  async open(save) {
    const { identifier } = await this.send("Page.addScriptToEvaluateOnNewDocument", {
      source: `localStorage.setItem("arrivals", ${JSON.stringify(JSON.stringify(save))})`,
    });
    await this.send("Page.navigate", { url: this.address });
    await this.until(() => !!document.querySelector("main"));
    await this.send("Page.removeScriptToEvaluateOnNewDocument", { identifier });
    await this.drawn();
  }

  drawn() {
    return this.run(() => new Promise((resolve) => requestAnimationFrame(() => setTimeout(resolve))));
  }

  saved() {
    return this.run(() => JSON.parse(localStorage.getItem("arrivals")));
  }
}

export async function withTab(steps) {
  const server = createServer(serve).listen(0, "127.0.0.1");
  await once(server, "listening");
  const profile = mkdtempSync(join(tmpdir(), "arrivals-"));
  const chromium = spawn(
    process.env.CHROME ?? process.env.CHROME_PATH ?? "chromium",
    ["--headless", "--no-sandbox", "--disable-gpu", "--remote-debugging-pipe", `--user-data-dir=${profile}`],
    { stdio: ["ignore", "ignore", "ignore", "pipe", "pipe"], timeout: 600_000 },
  );
  const exited = once(chromium, "exit");
  const send = connect(chromium);
  try {
    const { targetId } = await send("Target.createTarget", { url: "about:blank" });
    const { sessionId } = await send("Target.attachToTarget", { targetId, flatten: true });
    const tab = new Tab((method, params) => send(method, params, sessionId), `http://127.0.0.1:${server.address().port}/`);
    await tab.send("Page.enable");
    await steps(tab);
  } finally {
    send("Browser.close");
    await exited;
    server.close().closeAllConnections();
    rmSync(profile, { recursive: true, force: true, maxRetries: 5 });
  }
}

// A save in which the visitor with this number has reached this stage. `visas` are the first
// visitors', and the rest get Party. Saturday's luggage all goes to Vega.
export function playedTo(edition, number, stage, visas = []) {
  const length = stage === "memo" || stage === "interview" ? number : number + 1;
  const rulings = Array.from({ length }, (_, place) => ({
    asked: [],
    visa: visas[place] ?? "party",
    ...(place >= 15 && { home: "vega" }),
  }));
  return { career: { edition, stage, number, asked: [], rulings }, notes: {} };
}
