// Opens the built site in Chromium, for the two things that a page test can't do: set the browser's
// font, and read its accessibility tree.
import { spawn } from "node:child_process";
import { once } from "node:events";
import { mkdtemp, readFile, rm } from "node:fs/promises";
import { createServer } from "node:http";
import { tmpdir } from "node:os";
import { extname, join } from "node:path";

const contentTypes = { ".html": "text/html", ".js": "text/javascript", ".css": "text/css", ".svg": "image/svg+xml" };

async function serve(request, response) {
  const file = join(process.env.SITE, request.url === "/" ? "index.html" : request.url);
  const body = await readFile(file).catch(() => null);
  if (body === null) return response.writeHead(404).end();
  response.writeHead(200, { "content-type": contentTypes[extname(file)] }).end(body);
}

function launch(profile) {
  const flags = ["--headless", "--remote-debugging-pipe", "--disable-background-networking", `--user-data-dir=${profile}`];
  if (process.env.STET_NO_BROWSER_SANDBOX) flags.push("--no-sandbox");
  return spawn(process.env.CHROME_PATH ?? process.env.CHROME ?? "chromium", flags, {
    stdio: ["ignore", "ignore", "ignore", "pipe", "pipe"],
    timeout: 5 * 60_000,
  });
}

// Returns a function that sends a command of the DevTools protocol, whose messages end in a zero byte.
function connect(browser) {
  const waiting = new Map();
  let lastId = 0, unfinished = "";
  browser.stdio[4].setEncoding("utf8").on("data", text => {
    const messages = (unfinished + text).split("\0");
    unfinished = messages.pop();
    for (const reply of messages.map(message => JSON.parse(message))) waiting.get(reply.id)?.(reply);
  });
  browser.on("exit", () => waiting.forEach(answer => answer({ error: { message: "Chromium has stopped" } })));

  return async (method, params, sessionId) => {
    const id = ++lastId;
    browser.stdio[3].write(JSON.stringify({ id, method, params, sessionId }) + "\0");
    const { result, error } = await new Promise(answer => waiting.set(id, answer));
    if (error) throw new Error(`${method}: ${error.message}`);
    return result;
  };
}

class Tab {
  constructor(send, address) {
    this.send = send;
    this.address = address;
  }

  // Calls a function in the page, where it can see only its arguments.
  async run(code, ...values) {
    const expression = `(${code})(...${JSON.stringify(values)})`;
    const { result, exceptionDetails } = await this.send("Runtime.evaluate", { expression, awaitPromise: true, returnByValue: true });
    if (exceptionDetails) throw new Error(exceptionDetails.exception.description);
    return result.value;
  }

  // `font` is the size that's chosen in the browser's settings.
  async setWindow(width, height, font) {
    await this.send("Emulation.setDeviceMetricsOverride", { width, height, deviceScaleFactor: 1, mobile: false });
    await this.send("Page.setFontSizes", { fontSizes: { standard: font } });
  }

  // Clicks the first match that has this text, once there is one.
  click(selector, text = "") {
    return this.run(async (selector, text) => {
      for (let tries = 0; tries < 2000; tries++) {
        await new Promise(resume => setTimeout(resume, 10));
        const match = [...document.querySelectorAll(selector)].find(it => it.textContent.includes(text));
        if (match) return match.click();
      }
      throw new Error(`there's no ${selector} with "${text}"`);
    }, selector, text);
  }

  async begin(name) {
    await this.send("Storage.clearDataForOrigin", { origin: this.address, storageTypes: "local_storage" });
    await this.send("Page.navigate", { url: this.address });
    await this.click("button", `Play for ${name}`);
  }

  openChat(name) { return this.click("[role=tab]", name); }

  // The phrases are written with a bar between them. An empty one is the first suggestion.
  async compose(phrases) {
    for (const phrase of phrases.split("|")) await this.click(".suggestion", phrase);
  }

  async sayWhatever(name) {
    await this.openChat(name);
    await this.compose("|||");
    await this.click("#send:enabled");
  }

  async driftThroughDays(days) {
    for (let day = 0; day < days; day++) {
      for (const name of ["Gordon", "Mom", "Jules"]) await this.sayWhatever(name);

      // In another chat, there's no need to wait for Jules to finish typing.
      await this.openChat("Gordon");
      await this.click("#next", "Sleep until");
    }
  }
}

export async function withTab(steps) {
  const server = createServer(serve).listen(0, "127.0.0.1");
  const profile = await mkdtemp(join(tmpdir(), "chromium-"));
  const browser = launch(profile), exit = once(browser, "exit"), send = connect(browser);
  try {
    const { targetId } = await send("Target.createTarget", { url: "about:blank" });
    const { sessionId } = await send("Target.attachToTarget", { targetId, flatten: true });
    await steps(new Tab((method, params) => send(method, params, sessionId), `http://127.0.0.1:${server.address().port}`));
  } finally {
    browser.kill();
    await exit;
    server.close();
    await rm(profile, { recursive: true, maxRetries: 10 });
  }
}
