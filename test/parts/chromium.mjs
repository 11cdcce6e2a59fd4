// Serves the built site on the loopback address, and drives a real Chromium over its debugging pipe.
import { spawn } from "node:child_process";
import { EventEmitter, once } from "node:events";
import { mkdtemp, readFile, rm } from "node:fs/promises";
import { createServer } from "node:http";
import { tmpdir } from "node:os";
import { extname, join } from "node:path";
import { setTimeout as sleep } from "node:timers/promises";

const types = { ".html": "text/html", ".js": "text/javascript", ".css": "text/css", ".svg": "image/svg+xml" };

async function serve(site) {
  const server = createServer(async (request, reply) => {
    const { pathname } = new URL(request.url, "http://localhost");
    const file = join(site, pathname === "/" ? "index.html" : pathname);
    const body = await readFile(file).catch(() => null);
    reply.writeHead(body ? 200 : 404, { "content-type": types[extname(file)] ?? "text/plain" }).end(body);
  });
  await once(server.listen(0, "127.0.0.1"), "listening");
  return server;
}

// A day takes three minutes. After `hurry`, each of the page's frames counts as a quarter of a second.
function hurriedFrames() {
  const request = requestAnimationFrame;
  let gained = 0;
  window.requestAnimationFrame = callback =>
    request(time => callback(time + (gained += window.isHurried ? 250 : 0)));
}

// Calls `steps` with a function that opens a tab, in a browser that has nothing saved.
export async function withChromium(steps) {
  const server = await serve(process.env.SITE);
  const origin = `http://127.0.0.1:${server.address().port}`;
  const profile = await mkdtemp(join(tmpdir(), "vault-"));
  const chromium = spawn(
    process.env.CHROME_PATH ?? "chromium",
    ["--headless", "--no-sandbox", "--remote-debugging-pipe", `--user-data-dir=${profile}`],
    { stdio: ["ignore", "ignore", "ignore", "pipe", "pipe"], timeout: 300_000 },
  );

  const waiting = new Map(), listeners = [];
  let lastId = 0, unread = "";
  chromium.stdio[4].setEncoding("utf8").on("data", text => {
    const messages = (unread + text).split("\0");
    unread = messages.pop();
    for (const message of messages.map(JSON.parse)) {
      if (message.id) waiting.get(message.id)(message);
      else for (const listener of listeners) listener(message);
    }
  });

  const call = (method, params, sessionId) => new Promise((resolve, reject) => {
    waiting.set(++lastId, ({ result, error }) => error ? reject(new Error(error.message)) : resolve(result));
    chromium.stdio[3].write(JSON.stringify({ id: lastId, method, params, sessionId }) + "\0");
  });

  async function openTab(address) {
    const { targetId } = await call("Target.createTarget", { url: "about:blank", newWindow: true });
    const { sessionId } = await call("Target.attachToTarget", { targetId, flatten: true });
    const tab = new Tab(origin, (method, params) => call(method, params, sessionId));
    listeners.push(message => {
      if (message.sessionId === sessionId) tab.events.emit(message.method);
    });
    await tab.call("Page.enable");
    await tab.call("Page.addScriptToEvaluateOnNewDocument", { source: `(${hurriedFrames})()` });
    await tab.visit(address);
    return tab;
  }

  try {
    await steps(openTab);
  } finally {
    const exited = once(chromium, "exit");
    call("Browser.close");
    await exited;
    server.close();
    await rm(profile, { recursive: true, maxRetries: 5 });
  }
}

class Tab {
  events = new EventEmitter();

  constructor(origin, call) { Object.assign(this, { origin, call }); }

  async read(expression) {
    return (await this.call("Runtime.evaluate", { expression, returnByValue: true })).result.value;
  }

  async until(expression) {
    for (const end = Date.now() + 90_000; Date.now() < end; await sleep(50)) {
      if (await this.read(expression).catch(() => false)) return;
    }
    throw new Error(`This never came true: ${expression}\n${await this.read("document.body.innerText")}`);
  }

  text(selector) { return this.read(`document.querySelector(${JSON.stringify(selector)})?.innerText`); }
  shows(text) { return this.until(`document.body.innerText.includes(${JSON.stringify(text)})`); }
  hurry() { return this.read("window.isHurried = true"); }

  // Goes there as the address bar does, to a new document.
  async visit(address) {
    await this.call("Page.navigate", { url: this.origin + address, transitionType: "typed" });
    await this.until(`location.href === "${this.origin + address}" && !!document.querySelector(".clock")`);
  }

  // Back is -1, and Forward is 1.
  async go(steps) {
    const { currentIndex, entries } = await this.call("Page.getNavigationHistory");
    await this.call("Page.navigateToHistoryEntry", { entryId: entries[currentIndex + steps].id });
  }

  async answerNextQuestion(accept) {
    await once(this.events, "Page.javascriptDialogOpening", { signal: AbortSignal.timeout(90_000) });
    await sleep(300);
    await this.call("Page.handleJavaScriptDialog", { accept });
  }

  async press(...keys) {
    for (const key of keys) {
      for (const type of ["keyDown", "keyUp"]) await this.call("Input.dispatchKeyEvent", { type, key });
    }
  }

  async click(label) {
    const { x, y, width, height } = await this.read(`{
      const button = [...document.querySelectorAll("button")]
        .find(it => (it.ariaLabel ?? it.innerText.trim()) === ${JSON.stringify(label)});
      button.scrollIntoView({ block: "center" });
      button.getBoundingClientRect().toJSON();
    }`);
    for (const type of ["mousePressed", "mouseReleased"]) {
      await this.call("Input.dispatchMouseEvent", {
        type, x: x + width / 2, y: y + height / 2, button: "left", clickCount: 1,
      });
    }
  }
}
