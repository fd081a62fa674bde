// Plays the built site in a real Chromium, for what a page test can't do: kill the browser, reset
// its graphics, or serve the site from a folder.
import assert from "node:assert/strict";
import { spawn } from "node:child_process";
import { EventEmitter, once } from "node:events";
import { mkdtempSync, readFileSync, rmSync } from "node:fs";
import { createServer } from "node:http";
import { tmpdir } from "node:os";
import { extname, join } from "node:path";
import { setTimeout as sleep } from "node:timers/promises";

const types = { ".html": "text/html", ".js": "text/javascript", ".css": "text/css" };

// Serves the site under this folder and nowhere else, and returns its address.
export async function serve(folder = "/", site = process.env.SITE) {
  const server = createServer((request, response) => {
    const path = request.url.split("?")[0].replace(/\/$/, "/index.html");
    try {
      if (!path.startsWith(folder) || path.includes("..")) throw new Error("outside the site");
      const body = readFileSync(join(site, path.slice(folder.length)));
      response.writeHead(200, { "content-type": types[extname(path)] ?? "text/plain" }).end(body);
    } catch {
      response.writeHead(404).end();
    }
  });
  await once(server.listen(0, "127.0.0.1").unref(), "listening");
  return `http://127.0.0.1:${server.address().port}${folder}`;
}

// Waits for `is_so`, and fails with what `explain` says if it never is.
export async function until(is_so, explain) {
  const deadline = Date.now() + 30_000;
  while (!(await is_so())) {
    if (Date.now() > deadline) throw new Error(await explain());
    await sleep(50);
  }
}

// Each Browser has a profile of its own, which it keeps when it's killed and opened again.
export class Browser {
  #profile = mkdtempSync(join(tmpdir(), "moss-"));
  #process = null;
  #messages = new EventEmitter();
  #calls = 0;

  constructor(flags = []) {
    this.flags = flags;
    process.on("exit", () => {
      if (this.#process) process.kill(-this.#process.pid, "SIGKILL");
      rmSync(this.#profile, { recursive: true, force: true, maxRetries: 10 });
    });
  }

  #start() {
    const flags = ["--headless", "--remote-debugging-pipe", `--user-data-dir=${this.#profile}`];
    if (process.env.STET_NO_BROWSER_SANDBOX === "1") flags.push("--no-sandbox");
    const program = process.env.CHROME_PATH ?? "chromium";
    const stdio = ["ignore", "ignore", "ignore", "pipe", "pipe"];
    this.#process = spawn(program, [...flags, ...this.flags], { stdio, detached: true });
    let unread = "";
    for (const pipe of this.#process.stdio.slice(3)) pipe.on("error", () => {});
    this.#process.stdio[4].setEncoding("utf8").on("data", (text) => {
      const messages = (unread + text).split("\0");
      unread = messages.pop();
      for (const message of messages.map((it) => JSON.parse(it))) {
        this.#messages.emit(message.id ?? `${message.sessionId} ${message.method}`, message);
      }
    });
  }

  // Makes a call of the DevTools protocol.
  async send(method, params = {}, sessionId = undefined) {
    if (!this.#process) this.#start();
    const id = ++this.#calls;
    this.#process.stdio[3].write(JSON.stringify({ id, method, params, sessionId }) + "\0");
    const [{ result, error }] = await once(this.#messages, id);
    if (error) throw new Error(`${method}: ${error.message}`);
    return result;
  }

  async open(address) {
    const { targetId } = await this.send("Target.createTarget", { url: "about:blank" });
    const { sessionId } = await this.send("Target.attachToTarget", { targetId, flatten: true });
    const tab = new Tab(
      (method, params) => this.send(method, params, sessionId),
      () => once(this.#messages, `${sessionId} Page.loadEventFired`),
    );
    await tab.send("Page.enable");
    await tab.visit(address);
    return tab;
  }

  // The browser gets no chance to write anything out.
  kill() {
    return this.#end(() => process.kill(-this.#process.pid, "SIGKILL"));
  }

  // Whatever was done before this call has the three seconds that it's promised.
  async kill_and_open(address) {
    await sleep(3000);
    await this.kill();
    return this.open(address);
  }

  quit() {
    return this.#end(() => this.send("Browser.close"));
  }

  async #end(stop) {
    const ended = once(this.#process, "exit");
    stop();
    await ended;
    this.#process = null;
  }
}

class Tab {
  constructor(send, next_load) {
    this.send = send;
    this.next_load = next_load;
  }

  // Calls a function in the page.
  async run(code, ...values) {
    const expression = `(${code})(...${JSON.stringify(values)})`;
    const reply = await this.send("Runtime.evaluate", { expression, awaitPromise: true, returnByValue: true });
    if (reply.exceptionDetails) throw new Error(reply.exceptionDetails.exception.description);
    return reply.result.value;
  }

  visit(url) {
    return this.#load("Page.navigate", { url });
  }

  reload() {
    return this.#load("Page.reload");
  }

  // A page that's on its way out can't be asked anything.
  async #load(method, params) {
    await Promise.all([this.next_load(), this.send(method, params)]);
    await this.sees("The Moss on the Sill");
  }

  text() {
    return this.run(() => document.body?.textContent ?? "");
  }

  async sees(...phrases) {
    const shows_all = async () => {
      const text = await this.text();
      return phrases.every((phrase) => text.includes(phrase));
    };
    await until(shows_all, async () => `Expected ${JSON.stringify(phrases)} in: ${await this.text()}`);
  }

  // A new profile shows the title screen too, so this gives a life the time to come back.
  async has_no_life() {
    await sleep(2000);
    await this.sees("Settle on the sill");
    assert.doesNotMatch(await this.text(), /Go back to house/);
  }

  // Presses each of these buttons, as soon as it can be pressed.
  async press(...labels) {
    const click = (label) => {
      const button = [...document.querySelectorAll("button:enabled")].find(
        (it) => (it.ariaLabel ?? it.textContent) === label && it.checkVisibility(),
      );
      button?.click();
      return button !== undefined;
    };
    for (const label of labels) {
      await until(() => this.run(click, label), async () => `Can't press "${label}" in: ${await this.text()}`);
    }
  }

  async settle_in(house) {
    await this.sees("House number");
    await this.run(() => document.querySelector("input").select());
    await this.send("Input.insertText", { text: `${house}` });
    await this.press("Settle on the sill");
  }

  // Leaves this life for one that woke for its first twelve splashes. An older version's save is
  // the quick way there.
  async skip_to_memoir(house) {
    await this.press("Start over", "Leave");
    await this.sees("Settle on the sill");
    const progress = { house, answers: Array(12).fill(true), step: "reading" };
    await this.run((text) => (localStorage.moss = text), JSON.stringify({ progress }));
    await this.reload();
    await this.sees("My Life So Far");
  }
}
