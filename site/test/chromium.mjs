// Drives the built site in Chromium, for what Stet's page tests can't do.
import { spawn } from "node:child_process";
import { once } from "node:events";
import { mkdtempSync, rmSync } from "node:fs";
import { readFile } from "node:fs/promises";
import { createServer } from "node:http";
import { tmpdir } from "node:os";
import { extname, join } from "node:path";
import { setTimeout as sleep } from "node:timers/promises";

// Monday as most people first mime it. She shuts the valve in panel 4, and pulls the alarm in 9.
export const obviousMonday = [
  "Point", "Flutter", "Pinch", "Twist", "Thumbs up", "Soar", "Tap wrist", "Cross arms",
  "Hand on heart", "Cradle", "Palm on glass", "Thumbs up",
];

const contentTypes = { ".html": "text/html", ".js": "text/javascript", ".css": "text/css" };
const server = createServer(async (request, response) => {
  const { pathname } = new URL(request.url, "http://127.0.0.1");
  const file = join(process.env.SITE, pathname === "/" ? "index.html" : pathname);
  const body = await readFile(file).catch(() => null);
  const type = contentTypes[extname(file)] ?? "application/octet-stream";
  response.writeHead(body ? 200 : 404, { "content-type": type }).end(body);
});
await once(server.listen(0, "127.0.0.1").unref(), "listening");

// Each browser that a script opens has the same profile, and none outlives the script.
const profile = mkdtempSync(join(tmpdir(), "thumbs-up-"));
let running = null;
process.on("exit", () => {
  if (running) process.kill(-running.pid, "SIGKILL");
  rmSync(profile, { recursive: true, force: true, maxRetries: 10 });
});
for (const signal of ["SIGINT", "SIGTERM"]) process.on(signal, () => process.exit(1));

async function launch() {
  // Its sandbox doesn't work in a container, and it only ever loads this site.
  const flags = ["--headless", "--no-sandbox", "--disable-gpu", "--remote-debugging-pipe"];
  running = spawn(process.env.CHROME_PATH ?? "chromium", [...flags, `--user-data-dir=${profile}`], {
    detached: true,
    stdio: ["ignore", "ignore", "ignore", "pipe", "pipe"],
  });
  await once(running, "spawn");

  const [, , , commands, replies] = running.stdio;
  const waiting = [];
  let unread = "";
  replies.setEncoding("utf8").on("data", (text) => {
    const messages = (unread + text).split("\0");
    unread = messages.pop();
    for (const message of messages.map((json) => JSON.parse(json))) waiting[message.id]?.(message);
  });

  return async (method, params = {}, sessionId) => {
    const { result, error } = await new Promise((resolve) => {
      const id = waiting.push(resolve) - 1;
      commands.write(JSON.stringify({ id, method, params, sessionId }) + "\0");
    });
    if (error) throw new Error(`${method}: ${error.message}`);
    return result;
  };
}

export async function openPage() {
  const send = await launch();
  const { targetId } = await send("Target.createTarget", { url: "about:blank" });
  const { sessionId } = await send("Target.attachToTarget", { targetId, flatten: true });
  const page = {
    send: (method, params) => send(method, params, sessionId),
    load: () => page.send("Page.navigate", { url: `http://127.0.0.1:${server.address().port}/` }),

    // The function runs in the page, so it can use only its arguments.
    async run(code, ...args) {
      const { result, exceptionDetails } = await page.send("Runtime.evaluate", {
        expression: `(${code})(...${JSON.stringify(args)})`,
        awaitPromise: true,
        returnByValue: true,
      });
      if (exceptionDetails) throw new Error(result.description);
      return result.value;
    },

    async waitFor(what, code, ...args) {
      const deadline = Date.now() + 30_000;
      while (!(await page.run(code, ...args))) {
        if (Date.now() > deadline) throw new Error(`gave up waiting for ${what}`);
        await sleep(20);
      }
    },

    waitToSee: (selector) =>
      page.waitFor(selector, (selector) => document.querySelector(selector) !== null, selector),

    click: (label) => page.waitFor(label, (label) => {
      const control = [...document.querySelectorAll("button:enabled, input")]
        .find((control) => (control.ariaLabel ?? control.textContent) === label);
      control?.click();
      return control !== undefined;
    }, label),

    async clickEach(...labels) {
      for (const label of labels) await page.click(label);
    },

    resize: (width, height, deviceScaleFactor = 1) =>
      page.send("Emulation.setDeviceMetricsOverride", { width, height, deviceScaleFactor, mobile: false }),

    openStory: (title) => page.waitFor(`the tab for ${title}`, (title) => {
      const tab = [...document.querySelectorAll("[role=tab]")]
        .find((tab) => tab.querySelector("b").textContent === title);
      tab?.click();
      return tab !== undefined;
    }, title),

    async play(gestures) {
      for (const gesture of gestures) await page.clickEach(gesture, "Mime it");
    },

    // Mimes a panel off script.
    say: (gesture, meaning) => page.clickEach(gesture, meaning, "Mime it"),

    correct: (panel, gesture) => page.clickEach(`Go back to panel ${panel}`, gesture, "Correct it"),

    // `whileAsking` runs with the question on the screen.
    async startOver(whileAsking) {
      await page.click("Start over");
      await whileAsking?.();
      await page.click("Forget it all");
      await page.waitToSee(".page:has(.chooser):not(:has(.strip))");
    },

    // Ends the browser as a crash would, with no chance to write anything out.
    async kill() {
      const browser = running;
      running = null;
      for (const pipe of browser.stdio.slice(3)) pipe.on("error", () => {});
      process.kill(-browser.pid, "SIGKILL");
      await once(browser, "close");
    },
  };

  await page.load();
  return page;
}
