#!/usr/bin/env node
// A landing is previewed before it counts, even if keys come faster than the screen is drawn.
// A page test can't try that, since it draws a frame after every step. So this serves the built
// site to Chromium, with a script that holds the frames back as a busy device would.
import { deepStrictEqual } from "node:assert";
import { spawn } from "node:child_process";
import { once } from "node:events";
import { mkdtempSync, readFileSync, rmSync } from "node:fs";
import { createServer } from "node:http";
import { tmpdir } from "node:os";
import { extname, join } from "node:path";

// This runs in the page, and reports the bites that had been taken after each Enter.
async function player() {
  const requestFrame = window.requestAnimationFrame.bind(window);
  let held = null;
  window.requestAnimationFrame = (draw) =>
    requestFrame((now) => (held ? held.push(draw) : draw(now)));

  const frame = () => new Promise(requestFrame);
  const bitten = () => [...document.querySelectorAll(".bitten li")].map((li) => li.textContent);
  async function press(...keys) {
    for (const key of keys) {
      const event = new KeyboardEvent("keydown", { key, bubbles: true, cancelable: true });
      document.querySelector("#board").dispatchEvent(event);
      await frame();
    }
  }

  while (!document.querySelector("#board")) await frame();
  await press("a", "n");
  held = [];
  await press("t", "Enter");
  const unseen = bitten();

  const waiting = held;
  held = null;
  waiting.forEach(requestFrame);
  await frame();
  await press("Enter");
  fetch("/report", { method: "POST", body: JSON.stringify({ unseen, seen: bitten() }) });
}

const types = { ".html": "text/html", ".js": "text/javascript" };

function contentOf(path) {
  if (path === "/player.js") return `(${player})()`;
  const file = readFileSync(join(process.env.SITE, path));
  if (path !== "/index.html") return file;
  return String(file).replace("<head>", '<head><script src="/player.js"></script>');
}

const report = Promise.withResolvers();
const server = createServer(async (request, response) => {
  const path = request.url === "/" ? "/index.html" : request.url;
  if (path === "/report") {
    report.resolve(JSON.parse(Buffer.concat(await request.toArray())));
    return response.end();
  }

  try {
    const content = contentOf(path);
    response.writeHead(200, { "content-type": types[extname(path)] ?? "text/plain" }).end(content);
  } catch (error) {
    if (error.code !== "ENOENT") throw error;
    response.writeHead(404).end();
  }
}).listen(0, "127.0.0.1");
await once(server, "listening");

const profile = mkdtempSync(join(tmpdir(), "backward-bite-"));
const flags = ["--headless", `--user-data-dir=${profile}`];
if (process.env.STET_NO_BROWSER_SANDBOX) flags.push("--no-sandbox");
const address = `http://127.0.0.1:${server.address().port}/`;
const browser = spawn(process.env.CHROME_PATH ?? "chromium", [...flags, address]);

// Chromium's helpers share these pipes, so "close" waits until they've all left the profile alone.
browser.stdout.resume();
browser.stderr.resume();
const closed = new Promise((resolve) => browser.on("close", resolve));
browser.on("error", report.reject);
closed.then(() => report.reject(new Error("Chromium quit before the page reported")));
setTimeout(() => report.reject(new Error("the page never reported")), 120_000).unref();

try {
  deepStrictEqual(await report.promise, { unseen: [], seen: ["ANT"] });
} finally {
  browser.kill();
  await closed;
  server.close();
  server.closeAllConnections();
  rmSync(profile, { recursive: true, force: true });
}
