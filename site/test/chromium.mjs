// Serves the built site to Chromium, for the scripts beside this file.
import { spawn } from "node:child_process";
import { once } from "node:events";
import { mkdtempSync, readFileSync, rmSync } from "node:fs";
import { createServer } from "node:http";
import { tmpdir } from "node:os";
import { extname, join } from "node:path";

const types = { ".html": "text/html", ".js": "text/javascript" };

function contentOf(path, script) {
  if (path === "/player.js") return script;
  const file = readFileSync(join(process.env.SITE, path));
  if (path !== "/index.html") return file;
  return String(file).replace("<head>", '<head><script src="/player.js"></script>');
}

// Runs `player` in the page before the page's own scripts, and gives what it returns.
export async function playInChromium(player, input = null) {
  const script = `(${player})(${JSON.stringify(input)})
    .catch((error) => ({ error: String(error) }))
    .then((result) => fetch("/report", { method: "POST", body: JSON.stringify(result) }))`;

  const report = Promise.withResolvers();
  const server = createServer(async (request, response) => {
    const path = request.url === "/" ? "/index.html" : request.url;
    if (path === "/report") {
      report.resolve(JSON.parse(Buffer.concat(await request.toArray())));
      return response.end();
    }

    try {
      const content = contentOf(path, script);
      response.writeHead(200, { "content-type": types[extname(path)] ?? "text/plain" }).end(content);
    } catch (error) {
      if (error.code !== "ENOENT") throw error;
      response.writeHead(404).end();
    }
  }).listen(0, "127.0.0.1");
  await once(server, "listening");

  const profile = mkdtempSync(join(tmpdir(), "backward-bite-"));
  const flags = ["--headless", `--user-data-dir=${profile}`];
  if (process.env.STET_NO_BROWSER_SANDBOX) flags.push("--no-sandbox");
  const address = `http://127.0.0.1:${server.address().port}/`;
  const browser = spawn(process.env.CHROME_PATH ?? "chromium", [...flags, address]);

  // Chromium's helpers share these pipes, so "close" waits until they've all left the profile alone.
  browser.stdout.resume();
  browser.stderr.resume();
  const closed = new Promise((resolve) => browser.on("close", resolve));
  browser.on("error", report.reject);
  closed.then(() => report.reject(new Error("Chromium quit before the page reported")));
  setTimeout(() => report.reject(new Error("the page never reported")), 120_000).unref();

  try {
    return await report.promise;
  } finally {
    browser.kill();
    await closed;
    server.close();
    server.closeAllConnections();
    rmSync(profile, { recursive: true, force: true });
  }
}
