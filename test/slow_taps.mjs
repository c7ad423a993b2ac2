#!/usr/bin/env node
// Taps the built page on a touch screen that's slowed four times, in season 52. A page test can't
// do this, since it lets the page catch up after every step.
import { spawn } from "node:child_process";
import { once } from "node:events";
import { deepStrictEqual, ok } from "node:assert";
import { mkdtempSync, readFileSync, rmSync } from "node:fs";
import { createServer } from "node:http";
import { tmpdir } from "node:os";
import { extname, join } from "node:path";
import { setTimeout as sleep } from "node:timers/promises";

// About 240 tabbies have left, for 38 hearts. Four strays are staying.
function longGame(unmet) {
  const cats = [], genomes = [], homes = [];
  function add(sex, season, parents, home) {
    cats.push({ name: `Cat ${cats.length}`, coat: { sex, base: "black" }, parents, season });
    genomes.push({ mothers_x: "black", fathers_x: sex === "female" ? "black" : null });
    return homes.push(home) - 1;
  }

  let parents, hearts = 0;
  const gone = (wished_for) => ({ gone: { person: "Noor", wished_for } });
  for (const sex of ["female", "male", "female", "male"]) add(sex, 1, null, "here");
  for (let season = 2; season <= 52; season++) {
    if (season % 3 === 2) {
      parents = { mother: add("female", season, null, gone()), father: add("male", season, null, gone()) };
    }

    for (let kitten = 0; kitten < (season < 52 ? 4 : 4 - unmet); kitten++) {
      add("male", season, parents, gone(hearts++ < 38 ? "tabby" : null));
    }
  }

  return { bloodline: { family: { cats }, genomes }, homes, season: 52, litter: { parents, unmet } };
}

const types = { ".html": "text/html", ".js": "text/javascript", ".css": "text/css" };
const server = createServer((request, response) => {
  const file = join(process.env.SITE, request.url === "/" ? "index.html" : request.url);
  try {
    const body = readFileSync(file);
    response.writeHead(200, { "content-type": types[extname(file)] ?? "text/plain" }).end(body);
  } catch {
    response.writeHead(404).end();
  }
}).listen(0, "127.0.0.1").unref();
await once(server, "listening");

const profile = mkdtempSync(join(tmpdir(), "cats-"));
const chromium = spawn(
  process.env.CHROME_PATH || process.env.CHROME || "chromium",
  ["--headless", "--no-sandbox", "--remote-debugging-pipe", `--user-data-dir=${profile}`],
  { stdio: ["ignore", "ignore", "ignore", "pipe", "pipe"], timeout: 300_000 },
);

const replies = new Map();
let unread = "", lastId = 0, browserContextId, tab;
chromium.stdio[4].setEncoding("utf8").on("data", (data) => {
  const messages = (unread + data).split("\0");
  unread = messages.pop();
  for (const message of messages.map((it) => JSON.parse(it))) replies.get(message.id)?.(message);
});

async function send(method, params, sessionId) {
  const reply = new Promise((resolve) => {
    replies.set(++lastId, resolve);
    setTimeout(resolve, 60_000, { error: "no reply" }).unref();
  });

  chromium.stdio[3].write(JSON.stringify({ id: lastId, method, params, sessionId }) + "\0");
  const { result, error } = await reply;
  ok(!error && !result.exceptionDetails, `${method}: ${JSON.stringify(error ?? result)}`);
  return result;
}

async function evaluate(expression) {
  const options = { expression, awaitPromise: true, returnByValue: true };
  return (await send("Runtime.evaluate", options, tab)).result.value;
}

const textOf = (selector) => evaluate(`document.querySelector("${selector}")?.textContent`);
const button = (words) =>
  `[...document.querySelectorAll("button, label")].find(it => it.textContent.includes("${words}"))`;
const boxOf = (words) => evaluate(`${button(words)}.getBoundingClientRect().toJSON()`);

// Waits until the page has drawn everything, and then for longer than a double tap takes.
async function catchUp() {
  await evaluate("new Promise(done => requestAnimationFrame(() => requestAnimationFrame(done)))");
  await evaluate("new Promise(done => setTimeout(done, 600))");
}

async function resize(width, height) {
  const screen = { width, height, deviceScaleFactor: 1, mobile: true };
  await send("Emulation.setDeviceMetricsOverride", screen, tab);
}

async function open(game, width, height) {
  if (browserContextId) await send("Target.disposeBrowserContext", { browserContextId });
  ({ browserContextId } = await send("Target.createBrowserContext"));
  const { targetId } = await send("Target.createTarget", { url: "about:blank", browserContextId });
  tab = (await send("Target.attachToTarget", { targetId, flatten: true })).sessionId;
  await resize(width, height);
  await send("Emulation.setTouchEmulationEnabled", { enabled: true }, tab);
  await send("Page.enable", {}, tab);
  const source = `localStorage.setItem("household", ${JSON.stringify(JSON.stringify(game))})`;
  await send("Page.addScriptToEvaluateOnNewDocument", { source }, tab);
  await send("Page.navigate", { url: `http://127.0.0.1:${server.address().port}/` }, tab);
  for (let tries = 0; (await textOf("#season")) !== "Season 52"; tries++) {
    ok(tries < 300, "the game didn't open");
    await sleep(100);
  }

  await catchUp();
}

// Taps 0.2 s apart, without waiting for the page. Each touch carries its own time, as a screen's
// does. A busy machine may be slow anyway, and a fast one is made slow by a script that holds it up.
async function tapSlowDevice({ x, y }, times) {
  await send("Emulation.setCPUThrottlingRate", { rate: 4 }, tab);
  await evaluate(`addEventListener("click", () => setTimeout(() => {
    for (const end = performance.now() + 700; performance.now() < end;);
  }), { capture: true, once: true })`);

  const start = Date.now(), sent = [];
  for (let tap = 0; tap < times; tap++) {
    for (const [type, delay, touchPoints] of [["touchStart", 0, [{ x, y }]], ["touchEnd", 40, []]]) {
      const at = start + tap * 200 + delay;
      await sleep(Math.max(0, at - Date.now()));
      sent.push(send("Input.dispatchTouchEvent", { type, touchPoints, timestamp: at / 1000 }, tab));
    }
  }

  await Promise.all(sent);
  await catchUp();
  await send("Emulation.setCPUThrottlingRate", { rate: 1 }, tab);
}

async function tap(words, times) {
  await evaluate(`${button(words)}.scrollIntoView({ block: "center", behavior: "instant" })`);
  await catchUp();
  const box = await boxOf(words);
  await tapSlowDevice({ x: box.x + box.width / 2, y: box.y + box.height / 2 }, times);
}

const press = (words) => evaluate(`${button(words)}.click()`);
const rest = "Let a season pass";

const cases = {
  async "a double tap lets one season pass, and a later tap another"() {
    await open(longGame(0), 390, 844);
    await press("Next pairing");
    await tap(rest, 2);
    deepStrictEqual(await textOf("#season"), "Season 53");
    await tap(rest, 1);
    deepStrictEqual(await textOf("#season"), "Season 54");
  },

  async "quick taps on Meet a kitten each count"() {
    await open(longGame(3), 390, 844);
    await tap("Meet a kitten", 2);
    deepStrictEqual(await textOf("#meet"), "Meet a kitten (1 to go)");
  },

  async "a double tap on Pay doesn't end the season under it"() {
    await open(longGame(0), 1024, 768);
    for (const words of ["Next pairing", "Ask the shelter"]) await press(words);
    await evaluate(`document.querySelector("dialog .gene-points input").click()`);
    await catchUp();

    // The dialog is centered, so it moves by half of any change in the window's height.
    const gap = (await boxOf(rest)).y - (await boxOf("Pay 5")).y;
    await resize(1024, 768 + Math.round(2 * gap));
    await catchUp();
    const pay = await boxOf("Pay 5"), under = await boxOf(rest);
    const spot = { x: pay.right - 10, y: pay.y + pay.height / 2 };
    ok(under.left < spot.x && under.top < spot.y && spot.y < under.bottom, "they don't overlap");

    await tapSlowDevice(spot, 2);
    deepStrictEqual(
      [await textOf("#season"), await textOf("#hearts"), await textOf("#asked-for")],
      ["Season 52", "♥ 33 hearts", "Has two copies of points."],
    );
  },
};

for (const [name, run] of Object.entries(cases)) {
  await run().catch((error) => {
    console.error(`failed: ${name}\n${error.message}`);
    process.exitCode = 1;
  });
}

chromium.kill();
await once(chromium, "exit");
rmSync(profile, { recursive: true, force: true, maxRetries: 5 });
