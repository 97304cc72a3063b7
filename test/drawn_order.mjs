#!/usr/bin/env node
// Checks the order in which Chromium draws times and dates beside a name. A scene can't, since the
// page's text is in the right order even when it's drawn backwards.
import assert from "node:assert/strict";
import { spawn } from "node:child_process";
import { randomUUID } from "node:crypto";
import { once } from "node:events";
import { writeFileSync } from "node:fs";
import { setTimeout as sleep } from "node:timers/promises";

const site = process.env.URL.replace(/\/$/, "");

// ## The browser

const chromium = spawn(
  process.env.CHROME ?? process.env.CHROME_PATH ?? "chromium",
  ["--headless", "--no-sandbox", "--remote-debugging-pipe", "--user-data-dir=profile", "--window-size=1280,900"],
  { stdio: ["ignore", "ignore", "ignore", "pipe", "pipe"] },
);
await once(chromium, "spawn").catch(() => {
  writeFileSync(process.env.SKIP_FILE, "Chromium wasn't found.");
  process.exit(0);
});

const awaited = new Map();
let unread = "", sessionId;
chromium.stdio[4].setEncoding("utf8").on("data", (data) => {
  const messages = (unread + data).split("\0");
  unread = messages.pop();
  for (const message of messages.map((text) => JSON.parse(text))) awaited.get(message.id)?.(message);
});

async function send(method, params = {}) {
  const id = awaited.size + 1;
  chromium.stdio[3].write(JSON.stringify({ id, sessionId, method, params }) + "\0");
  const late = sleep(60_000, { error: { message: "Chromium didn't answer." } }, { ref: false });
  const { result, error } = await Promise.race([new Promise((resolve) => awaited.set(id, resolve)), late]);
  if (error) throw new Error(`${method}: ${error.message}`);
  return result;
}

async function inPage(code, ...values) {
  const expression = `(${code})(...${JSON.stringify(values)})`;
  const { result, exceptionDetails } = await send("Runtime.evaluate", { expression, awaitPromise: true, returnByValue: true });
  if (exceptionDetails) throw new Error(exceptionDetails.exception.description);
  return result.value;
}

async function until(what, condition) {
  for (const deadline = Date.now() + 60_000; Date.now() < deadline; await sleep(50)) {
    if (await condition().catch(() => false)) return;
  }
  throw new Error(`Gave up waiting for ${what}.`);
}

const shown = (text) => until(text, () => inPage((text) => document.body.innerText.includes(text), text));

async function visit(path, text) {
  await send("Page.navigate", { url: site + path });
  await shown(text);
}

function call(name, values = {}) {
  return inPage(async (name, values) => {
    const headers = { "Content-Type": "application/json", "Idempotency-Key": crypto.randomUUID() };
    const reply = await fetch(`/_calls/${name}`, { method: "POST", headers, body: JSON.stringify(values) });
    const body = await reply.text();
    if (!reply.ok) throw new Error(`${name}: ${body}`);
    return JSON.parse(body || "null");
  }, name, values);
}

// ## What's drawn

// This runs in the page. It returns each line that has a time or a date, as it's written and as
// it's drawn from left to right. A name here has no ASCII letters, and becomes one "@" however it
// reads itself.
function linesWithTimes() {
  const blocks = new Map();
  const walker = document.createTreeWalker(document.body, NodeFilter.SHOW_TEXT);
  for (let node; (node = walker.nextNode()); ) {
    let block = node.parentElement;
    while (["inline", "contents"].includes(getComputedStyle(block).display)) block = block.parentElement;
    const lines = blocks.get(block) ?? blocks.set(block, []).get(block);
    for (const { 0: character, index } of node.data.matchAll(/[!-~–·\p{L}\p{N}]/gu)) {
      const range = new Range();
      range.setStart(node, index);
      range.setEnd(node, index + character.length);
      const { x, y, width, height } = range.getBoundingClientRect();
      if (width === 0) continue;
      const letter = { text: /[!-~–·]/.test(character) ? character : "@", x, middle: y + height / 2 };
      if (Math.abs(lines.at(-1)?.[0].middle - letter.middle) < height / 2) lines.at(-1).push(letter);
      else lines.push([letter]);
    }
  }

  const read = (line) => line.map((letter) => letter.text).join("").replace(/@+/g, "@");
  return [...blocks.values()].flat()
    .map((line) => ({ written: read(line), drawn: read(line.toSorted((a, b) => a.x - b.x)) }))
    .filter(({ written }) => /\d:\d|\d-\d|\d[A-Z][a-z]{2}/.test(written));
}

// ## The hotel

async function setHours(person_ids, first_date, last_date, hours) {
  await call("roster/set", { change: { person_ids, first_date, last_date, weekdays: [1, 2, 3, 4, 5, 6, 7], hours } });
}

const shift = (start, end) => ({ shift: { start, end } });

async function addFasting(name, desk_id) {
  const person_id = await call("people/add_without_account", { name, desk_id });
  await call("desk_requests/ask_for_open_days", { person_id });
  return person_id;
}

async function checkShiftsOfThoseOffDuty(date) {
  const spa = await call("desks/add", { details: { name: "Spa", usual_limit: 1 } });
  await setHours([await addFasting("Ann", spa), await addFasting("فاطمة", spa)], date, date, shift("06:00", "14:00"));
  await visit(`/days/${date}`, "Asked, but not on duty at sunset");
  const shifts = (await inPage(linesWithTimes)).filter(({ written }) => written.includes("06:00"));
  assert.deepEqual(shifts.map(({ drawn }) => drawn), ["Ann06:00–14:00", "@06:00–14:00"]);
}

const settings = { ADMIN_EMAIL: "admin@example.com", ADMIN_PASSWORD: randomUUID() };
const server = spawn(process.env.PROGRAM, { env: { ...process.env, ...settings }, stdio: "ignore" });
try {
  await until("the server", async () => (await fetch(`${site}/healthz`)).ok);
  const { targetId } = await send("Target.createTarget", { url: "about:blank" });
  ({ sessionId } = await send("Target.attachToTarget", { targetId, flatten: true }));
  await visit("/", "Welcome");
  await call("account/sign_in", { email: settings.ADMIN_EMAIL, password: settings.ADMIN_PASSWORD });

  const { today } = await call("days/calendar");
  const inDays = (count) => new Date(Date.parse(today) + count * 86_400_000).toISOString().slice(0, 10);
  await call("days/add", { first_date: inDays(2), sunsets: "18:20", break_minutes: 20 });
  await checkShiftsOfThoseOffDuty(inDays(2));
} finally {
  for (const child of [chromium, server]) child.kill();
}
