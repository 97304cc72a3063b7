#!/usr/bin/env node
// Checks the order in which Chromium draws times and dates beside a name. A scene can't, since the
// page's text is in the right order even when it's drawn backwards.
import assert from "node:assert/strict";
import { spawn } from "node:child_process";
import { randomUUID } from "node:crypto";
import { once } from "node:events";
import { writeFileSync } from "node:fs";
import { setTimeout as sleep } from "node:timers/promises";

const site = process.env.URL.replace(/\/$/, "");

// ## The browser

const chromium = spawn(
  process.env.CHROME ?? process.env.CHROME_PATH ?? "chromium",
  ["--headless", "--no-sandbox", "--remote-debugging-pipe", "--user-data-dir=profile", "--window-size=1280,900"],
  { stdio: ["ignore", "ignore", "ignore", "pipe", "pipe"] },
);
await once(chromium, "spawn").catch(() => {
  writeFileSync(process.env.SKIP_FILE, "Chromium wasn't found.");
  process.exit(0);
});

const awaited = new Map();
let unread = "", sessionId;
chromium.stdio[4].setEncoding("utf8").on("data", (data) => {
  const messages = (unread + data).split("\0");
  unread = messages.pop();
  for (const message of messages.map((text) => JSON.parse(text))) awaited.get(message.id)?.(message);
});

async function send(method, params = {}) {
  const id = awaited.size + 1;
  chromium.stdio[3].write(JSON.stringify({ id, sessionId, method, params }) + "\0");
  const late = sleep(60_000, { error: { message: "Chromium didn't answer." } }, { ref: false });
  const { result, error } = await Promise.race([new Promise((resolve) => awaited.set(id, resolve)), late]);
  if (error) throw new Error(`${method}: ${error.message}`);
  return result;
}

async function inPage(code, ...values) {
  const expression = `(${code})(...${JSON.stringify(values)})`;
  const { result, exceptionDetails } = await send("Runtime.evaluate", { expression, awaitPromise: true, returnByValue: true });
  if (exceptionDetails) throw new Error(exceptionDetails.exception.description);
  return result.value;
}

async function until(what, condition) {
  for (const deadline = Date.now() + 60_000; Date.now() < deadline; await sleep(50)) {
    if (await condition().catch(() => false)) return;
  }
  throw new Error(`Gave up waiting for ${what}.`);
}

const shown = (text) => until(text, () => inPage((text) => document.body.innerText.includes(text), text));

async function visit(path, text) {
  await send("Page.navigate", { url: site + path });
  await shown(text);
}

// Presses the first control whose label or text begins with these words.
function click(words) {
  return until(words, () => inPage((words) => {
    const control = [...document.querySelectorAll("button, [role=menuitem]")]
      .find((it) => it.checkVisibility() && (it.ariaLabel ?? it.textContent).startsWith(words));
    control.click();
    return true;
  }, words));
}

function call(name, values = {}) {
  return inPage(async (name, values) => {
    const headers = { "Content-Type": "application/json", "Idempotency-Key": crypto.randomUUID() };
    const reply = await fetch(`/_calls/${name}`, { method: "POST", headers, body: JSON.stringify(values) });
    const body = await reply.text();
    if (!reply.ok) throw new Error(`${name}: ${body}`);
    return JSON.parse(body || "null");
  }, name, values);
}

// ## What's drawn

// This runs in the page. It returns each line that has a time or a date, as it's written and as
// it's drawn from left to right. A name here has no ASCII letters, and becomes one "@" however it
// reads itself.
function linesWithTimes() {
  const blocks = new Map();
  const walker = document.createTreeWalker(document.body, NodeFilter.SHOW_TEXT);
  for (let node; (node = walker.nextNode()); ) {
    let block = node.parentElement;
    while (["inline", "contents"].includes(getComputedStyle(block).display)) block = block.parentElement;
    const lines = blocks.get(block) ?? blocks.set(block, []).get(block);
    for (const { 0: character, index } of node.data.matchAll(/[!-~–·\p{L}\p{N}]/gu)) {
      const range = new Range();
      range.setStart(node, index);
      range.setEnd(node, index + character.length);
      const { x, y, width, height } = range.getBoundingClientRect();
      if (width === 0) continue;
      const letter = { text: /[!-~–·]/.test(character) ? character : "@", x, middle: y + height / 2 };
      if (Math.abs(lines.at(-1)?.[0].middle - letter.middle) < height / 2) lines.at(-1).push(letter);
      else lines.push([letter]);
    }
  }

  const read = (line) => line.map((letter) => letter.text).join("").replace(/@+/g, "@");
  return [...blocks.values()].flat()
    .map((line) => ({ written: read(line), drawn: read(line.toSorted((a, b) => a.x - b.x)) }))
    .filter(({ written }) => /\d:\d|\d-\d|\d[A-Z][a-z]{2}/.test(written));
}

const backwards = [];

// `sample` is part of a line that has to be there, so that the check can't pass on an empty screen.
async function checkScreen(screen, sample = "") {
  let lines;
  await until(`${sample} on ${screen}`, async () => {
    lines = await inPage(linesWithTimes);
    return sample === "" || lines.some(({ written }) => written.includes(sample));
  });
  for (const { written, drawn } of lines) {
    if (written !== drawn) backwards.push(`${screen}: ${written} is drawn as ${drawn}`);
  }
}

// ## The hotel

// Text that's pasted from a chat or a document often has marks that set its direction.
const names = [
  "زينب",
  "שרה",
  "مطبخ ٢",
  "\u202Bمريم", // an embedding that's never closed
  "\u202Eهند", // an override
  "\u2067نور", // an isolate
  "\u2069\u202Eسارة", // the end of an isolate that the page may have begun
  "علي\u2029\u202Eحسن", // a new paragraph
];

async function setHours(person_ids, first_date, last_date, hours) {
  await call("roster/set", { change: { person_ids, first_date, last_date, weekdays: [1, 2, 3, 4, 5, 6, 7], hours } });
}

const shift = (start, end) => ({ shift: { start, end } });

async function addFasting(name, desk_id) {
  const person_id = await call("people/add_without_account", { name, desk_id });
  await call("desk_requests/ask_for_open_days", { person_id });
  return person_id;
}

async function checkShiftsOfThoseOffDuty(date) {
  const spa = await call("desks/add", { details: { name: "Spa", usual_limit: 1 } });
  await setHours([await addFasting("Ann", spa), await addFasting("فاطمة", spa)], date, date, shift("06:00", "14:00"));
  await visit(`/days/${date}`, "Asked, but not on duty at sunset");
  const shifts = (await inPage(linesWithTimes)).filter(({ written }) => written.includes("06:00"));
  assert.deepEqual(shifts.map(({ drawn }) => drawn), ["Ann06:00–14:00", "@06:00–14:00"]);
}

// At a desk of that name, one person of that name goes at sunset, one at 18:40, and one is off duty.
async function addDesk(name, date) {
  const desk_id = await call("desks/add", { details: { name, usual_limit: 1 } });
  await setHours([await addFasting(name, desk_id)], date, date, shift("10:00", "18:50"));
  await setHours([await addFasting(name, desk_id)], date, date, shift("10:00", "18:50"));
  await setHours([await addFasting(name, desk_id)], date, date, shift("06:00", "14:00"));
  return desk_id;
}

async function checkEveryScreen(date, own_id) {
  const desks = [];
  for (const name of names) desks.push({ name, id: await addDesk(name, date) });
  await call("sheets/publish", { seen: (await call("sheets/page", { date })).sheet });

  for (const { name, id } of desks) {
    await call("people/set_desk", { id: own_id, desk_id: id });
    await visit("/", "Coming days");
    await checkScreen("Home", "·@");
    await visit(`/roster?desk=${id}`, "Roster");
    await checkScreen("Roster", "06:00–14:00");

    await visit(`/days/${date}`, "Published");
    for (const words of [`Change the break of ${name}`, "Swap with"]) await click(words);
    await checkScreen("Swap with", ",18:40");
    for (const words of ["Move to", "19:00"]) await click(words);
    await checkScreen("a refused move", "atworkat19:00");
  }

  await visit(`/days/${date}`, "Published");
  await checkScreen("the sheet", "@06:00–14:00");
  await send("Emulation.setEmulatedMedia", { media: "print" });
  await checkScreen("the printed sheet", "18:40");
  await send("Emulation.setEmulatedMedia", { media: "" });

  for (const words of ["Edit day", "Sunset and break length"]) await click(words);
  await shown("Sunset time");
  await inPage(() => {
    const field = document.querySelector("input[type=time]");
    field.value = "18:40";
    field.dispatchEvent(new Event("input", { bubbles: true }));
  });
  await click("Save");
  await checkScreen("the list to confirm", "@goestoEndofshift,18:50");

  for (const [path, text] of [["/days", "Add sunsets"], ["/waiting", "Waited"], ["/desks", "Add a desk"], ["/people", "Add someone"]]) {
    await visit(path, text);
    await checkScreen(path);
  }

  assert.deepEqual([...new Set(backwards)], []);
}

const settings = { ADMIN_EMAIL: "admin@example.com", ADMIN_PASSWORD: randomUUID() };
const server = spawn(process.env.PROGRAM, { env: { ...process.env, ...settings }, stdio: "ignore" });
try {
  await until("the server", async () => (await fetch(`${site}/healthz`)).ok);
  const { targetId } = await send("Target.createTarget", { url: "about:blank" });
  ({ sessionId } = await send("Target.attachToTarget", { targetId, flatten: true }));
  await visit("/", "Welcome");
  await call("account/sign_in", { email: settings.ADMIN_EMAIL, password: settings.ADMIN_PASSWORD });

  // Home needs a shift for today, so that mustn't end before it's entered. The hotel is at UTC+4.
  while (new Date().toISOString().includes("T19:59:5")) await sleep(500);
  const { today } = await call("days/calendar");
  const inDays = (count) => new Date(Date.parse(today) + count * 86_400_000).toISOString().slice(0, 10);
  const [admin] = await call("people/list");
  await call("days/add", { first_date: today, sunsets: "18:20\n".repeat(3), break_minutes: 20 });
  await setHours([admin.id], today, inDays(2), shift("10:00", "19:00"));

  await checkShiftsOfThoseOffDuty(inDays(2));
  await checkEveryScreen(inDays(2), admin.id);
} finally {
  for (const child of [chromium, server]) child.kill();
}
