#!/usr/bin/env node
// Runs the built server with a large seed house's figures: 40 regions with long seasons, and 600
// varieties with the longest descriptions, most of which have the most weeks indoors. It releases
// every catalog, gives each the longest note, fills a garden with starts, restarts, and reads them
// back. Last, it disables an admin who has a thousand invitations open.
import assert from "node:assert/strict";
import { spawn } from "node:child_process";
import { once } from "node:events";
import { mkdtempSync, rmSync } from "node:fs";
import { tmpdir } from "node:os";
import { join } from "node:path";
import { setTimeout as sleep } from "node:timers/promises";

const { PROGRAM, URL: site } = process.env;
const admin = { email: "admin@example.com", password: "a-long-password" };
const data = mkdtempSync(join(tmpdir(), "seed-catalogs-"));
let server;
let cookie = "";

async function start({ email, password } = admin) {
  const env = { ...process.env, DATA: data, SMTP: "log", ADMIN_EMAIL: email, ADMIN_PASSWORD: password };
  server = spawn(PROGRAM, { env, stdio: "ignore", timeout: 120_000 });
  for (let tries = 0; tries < 600; tries++) {
    if (await fetch(`${site}/healthz`).then((reply) => reply.ok, () => false)) return;
    await sleep(50);
  }
  assert.fail("the server didn't start");
}

async function call(name, body = {}) {
  const headers = { "content-type": "application/json", origin: site, cookie };
  const reply = await fetch(`${site}/_calls/${name}`, { method: "POST", headers, body: JSON.stringify(body) });
  const text = await reply.text();
  assert.ok(reply.ok, `${name}: ${reply.status} ${text}`);
  cookie = reply.headers.get("set-cookie")?.split(";")[0] ?? cookie;
  return JSON.parse(text || "null");
}

async function timed(label, work) {
  const began = performance.now();
  const result = await work();
  console.log(`${label}: ${Math.round(performance.now() - began)} ms`);
  return result;
}

// Each of the 300 days between these frosts is 10 degrees above the base.
const climate = {
  spring_frost: { month: "january", day: 31 },
  fall_frost: { month: "november", day: 28 },
  temperatures: Array(12).fill(20),
};

async function enterFigures() {
  const description = "é".repeat(400);
  for (let n = 1; n <= 40; n++) {
    await call("regions/add", { region: { name: `Region ${n}`, description, climate } });
  }
  for (let n = 1; n <= 600; n++) {
    const need = { base: 10, warmth: n * 6 };
    const weeks_indoors = n > 140 && n <= 550 ? 12 : null; // Those add 840 degree-days.
    await call("varieties/add", { variety: { name: `Seed ${n}`, crop: "Melon", description, need, weeks_indoors } });
  }
}

async function release(region_id) {
  const { proposal } = await call("releases/review", { region_id });
  await call("releases/release", { seen: proposal, note: "" });
}

const longestNote = "🍈".repeat(400);

async function changeNote(region_id) {
  const seen = { number: 1, note: "" };
  assert.equal(await call("releases/change_note", { region_id, seen, note: longestNote }), 2);
}

async function fillGarden(region_id) {
  const { catalog } = await call("catalogs/one", { region_id });
  const days = { start: { month: "november", day: 9 }, date: { month: "february", day: 1 } };
  for (const { id } of catalog.listings.filter((listing) => listing.indoors).slice(0, 300)) {
    await call("gardens/plan", { region_id, variety_id: id, ...days });
  }
}

async function restart(newAdmin) {
  server.kill("SIGKILL");
  await once(server, "exit");
  await start(newAdmin);
}

async function disableBusyAdmin() {
  await call("account/sign_in", admin);
  for (let n = 1; n <= 1000; n++) {
    await call("people/invite", { name: `Guest ${n}`, email: `guest${n}@example.com`, role: "admin" });
  }

  const second = { ...admin, email: "second@example.com" };
  await restart(second);
  await call("account/sign_in", second);
  const people = await timed("the list of people", () => call("people/list"));
  assert.equal(people.filter((person) => person.is_invited && person.inviter === "Admin").length, 1000);
  const { id, revision } = people[0];
  await timed("1,000 withdrawals", () => call("people/set_disabled", { id, seen: revision, is_disabled: true }));
  assert.deepEqual((await call("people/list")).map((person) => person.email), [admin.email, second.email]);
}

try {
  await start();
  await call("account/sign_in", admin);
  await enterFigures();
  const regions = await timed("the editor's overview", () => call("releases/overview"));
  await timed("40 releases", async () => {
    for (const { region_id } of regions) await release(region_id);
  });
  await timed("40 notes", async () => {
    for (const { region_id } of regions) await changeNote(region_id);
  });
  await timed("300 starts", () => fillGarden(regions[0].region_id));

  await timed("a restart", restart);
  assert.equal((await timed("a full garden", () => call("gardens/mine"))).plans.length, 300);
  cookie = "";

  // Only the 500 varieties that need up to 3,000 degree-days can be sown, and 50 more have weeks.
  const covers = await timed("the list of catalogs", () => call("catalogs/list"));
  assert.deepEqual(covers.map((cover) => cover.variety_count), Array(40).fill(550));
  const { catalog, note } = await timed("one catalog", () => call("catalogs/one", { region_id: covers[0].region_id }));
  assert.equal(note, longestNote);
  const slowest = catalog.listings.find((listing) => listing.variety.name === "Seed 500");
  assert.deepEqual(slowest.outdoors, { sowing: { first: 31, last: 31 }, picking: { first: 330, last: 330 } });
  assert.deepEqual(slowest.indoors, {
    starting: { first: -53, last: 31 },
    planting_out: { first: 31, last: 115 },
    picking: { first: 246, last: 330 },
  });

  await disableBusyAdmin();
} finally {
  server?.kill("SIGKILL");
  rmSync(data, { recursive: true, force: true, maxRetries: 5 });
}
