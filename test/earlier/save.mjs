// Has an earlier build save data for the scenes in src/earlier.tests.
// Build the commit that's named below, and run: node save.mjs PROGRAM NAME
import assert from "node:assert/strict";
import { spawn } from "node:child_process";
import { once } from "node:events";
import { copyFileSync, mkdirSync, mkdtempSync, rmSync } from "node:fs";
import { tmpdir } from "node:os";
import { join } from "node:path";
import { setTimeout as sleep } from "node:timers/promises";

const [program, name] = process.argv.slice(2);
const site = "http://127.0.0.1:8097";
const admin = { email: "founder@example.com", password: "a-long-password" };
let cookie = "";

async function call(route, body) {
  const headers = { "content-type": "application/json", origin: site, cookie };
  const reply = await fetch(`${site}/_calls/${route}`, { method: "POST", headers, body: JSON.stringify(body) });
  const text = await reply.text();
  assert.ok(reply.ok, `${route}: ${reply.status} ${text}`);
  cookie = reply.headers.get("set-cookie")?.split(";")[0] ?? cookie;
  return JSON.parse(text || "null");
}

const on = (month, day) => ({ month, day });

function addRegion(name, spring_frost, fall_frost, temperatures = [-8, -6, 0, 7, 14, 19, 22, 21, 16, 9, 2, -5]) {
  return call("regions/add", { region: { name, description: "", climate: { spring_frost, fall_frost, temperatures } } });
}

function addVariety(name, crop, warmth = 300) {
  return call("varieties/add", { variety: { name, crop, description: "", need: { base: 10, warmth } } });
}

async function release(region_id) {
  const { proposal } = await call("releases/review", { region_id });
  await call("releases/release", { seen: proposal, note: "" });
}

const histories = {
  // By commit b1bcf4b. Only Cold Shore is released, and Mild Bay's winter is above freezing.
  async winters() {
    const frosts = [on("july", 20), on("june", 10)];
    await addVariety("Early Gold", "Melon");
    await addRegion("Lake Plain", ...frosts);
    await addRegion("Mild Bay", ...frosts, [4, 5, 8, 11, 15, 19, 22, 21, 17, 12, 8, 5]);
    await release(await addRegion("Cold Shore", ...frosts));
  },

  // By commit ef874ad. All three regions are released.
  async twins() {
    await addVariety("Early Gold", "Melon");
    await addVariety("Early  Gold", "Melon");
    await addVariety("\u200B", "\u200B");
    for (const name of ["Lake Plain", "Lake  Plain", "\u200B"]) {
      await release(await addRegion(name, on("may", 10), on("october", 1)));
    }
  },

  // By commit eaa306b, which had no weeks indoors. The admin's garden has one sowing.
  async garden() {
    const variety_id = await addVariety("Minnesota Midget", "Melon", 880);
    const region_id = await addRegion("Lake Plain", on("may", 10), on("october", 1));
    await release(region_id);
    await call("gardens/plan", { region_id, variety_id, date: on("may", 20) });
  },

  // By commit 56a15b4, which didn't record who sent an invitation. Neither has been accepted.
  async invitations() {
    await call("people/invite", { name: "Cy", email: "cy@example.com", role: "admin" });
    await call("people/invite", { name: "Di", email: "di@example.com", role: "grower" });
  },
};

const data = mkdtempSync(join(tmpdir(), "seed-catalogs-"));
const env = { PORT: "8097", DATA: data, SMTP: "log", ADMIN_EMAIL: admin.email, ADMIN_PASSWORD: admin.password };
const server = spawn(program, { env, stdio: "ignore", timeout: 60_000 });
try {
  await sleep(2000);
  await call("account/sign_in", admin);
  await histories[name]();
} finally {
  server.kill();
  await once(server, "exit");
}

const folder = join(import.meta.dirname, name);
mkdirSync(folder, { recursive: true });
for (const file of ["state.0", "state.1", "state.end"]) copyFileSync(join(data, file), join(folder, file));
rmSync(data, { recursive: true });
