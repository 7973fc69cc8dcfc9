// Starts the built server, and calls it as the page does.
import assert from "node:assert/strict";
import { spawn } from "node:child_process";
import { randomUUID } from "node:crypto";
import { setTimeout as sleep } from "node:timers/promises";

const [email, password] = ["admin@example.com", "a-password"];
let log = "";

export class Client {
  cookie = "";

  async post(name, args) {
    const reply = await fetch(`${process.env.URL}/_calls/${name}`, {
      method: "POST",
      headers: {
        "content-type": "application/json",
        "idempotency-key": randomUUID(),
        cookie: this.cookie,
        origin: process.env.URL,
      },
      body: JSON.stringify(args),
    });
    this.cookie = reply.headers.get("set-cookie")?.split(";")[0] ?? this.cookie;
    return { ok: reply.ok, body: await reply.json() };
  }

  async call(name, args) {
    const { ok, body } = await this.post(name, args);
    assert(ok, `${name}: ${JSON.stringify(body)}`);
    return body;
  }

  async timed(name, args, slowestMs = 3000) {
    const start = performance.now();
    const body = await this.call(name, args);
    const ms = Math.round(performance.now() - start);
    console.log(`${name} took ${ms} ms`);
    assert(ms < slowestMs, `${name} is too slow`);
    return body;
  }
}

async function waitFor(what, find) {
  for (let tries = 0; tries < 300; tries++) {
    const found = await find();
    if (found) return found;
    await sleep(100);
  }
  assert.fail(`${what} didn't come`);
}

// Runs the scene with the admin's client, and then stops the server.
export async function withServer(scene) {
  const server = spawn(process.env.PROGRAM, {
    env: { ...process.env, ADMIN_EMAIL: email, ADMIN_PASSWORD: password, SMTP: "log" },
    timeout: 300_000,
  });
  const ended = new Promise((resolve) => server.on("exit", resolve));
  for (const stream of [server.stdout, server.stderr]) stream.on("data", (text) => (log += text));

  try {
    const isUp = async () => (await fetch(`${process.env.URL}/healthz`).catch(() => {}))?.ok;
    await waitFor("the server", isUp);
    const admin = new Client();
    await admin.call("account/sign_in", { email, password });
    await scene(admin);
  } finally {
    server.kill();
    await ended;
  }
}

// Joins with the code that the server prints in place of a mail.
export async function joined(name) {
  const [client, details] = [new Client(), { name, email: `${name}@example.com`, password }];
  log = "";
  await client.post("account/join", { ...details, code: null });
  const [, code] = await waitFor("the code", () => log.match(/mail: +(\w{4}-\w{4}-\w{4})/));
  await client.call("account/join", { ...details, code });
  return client;
}

// Fills the map, with ids from 1 to 120, and adds a count that has these figures.
export async function setUpCity(admin, figures) {
  for (let i = 0; i < 120; i++) {
    const tile = { column: i % 12, row: Math.floor(i / 12) };
    await admin.call("city/add", { tile, name: `Ward ${i}` });
  }
  return addCount(admin, "Grants", figures.map((_, i) => i + 1), figures);
}

// Adds a count that has these figures for these neighborhoods, and returns its id.
export async function addCount(admin, title, ids, figures) {
  const count_id = await admin.call("counts/add", { details: { title } });
  const changes = ids.map((id, i) => ({ neighborhood_id: id, was: null, now: figures[i] }));
  await admin.call("figures/enter", { count_id, changes });
  return count_id;
}

let seed = 1;
export const below = (limit) => (seed = (seed * 48271) % 2147483647) % limit;
