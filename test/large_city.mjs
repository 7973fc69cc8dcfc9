#!/usr/bin/env node
// Runs the built server with a full map, and a count that has 300 releases. Each decision is compared
// with a plain version of the brief's rule, and the analysts' screens have to stay quick.
import assert from "node:assert/strict";
import { spawn } from "node:child_process";
import { randomUUID } from "node:crypto";
import { setTimeout as sleep } from "node:timers/promises";

const [email, password] = ["admin@example.com", "a-password"];
const [minimum, releasesWanted, slowestMs] = [10, 300, 3000];
let cookie = "";

async function post(name, args) {
  const headers = { "content-type": "application/json", "idempotency-key": randomUUID(), cookie };
  const reply = await fetch(`${process.env.URL}/_calls/${name}`, {
    method: "POST",
    headers: { ...headers, origin: process.env.URL },
    body: JSON.stringify(args),
  });
  cookie = reply.headers.get("set-cookie")?.split(";")[0] ?? cookie;
  return { ok: reply.ok, body: await reply.json() };
}

async function call(name, args) {
  const { ok, body } = await post(name, args);
  assert(ok, `${name}: ${JSON.stringify(body)}`);
  return body;
}

async function timed(name, args) {
  const start = performance.now();
  const body = await call(name, args);
  const ms = Math.round(performance.now() - start);
  console.log(`${name} took ${ms} ms`);
  assert(ms < slowestMs, `${name} is too slow`);
  return body;
}

let seed = 1;
const below = (limit) => (seed = (seed * 48271) % 2147483647) % limit;

// The figures are small and the areas are runs of tiles, so that many totals are close together.
const figures = Array.from({ length: 120 }, () => below(8));
const peopleIn = (area) => area.reduce((sum, id) => sum + figures[id - 1], 0);

function someArea() {
  const first = below(120);
  return Array.from({ length: 1 + below(60) }, (_, i) => ((first + i) % 120) + 1);
}

function singlesOut(outer, inner) {
  const rest = outer.filter((id) => !inner.includes(id));
  return inner.every((id) => outer.includes(id)) && peopleIn(rest) < minimum;
}

async function setUpCity() {
  for (let i = 0; i < 120; i++) {
    await call("city/add", { tile: { column: i % 12, row: Math.floor(i / 12) }, name: `Ward ${i}` });
  }
  const count_id = await call("counts/add", { details: { title: "Grants" } });
  const changes = figures.map((now, i) => ({ neighborhood_id: i + 1, was: null, now }));
  await call("figures/enter", { count_id, changes });
  return count_id;
}

async function releaseMany(count_id) {
  const released = [];
  while (released.length < releasesWanted) {
    const area = someArea();
    if (released.some((earlier) => `${earlier}` === `${area}`)) continue;
    const id = await call("requests/ask", { count_id, area, purpose: "" });
    const { proposal } = await call("review/one", { id });
    assert.equal(proposal.people, peopleIn(area));

    const exposes = released.some((other) => singlesOut(area, other) || singlesOut(other, area));
    const { ok } = await post("decisions/release", { seen: proposal });
    assert.equal(ok, peopleIn(area) >= minimum && !exposes, `the decision about ${area}`);
    if (ok) released.push(area);
    else await call("decisions/refuse", { seen: proposal.standing, reason: "privacy" });
  }
}

async function timeScreens(count_id) {
  // Scattered areas are the slowest, since the search for cautions finds none and can't stop early.
  for (let i = 1; i < 10; i++) {
    const area = figures.map((_, at) => at + 1).filter(() => below(4) === 0);
    await call("requests/ask", { count_id, area, purpose: "" });
  }
  const id = await call("requests/ask", { count_id, area: [66], purpose: "" });
  assert.equal((await timed("queue/list", { stage: "to_decide", query: {} })).total, 10);
  await timed("review/one", { id });
  assert.equal((await timed("answers/list", {})).length, releasesWanted);
}

const server = spawn(process.env.PROGRAM, {
  env: { ...process.env, ADMIN_EMAIL: email, ADMIN_PASSWORD: password },
  stdio: "ignore",
  timeout: 300_000,
});

try {
  for (let tries = 0; !(await fetch(`${process.env.URL}/healthz`).catch(() => {}))?.ok; tries++) {
    assert(tries < 300, "the server didn't start");
    await sleep(100);
  }
  await call("account/sign_in", { email, password });
  const count_id = await setUpCity();
  await releaseMany(count_id);
  await timeScreens(count_id);
} finally {
  server.kill();
}
