#!/usr/bin/env node
// Releases 300 small connected areas on a full map, a third of which is below the minimum. Reviews
// and the queue have to open within three seconds, fully checked, and each caution has to be true.
import assert from "node:assert/strict";
import { below, joined, setUpCity, withServer } from "./support/server.mjs";

const [minimum, smallest, largest, pageSize] = [10, 3, 9, 25];

// The check is hardest at about 100 releases, just before they settle every figure.
const stops = [60, 80, 90, 100, 110, 120, 300];

const ids = Array.from({ length: 120 }, (_, i) => i + 1);
const figures = ids.map((id) => (id % 3 === 0 ? below(minimum) : minimum + below(60)));
const peopleIn = (area) => area.reduce((sum, id) => sum + figures[id - 1], 0);
const released = [];

function touch(a, b) {
  const row = (id) => Math.floor((id - 1) / 12);
  const halfSteps = (id) => 2 * ((id - 1) % 12) + (row(id) % 2);
  const [down, across] = [Math.abs(row(a) - row(b)), Math.abs(halfSteps(a) - halfSteps(b))];
  return down <= 1 && down + across === 2;
}

const drawn = new Set();

function newArea() {
  const area = [1 + below(120)];
  for (let size = smallest + below(largest - smallest + 1); area.length < size; ) {
    const beside = ids.filter((id) => !area.includes(id) && area.some((it) => touch(id, it)));
    area.push(beside[below(beside.length)]);
  }
  if (drawn.has(`${area.sort()}`)) return newArea();
  drawn.add(`${area}`);
  return area;
}

function checkCautions({ area, cautions }) {
  assert.equal(cautions.is_unfinished, false, `the check of ${area} wasn't finished`);
  for (const caution of cautions.small_groups) {
    const weights = ids.map(() => 0n);
    let value = 0n;
    for (const { number, sign, multiple, people } of caution.terms) {
      const counted = number ? released[number - 1] : area;
      assert.equal(people, peopleIn(counted));
      for (const id of counted) weights[id - 1] += BigInt(sign) * BigInt(multiple);
      value += BigInt(multiple) * BigInt(sign * people);
    }
    const times = BigInt(caution.times);
    assert(weights.every((weight) => weight >= 0n));
    assert(caution.area.every((id) => weights[id - 1] >= times));
    assert.equal(BigInt(caution.leaves), value);
    assert.equal(BigInt(caution.people), value / times);
    assert(peopleIn(caution.area) <= caution.people && caution.people < minimum);
    if (caution.is_exact) assert.equal(peopleIn(caution.area), caution.people);
  }
}

async function releaseUntil(admin, count_id, wanted) {
  while (released.length < wanted) {
    const area = newArea();
    const id = await admin.call("requests/ask", { count_id, area, purpose: "" });
    const { proposal, found, suggestions } = await admin.timed("review/one", { id });
    [found, ...suggestions].forEach(checkCautions);
    if (["clear", "risky"].includes(found.verdict)) {
      await admin.call("decisions/release", { seen: proposal });
      released.push(area);
    } else {
      await admin.call("decisions/refuse", { seen: proposal.standing, reason: "privacy" });
    }
  }
}

async function checkQueue(admin, count_id) {
  const query = { page_size: pageSize };
  const { rows } = await admin.timed("queue/list", { stage: "to_decide", query });
  assert.equal(rows.length, pageSize);
  for (const { area, verdict, cautions } of rows) {
    assert.equal(cautions.is_unfinished, false, `the queue didn't finish checking ${area}`);
    assert.deepEqual(verdict, (await admin.call("review/try_area", { count_id, area })).verdict);
  }
}

await withServer(async (admin) => {
  const count_id = await setUpCity(admin, figures);
  let requester;
  for (let i = 0; i < pageSize; i++) {
    if (i % 10 === 0) requester = await joined(`requester${i}`);
    await requester.call("requests/ask", { count_id, area: newArea(), purpose: "" });
  }
  for (const stop of stops) {
    await releaseUntil(admin, count_id, stop);
    await checkQueue(admin, count_id);
  }
});
