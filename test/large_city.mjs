#!/usr/bin/env node
// Runs the built server with a full map, and a count that has 300 releases. Each decision is compared
// with a plain version of the brief's rule, and the analysts' screens have to stay quick.
import assert from "node:assert/strict";
import { below, setUpCity, withServer } from "./support/server.mjs";

const [minimum, releasesWanted] = [10, 300];

// The figures are small and the areas are runs of tiles, so that many totals are close together.
const figures = Array.from({ length: 120 }, () => below(8));
const peopleIn = (area) => area.reduce((sum, id) => sum + figures[id - 1], 0);

function someArea() {
  const first = below(120);
  return Array.from({ length: 1 + below(60) }, (_, i) => ((first + i) % 120) + 1);
}

function singlesOut(outer, inner) {
  const rest = outer.filter((id) => !inner.includes(id));
  return inner.every((id) => outer.includes(id)) && peopleIn(rest) < minimum;
}

async function releaseMany(admin, count_id) {
  const released = [];
  while (released.length < releasesWanted) {
    const area = someArea();
    if (released.some((earlier) => `${earlier}` === `${area}`)) continue;
    const id = await admin.call("requests/ask", { count_id, area, purpose: "" });
    const { proposal } = await admin.call("review/one", { id });
    assert.equal(proposal.people, peopleIn(area));

    const exposes = released.some((other) => singlesOut(area, other) || singlesOut(other, area));
    const { ok } = await admin.post("decisions/release", { seen: proposal });
    assert.equal(ok, peopleIn(area) >= minimum && !exposes, `the decision about ${area}`);
    if (ok) released.push(area);
    else await admin.call("decisions/refuse", { seen: proposal.standing, reason: "privacy" });
  }
}

async function timeScreens(admin, count_id) {
  // Scattered areas are the slowest, since the search for cautions finds none and can't stop early.
  for (let i = 1; i < 10; i++) {
    const area = figures.map((_, at) => at + 1).filter(() => below(4) === 0);
    await admin.call("requests/ask", { count_id, area, purpose: "" });
  }
  const id = await admin.call("requests/ask", { count_id, area: [66], purpose: "" });
  assert.equal((await admin.timed("queue/list", { stage: "to_decide", query: {} })).total, 10);
  await admin.timed("review/one", { id });
  assert.equal((await admin.timed("answers/list", {})).length, releasesWanted);
}

await withServer(async (admin) => {
  const count_id = await setUpCity(admin, figures);
  await releaseMany(admin, count_id);
  await timeScreens(admin, count_id);
});
