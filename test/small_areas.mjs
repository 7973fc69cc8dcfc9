#!/usr/bin/env node
// Releases 300 small connected areas on a full map, a third of which is below the minimum. Reviews
// and the queue have to open within three seconds, fully checked, and each caution has to be true.
import assert from "node:assert/strict";
import { Desk } from "./support/desk.mjs";
import { below, setUpCity, withServer } from "./support/server.mjs";

const minimum = 10;

// The check is hardest at about 100 releases, just before they settle every figure.
const stops = [60, 80, 90, 100, 110, 120, 300];

const ids = Array.from({ length: 120 }, (_, i) => i + 1);
const figures = ids.map((id) => (id % 3 === 0 ? below(minimum) : minimum + below(60)));
const peopleIn = (area) => area.reduce((sum, id) => sum + figures[id - 1], 0);

function checkCautions({ area, cautions }, released) {
  for (const caution of cautions.small_groups) {
    const weights = ids.map(() => 0n);
    let value = 0n;
    for (const { number, sign, multiple, people } of caution.terms) {
      const counted = number ? released[number - 1] : area;
      assert.equal(people, peopleIn(counted));
      for (const id of counted) weights[id - 1] += BigInt(sign) * BigInt(multiple);
      value += BigInt(multiple) * BigInt(sign * people);
    }
    const times = BigInt(caution.times);
    assert(weights.every((weight) => weight >= 0n));
    assert(caution.area.every((id) => weights[id - 1] >= times));
    assert.equal(BigInt(caution.leaves), value);
    assert.equal(BigInt(caution.people), value / times);
    assert(peopleIn(caution.area) <= caution.people && caution.people < minimum);
    if (caution.is_exact) assert.equal(peopleIn(caution.area), caution.people);
  }
}

await withServer(async (admin) => {
  const count_id = await setUpCity(admin, figures);
  const places = (await admin.call("city/overview", {})).neighborhoods.sort((a, b) => a.id - b.id);
  const desk = new Desk(admin, { places, someCount: () => count_id, check: checkCautions });
  await desk.fillPage();
  for (const stop of stops) {
    await desk.releaseUntil(stop);
    for (const { area, verdict } of await desk.checkQueue()) {
      assert.deepEqual(verdict, (await admin.call("review/try_area", { count_id, area })).verdict);
    }
  }
});
