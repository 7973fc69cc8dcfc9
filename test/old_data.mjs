#!/usr/bin/env node
// Starts on data that was saved before releases had snapshots. That build released Downtown's 44
// grants, and then added Harbor, which has 30.
import assert from "node:assert/strict";
import { execFileSync } from "node:child_process";
import { fileURLToPath } from "node:url";
import { withServer } from "./support/server.mjs";

const saved = new URL("support/data_before_snapshots.tar.gz", import.meta.url);
execFileSync("tar", ["-xzf", fileURLToPath(saved), "--no-same-owner"]);
process.env.DATA = "data";

async function checkAnswer(admin) {
  const { people, description, naming } = await admin.call("answers/one", { number: 1 });
  assert.deepEqual([people, description], [44, "Homeowners who were paid."]);
  assert.deepEqual(naming.places, [{ id: 1, name: "Downtown" }]);
}

await withServer(async (admin) => {
  const [{ id, details }] = await admin.call("counts/list", {});
  const now = { ...details, description: "Everyone who applied." };
  await admin.call("counts/update", { id, change: { was: details, now } });
  await admin.call("city/rename", { id: 1, name: { was: "Downtown", now: "Downtown East" } });
  await checkAnswer(admin);

  await admin.call("city/add", { tile: { column: 2, row: 0 }, name: "Downtown West" });
  const changes = [{ neighborhood_id: 3, was: null, now: 43 }];
  await admin.call("figures/enter", { count_id: id, changes });
});

await withServer(async (admin) => {
  await checkAnswer(admin);
  const [{ id: count_id }] = await admin.call("counts/list", {});
  assert.equal((await admin.call("review/try_area", { count_id, area: [2] })).verdict, "clear");
  const { cautions } = await admin.call("review/try_area", { count_id, area: [2, 3] });
  assert.deepEqual(cautions.added_later, [3]);

  const { placing, sheets } = await admin.call("breakdowns/of_count", { count_id });
  assert(!placing.link && sheets.length === 0, "saved data opens with no links");
});
