#!/usr/bin/env node
// Starts on data that was saved while a doubled space made another name. It has twin counts and
// twin wards, and "Home grants" has twin breakdowns, with a part in each.
import assert from "node:assert/strict";
import { execFileSync } from "node:child_process";
import { fileURLToPath } from "node:url";
import { withServer } from "./support/server.mjs";

const saved = new URL("support/data_with_twins.tar.gz", import.meta.url);
execFileSync("tar", ["-xzf", fileURLToPath(saved), "--no-same-owner"]);
process.env.DATA = "data";

await withServer(async (admin) => {
  const counts = await admin.call("counts/list", {});
  const [grants, twin] = ["Home grants", "Home  grants"].map((title) =>
    counts.find(({ details }) => details.title === title),
  );
  const update = ({ id, details }, edits) =>
    admin.post("counts/update", { id, change: { was: details, now: { ...details, ...edits } } });

  assert.match((await update(twin, { title: "Home grants" })).body.message, /already a count/);
  for (const count of [grants, twin]) assert((await update(count, { description: "Paid." })).ok);

  for (const id of [1, 2]) await admin.call("city/move_to", { id, tile: { column: id, row: 1 } });
  const rename = (now) => admin.post("city/rename", { id: 2, name: { was: "Ward  1", now } });
  assert.match((await rename("Ward 1")).body.message, /already on the map/);
  assert((await rename("Ward 2")).ok);

  for (const [title, name] of [["A", "by  age"], ["B", "By age"], ["C", "By   age"]]) {
    const count_id = await admin.call("counts/add", { details: { title } });
    const { placing } = await admin.call("breakdowns/of_count", { count_id });
    await admin.call("breakdowns/link", { seen: placing, whole_id: grants.id, name });
  }
  const { sheets } = await admin.call("breakdowns/of_count", { count_id: grants.id });
  assert.deepEqual(
    sheets.map(({ name, parts }) => [name, ...parts.map((part) => part.title)]),
    [["By  age", "Under 65", "A", "C"], ["By age", "Under 30", "B"]],
  );
});
