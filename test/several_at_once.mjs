#!/usr/bin/env node
// Releases a page of safe requests at once, on a desk whose checks are too hard for one call. The
// hard ones mustn't hold up the rest, and they have to go out in order, as they were confirmed.
import assert from "node:assert/strict";
import { openLinkedDesk, tiny } from "./support/linked_desk.mjs";
import { setUpCity, withServer } from "./support/server.mjs";

const earlierReleases = 100;

await withServer(async (admin) => {
  await setUpCity(admin, []);
  const { desk } = await openLinkedDesk(admin, "aaaa", tiny, 50);
  await desk.releaseUntil(earlierReleases);
  await desk.fillPage(async (question) => (await admin.call("review/try_area", question)).verdict === "clear");
  const ticked = (await desk.checkQueue()).map((row) => row.preview);

  const outcomes = {};
  let calls = 0;
  for (let rest = ticked; rest.length > 0; rest = rest.filter(({ id }) => !outcomes[id])) {
    Object.assign(outcomes, await admin.call("batch/release", { confirmed: rest }));
    assert(outcomes[rest[0].id], "a call got nowhere");
    calls++;
  }
  assert(calls > 1, "this desk is no longer hard enough to need a second call");

  let number = earlierReleases;
  for (const { id, title, people } of ticked) {
    if (outcomes[id] === "answered") {
      const answer = await admin.call("answers/one", { number: ++number });
      assert.deepEqual([answer.title, answer.people], [title, people]);
    } else {
      assert.match(outcomes[id].left, /^Blocked|has a caution/);
      assert.notEqual((await desk.review(id)).found.verdict, "clear");
    }
  }
  assert.equal((await admin.call("answers/list", {})).length, number);
});
