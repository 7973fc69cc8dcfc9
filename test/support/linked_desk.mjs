// A desk with a whole and its four parts.
import assert from "node:assert/strict";
import { Desk } from "./desk.mjs";
import { addCount, below, setUpCity, withServer } from "./server.mjs";

// Each group is below the minimum about a third of the time.
export const mixed = {
  name: "mixed",
  someGroup: () => (below(3) === 0 ? below(10) : 10 + below(60)),
  slowestMs: 3000,
};

// Most groups are, as when the sample's grants are split five ways.
export const tiny = {
  name: "tiny",
  someGroup: (position) => below([2, 4, 12, 20][position % 4]),
  slowestMs: 5000,
};

// Adds the counts to the map that's there. `names` has a letter for the breakdown that each part is
// in, and `wholesShare` is the percentage of the requests that are for the whole.
export async function openLinkedDesk(admin, names, { someGroup, slowestMs }, wholesShare) {
  const places = (await admin.call("city/overview", {})).neighborhoods;
  const ids = places.map(({ id }) => id);
  const parts = [...names].map(() => places.map((_, i) => someGroup(i)));
  const whole = places.map((_, i) => parts.reduce((sum, part) => sum + part[i], someGroup(i)));
  const whole_id = await addCount(admin, "Whole", ids, whole);
  const partIds = [];
  for (const [i, name] of [...names].entries()) {
    const count_id = await addCount(admin, `Part ${i}`, ids, parts[i]);
    const { placing } = await admin.call("breakdowns/of_count", { count_id });
    await admin.call("breakdowns/link", { seen: placing, whole_id, name });
    partIds.push(count_id);
  }

  const someCount = () => (below(100) < wholesShare ? whole_id : partIds[below(partIds.length)]);
  return { desk: new Desk(admin, { places, someCount, slowestMs }), whole_id };
}

// Makes 100 releases on such a desk, and times its screens along the way.
export async function timeDesk(map, names, groups, wholesShare) {
  process.env.DATA = [map, names, groups.name, wholesShare].join("-");
  console.log(process.env.DATA);
  await withServer(async (admin) => {
    await (map === "sample" ? admin.call("sample/load", {}) : setUpCity(admin, []));
    const { desk, whole_id } = await openLinkedDesk(admin, names, groups, wholesShare);
    await desk.fillPage();
    let rows;
    for (const stop of [50, 75, 100]) {
      await desk.releaseUntil(stop);
      rows = await desk.checkQueue();
    }
    for (const { id, verdict } of rows) assert.deepEqual(verdict, (await desk.review(id)).found.verdict);
    await admin.timed("breakdowns/of_count", { count_id: whole_id });
  });
}
