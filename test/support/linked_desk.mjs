// Releases 100 small connected areas among a whole and its four parts. Reviews and the queue have to
// open fully checked, within three seconds, or five where most groups are below the minimum.
import assert from "node:assert/strict";
import { below, joined, setUpCity, withServer } from "./server.mjs";

const [smallest, largest, pageSize, stops] = [3, 9, 25, [50, 75, 100]];

function touch({ tile: a }, { tile: b }) {
  const halfSteps = (tile) => 2 * tile.column + (tile.row % 2);
  const [down, across] = [Math.abs(a.row - b.row), Math.abs(halfSteps(a) - halfSteps(b))];
  return down <= 1 && down + across === 2;
}

export class Desk {
  counts = [];
  asked = new Set();
  releases = 0;

  constructor(admin, places, wholesShare) {
    Object.assign(this, { admin, places, wholesShare });
  }

  async addCount(title, figures) {
    const count_id = await this.admin.call("counts/add", { details: { title } });
    const changes = this.places.map(({ id }, i) => ({ neighborhood_id: id, was: null, now: figures[i] }));
    await this.admin.call("figures/enter", { count_id, changes });
    this.counts.push(count_id);
    return count_id;
  }

  async addCounts(names, someGroup) {
    this.slowestMs = someGroup === tiny ? 5000 : 3000;
    const parts = names.map(() => this.places.map((_, i) => someGroup(i)));
    const whole = this.places.map((_, i) => parts.reduce((sum, part) => sum + part[i], someGroup(i)));
    const whole_id = await this.addCount("Whole", whole);
    for (const [i, name] of names.entries()) {
      const count_id = await this.addCount(`Part ${i}`, parts[i]);
      const { placing } = await this.admin.call("breakdowns/of_count", { count_id });
      await this.admin.call("breakdowns/link", { seen: placing, whole_id, name });
    }
  }

  newQuestion() {
    const count_id = this.counts[below(100) < this.wholesShare ? 0 : 1 + below(4)];
    const area = [this.places[below(this.places.length)]];
    for (let size = smallest + below(largest - smallest + 1); area.length < size; ) {
      const beside = this.places.filter((it) => !area.includes(it) && area.some((other) => touch(it, other)));
      area.push(beside[below(beside.length)]);
    }
    const ids = area.map(({ id }) => id).sort();
    if (this.asked.has(`${count_id} ${ids}`)) return this.newQuestion();
    this.asked.add(`${count_id} ${ids}`);
    return { count_id, area: ids };
  }

  ask(client, question = this.newQuestion()) {
    return client.call("requests/ask", { ...question, purpose: "" });
  }

  async review(id) {
    const review = await this.admin.timed("review/one", { id }, this.slowestMs);
    for (const { area, cautions } of [review.found, ...review.suggestions]) {
      assert.equal(cautions.is_unfinished, false, `the check of ${area} wasn't finished`);
    }
    return review;
  }

  async releaseUntil(wanted) {
    while (this.releases < wanted) {
      const { proposal, found } = await this.review(await this.ask(this.admin));
      if (["clear", "risky"].includes(found.verdict)) {
        await this.admin.call("decisions/release", { seen: proposal });
        this.releases++;
      } else {
        await this.admin.call("decisions/refuse", { seen: proposal.standing, reason: "privacy" });
      }
    }
  }

  async checkQueue() {
    const query = { page_size: pageSize };
    const { rows } = await this.admin.timed("queue/list", { stage: "to_decide", query }, this.slowestMs);
    assert.equal(rows.length, pageSize);
    assert(rows.every((row) => row.cautions.is_unfinished === false), "the queue wasn't fully checked");
    return rows;
  }
}

async function run(admin, { map, names, someGroup, wholesShare }) {
  await (map === "sample" ? admin.call("sample/load", {}) : setUpCity(admin, []));
  const desk = new Desk(admin, (await admin.call("city/overview", {})).neighborhoods, wholesShare);
  await desk.addCounts(names, someGroup);
  let requester;
  for (let i = 0; i < pageSize; i++) {
    if (i % 10 === 0) requester = await joined(`requester${i}`);
    await desk.ask(requester);
  }
  let rows;
  for (const stop of stops) {
    await desk.releaseUntil(stop);
    rows = await desk.checkQueue();
  }
  for (const { id, verdict } of rows) assert.deepEqual(verdict, (await desk.review(id)).found.verdict);
  await admin.timed("breakdowns/of_count", { count_id: desk.counts[0] });
}

// Each group is below the minimum about a third of the time.
export const mixed = () => (below(3) === 0 ? below(10) : 10 + below(60));

// Most groups are, as when the sample's grants are split five ways.
export const tiny = (position) => below([2, 4, 12, 20][position % 4]);

// `names` has a letter for the breakdown that each part is in, and `wholesShare` is the percentage
// of the requests that are for the whole.
export async function timeDesk(map, names, someGroup, wholesShare) {
  process.env.DATA = [map, names, someGroup.name, wholesShare].join("-");
  console.log(process.env.DATA);
  await withServer((admin) => run(admin, { map, names: [...names], someGroup, wholesShare }));
}
