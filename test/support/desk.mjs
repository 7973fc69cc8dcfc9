// Asks for small connected areas and releases them. Each review and each page of the queue has to
// open fully checked, within the desk's time limit.
import assert from "node:assert/strict";
import { below, joined } from "./server.mjs";

const [smallest, largest, pageSize] = [3, 9, 25];

function touch({ tile: a }, { tile: b }) {
  const halfSteps = (tile) => 2 * tile.column + (tile.row % 2);
  const [down, across] = [Math.abs(a.row - b.row), Math.abs(halfSteps(a) - halfSteps(b))];
  return down <= 1 && down + across === 2;
}

function connectedArea(places) {
  const area = [places[below(places.length)]];
  for (let size = smallest + below(largest - smallest + 1); area.length < size; ) {
    const beside = places.filter((it) => !area.includes(it) && area.some((other) => touch(it, other)));
    area.push(beside[below(beside.length)]);
  }
  return area.map(({ id }) => id).sort();
}

function checkFinished({ area, cautions }) {
  assert.equal(cautions.is_unfinished, false, `the check of ${area} wasn't finished`);
}

export class Desk {
  asked = new Set();
  released = []; // The releases' areas, in order.

  // `someCount` draws the id of the count to ask about. `check` is given each of a review's
  // assessments, and the areas that have been released.
  constructor(admin, { places, someCount, slowestMs = 3000, check = () => {} }) {
    Object.assign(this, { admin, places, someCount, slowestMs, check });
  }

  newQuestion() {
    const [count_id, area] = [this.someCount(), connectedArea(this.places)];
    if (this.asked.has(`${count_id} ${area}`)) return this.newQuestion();
    this.asked.add(`${count_id} ${area}`);
    return { count_id, area };
  }

  ask(client, question) {
    return client.call("requests/ask", { ...question, purpose: "" });
  }

  // Has requesters ask a page of the questions that are wanted, ten each.
  async fillPage(isWanted = () => true) {
    let requester;
    for (let asked = 0; asked < pageSize; ) {
      const question = this.newQuestion();
      if (!(await isWanted(question))) continue;
      if (asked++ % 10 === 0) requester = await joined(`requester${asked}`);
      await this.ask(requester, question);
    }
  }

  async review(id) {
    const review = await this.admin.timed("review/one", { id }, this.slowestMs);
    for (const assessment of [review.found, ...review.suggestions]) {
      checkFinished(assessment);
      this.check(assessment, this.released);
    }
    return review;
  }

  async releaseUntil(wanted) {
    while (this.released.length < wanted) {
      const question = this.newQuestion();
      const { proposal, found } = await this.review(await this.ask(this.admin, question));
      if (["clear", "risky"].includes(found.verdict)) {
        await this.admin.call("decisions/release", { seen: proposal });
        this.released.push(question.area);
      } else {
        await this.admin.call("decisions/refuse", { seen: proposal.standing, reason: "privacy" });
      }
    }
  }

  // Returns the rows of the queue's first page, which has to be full.
  async checkQueue() {
    const query = { page_size: pageSize };
    const { rows } = await this.admin.timed("queue/list", { stage: "to_decide", query }, this.slowestMs);
    assert.equal(rows.length, pageSize);
    rows.forEach(checkFinished);
    return rows;
  }
}
