// Releases several requests on one confirmation. Totals that are each safe may not be so together,
// so each is checked again beside all that went out before it.
import calls
import server/backend { Staff, Tx }
import ../share/area { Area }
import ../share/area_names { Naming }
import ./access
import ./assessment { Ledger }
import ./city
import ./counts
import ./disclosure
import ./equations { Effort }
import ./invariants
import ./notices
import ./publishing
import ./saved_request { Request }
import ./series
import ./snapshots { Wording }
import ./state { State }

// A request's answer as it would be published, which is what the analyst confirms. The `id` is the
// request's.
pub data Preview { key id: Text, area: Area, title: Text, wording: Wording, people: Int }

// `left` has the reason.
pub type Outcome = answered | left(Text)

// Returns what became of each request, by its id. That includes those that weren't ticked, but were
// waiting for a total that went out. Other changes wait for this one, so if the checks are hard it
// stops early, and the page sends the requests that have no outcome again.
export mutation release(
  staff: Staff,
  edit db: State,
  edit tx: Tx,
  confirmed: List<Preview>,
) -> Map<Text, Outcome> {
  // Only confirmed totals go out, each with the number and the words that the analyst saw.
  claim adds_only(old db, db, confirmed)
  claim series.follows(old db, db)

  var outcomes = Map<Text, Outcome>(), effort = assessment.effort_allowed()

  // The queue is in the order of the ids.
  for preview in confirmed.sorted_by(it => it.id) {
    invariant series.follows(old db, db) and adds_only(old db, db, confirmed)

    if outcomes.has(preview.id) { continue }
    spec earlier = db
    answered = release_one(staff, edit db, edit tx, preview, edit effort) catch refusal {
      // Only the first has had all of the effort, as it would in its review.
      if effort.left < 0 and not outcomes.is_empty() { break }
      outcomes[preview.id] = :left(refusal.message)
      continue
    }

    proof series.goes_on(old db, earlier, db)
    proof adds_one_more(old db, earlier, db, confirmed, preview)
    for id in answered { outcomes[id] = :answered }
  }

  proof series.each_new_one_passes(old db, db)
  proof series.stays_valid(old db, db)
  outcomes
}

// Releases the preview's total, and returns the ids of all the requests that it answers.
pub fn release_one(
  staff: Staff,
  edit db: State,
  edit tx: Tx,
  preview: Preview,
  edit effort: Effort,
) -> List<Text> {
  // A refusal is caught, so the store doesn't undo anything that came before it.
  claim if fails { identical(db, old db) and identical(tx, old tx) }

  // Nobody has read this one's review, so it may not have a caution either.
  claim if succeeds {
    (old db).requests.row(preview.id) is some(asked)
      and Ledger(staff, old db, asked.count_id).is_safe(asked.area)
  }

  claim if succeeds {
    series.follows(old db, db)
      and db.releases.size() == (old db).releases.size() + 1
      and is_as_previewed(old db, db, db.releases.size(), preview)
  }

  Request { count_id, area, .. } = checked(staff, db, preview, edit effort)
  (figures, breakdowns) = (access.figures(staff, db, count_id), access.breakdowns(staff, db))
  number = publishing.publish(edit db, tx, figures, breakdowns, count_id, area)
  answered = publishing.answer_requests(edit db.requests, tx, count_id, area, number)
  notices.add_each(edit tx, answered)
  answered.map(row => row.0)
}

// Returns the request if it's still safe, and would be answered just as the preview shows.
fn checked(staff: Staff, db: State, preview: Preview, edit effort: Effort) -> Request {
  claim if succeeds {
    identical(db.requests.row(preview.id), some(result))
      and Ledger(staff, db, result.count_id).is_safe(result.area)
      and db.counts.row(result.count_id)?.title == preview.title
      and snapshots.wording_now(db, result.count_id, result.area) == preview.wording
      and disclosure.total_for(invariants.saved_figures(db, result.count_id), result.area)?.people
        == preview.people
  }

  request = access.any_request(staff, db, preview.id)
  request.check_open()
  Request { count_id, area, status, .. } = request
  if status is :offered(_) { fail calls.invalid("A wider area has been offered for it.") }
  if area != preview.area { fail calls.invalid("It's now for a wider area.") }

  (figures, breakdowns) = (access.figures(staff, db, count_id), access.breakdowns(staff, db))
  people = publishing.checked_total(db, figures, breakdowns, count_id, area).people
  if people != preview.people {
    (was, now) = (preview.people.with_commas(), people.with_commas())
    fail calls.invalid("Its total has been corrected from {was} to {now}.")
  }

  if counts.find(db, count_id).title != preview.title
      or snapshots.wording_now(db, count_id, area) != preview.wording {
    fail calls.invalid("Its title, its description or its area's names have changed.")
  }

  finding = Ledger(staff, db, count_id).judge_each([area], edit effort)[0]
  if finding.cautions.is_unfinished { fail calls.invalid("It couldn't be fully checked.") }
  if finding.verdict is not :clear {
    wrong = Naming(finding.cautions.marked_wrong, city.neighborhoods(db)).names()
    why = if wrong.is_empty() { "" } else { " Marked as wrong: {wrong.join(", ")}." }
    fail calls.invalid("It now has a caution, so it can only be released from its review.{why}")
  }

  request
}

// ## For the proofs

// Whether the release is for what the request asked, with the preview's number and words.
spec fn is_as_previewed(before: State, after: State, number: Int, preview: Preview) -> Bool {
  before.requests.row(preview.id) is some(asked)
    and after.releases.row(number) is some(made)
    and made.count_id == asked.count_id
    and made.total.area == asked.area
    and made.total.people == preview.people
    and after.counts.row(made.count_id)?.title == preview.title
    and after.snapshots.row(number)?.wording == preview.wording
}

spec fn adds_only(before: State, after: State, confirmed: [Preview]) -> Bool {
  every number: Int {
    if before.releases.row(number) is none and after.releases.row(number) is not none {
      any preview in confirmed { is_as_previewed(before, after, number, preview) }
    }
  }
}

proof fn adds_one_more(
  first: State,
  earlier: State,
  db: State,
  confirmed: [Preview],
  preview: Preview,
) {
  require series.follows(first, earlier) and series.follows(earlier, db)
  require adds_only(first, earlier, confirmed) and any it in confirmed { identical(it, preview) }
  require db.releases.size() == earlier.releases.size() + 1
  require is_as_previewed(earlier, db, db.releases.size(), preview)
  claim adds_only(first, db, confirmed)

  prove is_as_previewed(first, db, db.releases.size(), preview)
  prove every number: Int {
    every it in confirmed {
      if is_as_previewed(first, earlier, number, it) { is_as_previewed(first, db, number, it) }
    }
  }
}
