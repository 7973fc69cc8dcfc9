// Releases several requests on one confirmation. Totals that are each safe may not be so together,
// so each is checked again beside all that went out before it.
import calls
import server/backend { Staff, Tx }
import ../share/area { Area }
import ./access
import ./assessment { Ledger }
import ./counts
import ./equations { Effort }
import ./notices
import ./publishing
import ./request { Request }
import ./snapshots { Wording }
import ./state { State }

// A request's answer as it would be published, which is what the analyst confirms. The `id` is the
// request's.
pub data Preview { key id: Text, area: Area, title: Text, wording: Wording, people: Int }

// `left` has the reason.
pub type Outcome = answered | left(Text)

// Returns what became of each request, by its id. That includes those that weren't ticked, but were
// waiting for a total that went out. Other changes wait for this one, so if the checks are hard it
// stops early, and the page sends the requests that have no outcome again.
export mutation release(
  staff: Staff,
  edit db: State,
  edit tx: Tx,
  confirmed: List<Preview>,
) -> Map<Text, Outcome> {
  var outcomes = Map<Text, Outcome>(), effort = assessment.effort_allowed()

  // The queue is in the order of the ids.
  for preview in confirmed.sorted_by(it => it.id) {
    if outcomes.has(preview.id) { continue }
    request = checked(staff, db, preview, edit effort) catch refusal {
      // Only the first has had all of the effort, as it would in its review.
      if effort.left < 0 and not outcomes.is_empty() { break }
      outcomes[preview.id] = :left(refusal.message)
      continue
    }

    for id in answer(staff, edit db, edit tx, request) { outcomes[id] = :answered }
  }

  outcomes
}

// Returns the request if it's still safe, and would be answered just as the preview shows.
fn checked(staff: Staff, db: State, preview: Preview, edit effort: Effort) -> Request {
  request = access.any_request(staff, db, preview.id)
  request.check_open()
  Request { count_id, area, status, .. } = request
  if status is :offered(_) { fail calls.invalid("A wider area has been offered for it.") }
  if area != preview.area { fail calls.invalid("It's now for a wider area.") }

  (figures, breakdowns) = (access.figures(staff, db, count_id), access.breakdowns(staff, db))
  people = publishing.checked_total(db, figures, breakdowns, count_id, area).people
  if people != preview.people {
    (was, now) = (preview.people.with_commas(), people.with_commas())
    fail calls.invalid("Its total has been corrected from {was} to {now}.")
  }

  if counts.find(db, count_id).title != preview.title
      or snapshots.wording_now(db, count_id, area) != preview.wording {
    fail calls.invalid("Its title, its description or its area's names have changed.")
  }

  finding = Ledger(staff, db, count_id).judge_each([area], edit effort)[0]
  if finding.is_unfinished { fail calls.invalid("It couldn't be fully checked.") }
  if finding.verdict is not :clear {
    fail calls.invalid("It now has a caution, so it can only be released from its review.")
  }

  request
}

// Releases the request's total, and returns the ids of all that it answers.
fn answer(staff: Staff, edit db: State, edit tx: Tx, request: Request) -> List<Text> {
  Request { count_id, area, .. } = request
  (figures, breakdowns) = (access.figures(staff, db, count_id), access.breakdowns(staff, db))
  number = publishing.publish(edit db, tx, figures, breakdowns, count_id, area)
  answered = publishing.answer_requests(edit db.requests, tx, count_id, area, number)
  notices.add_each(edit tx, answered)
  answered.map(row => row.0)
}
