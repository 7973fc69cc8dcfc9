// The one place where a total becomes public.
import calls
import server/backend { Tx }
import ../share/area { Area }
import ./disclosure { Figures, Total }
import ./notices
import ./release { Release }
import ./state { State }

// Returns the area's total if it may be released now. A change has the store to itself, so this
// sees a release that was made a moment ago, even if the analyst's screen doesn't show it yet.
pub fn checked_total(db: State, figures: Figures, count_id: Str, area: Area) -> Total {
  total = disclosure.total_for(figures, area)
    else fail calls.invalid("Blocked: a figure in this area hasn't been entered.")
  if total.people < db.minimum {
    fail calls.invalid("Blocked: the total is {total.people}, and the minimum is {db.minimum}.")
  }

  for (number, earlier) in db.releases_of(count_id) {
    if disclosure.are_too_close(total, earlier.total, db.minimum) {
      gap = (total.people - earlier.total.people).abs()
      fail calls.invalid(
        "Blocked: it differs from release {number} by {gap.with_noun("person", "people")}."
      )
    }
  }

  total
}

// Releases the area's total, and answers everyone who is waiting for it. Returns its number.
pub fn publish(edit db: State, edit tx: Tx, figures: Figures, count_id: Str, area: Area) -> Int {
  total = checked_total(db, figures, count_id, area)
  number = db.releases.size() + 1
  db.releases.insert(number, Release {
    count_id,
    total,
    minimum: db.minimum,
    released_at: tx.now,
    analyst_id: tx.user_id,
  })

  for id in db.requests.all_with_key(it => it.open_for_count, count_id).keys() {
    var request = db.requests.get(id) else continue
    if request.area != area { continue }
    request.move_to(tx, :answered(number))
    notices.add(edit tx, id, request)
    db.requests.put(id, request)
  }

  number
}
