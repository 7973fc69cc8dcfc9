// The one place where a total becomes public.
import calls
import server/backend { Tx }
import ../share/area { Area }
import ./city
import ./counts
import ./disclosure { Figures, Total }
import ./exposure
import ./invariants
import ./saved_breakdown { Breakdown }
import ./saved_release { Release }
import ./saved_request { Request, Requests }
import ./snapshots
import ./state { State }

// Returns the area's total if it may be released now. A change has the store to itself, so this
// sees a release that was made a moment ago, even if the analyst's screen doesn't show it yet.
pub fn checked_total(
  db: State,
  figures: Figures,
  breakdowns: [Breakdown],
  count_id: Str,
  area: Area,
) -> Total {
  // The store's rules would hold if every total were blocked, so this says just when one is.
  claim succeeds
    == (disclosure.total_for(figures, area) is some(wanted)
      and disclosure.is_safe(wanted, db.releases_of(count_id).map(row => row.1.total), db.minimum)
      and every (_, other) in db.linked_releases(breakdowns, count_id) {
        not saved_breakdown.are_too_close(
          breakdowns, count_id, wanted, other.count_id, other.total, db.minimum,
        )
      })

  claim if succeeds {
    result.people >= db.minimum and every number: Int {
      if db.releases.row(number) is some(other) and other.count_id == count_id {
        not disclosure.are_too_close(result, other.total, db.minimum)
      }
    }
  }

  claim if succeeds {
    every number: Int {
      if db.releases.row(number) is some(other) {
        not saved_breakdown.are_too_close(
          breakdowns, count_id, result, other.count_id, other.total, db.minimum,
        )
      }
    }
  }

  claim if succeeds { identical(disclosure.total_for(figures, area), some(result)) }
  claim if invariants.is_valid(db)
      and identical(figures, invariants.saved_figures(db, count_id))
      and identical(breakdowns, invariants.saved_breakdowns(db)[..]) {
    succeeds == exposure.is_publishable(db, count_id, area)
  }

  total = disclosure.total_for(figures, area)
    else fail calls.invalid("Blocked: a figure in this area hasn't been entered.")
  proof if invariants.is_valid(db) and identical(figures, invariants.saved_figures(db, count_id)) {
    exposure.check_finds_what_exposes(db, count_id, total, db.minimum, db.releases.size() + 1)
  }

  if total.people < db.minimum {
    fail calls.invalid("Blocked: the total is {total.people}, and the minimum is {db.minimum}.")
  }

  releases = db.releases_of(count_id)
  clash = releases.first_where(row => disclosure.are_too_close(total, row.1.total, db.minimum))
  if clash is some((number, earlier)) {
    gap = (total.people - earlier.total.people).abs().with_noun("person", "people")
    fail calls.invalid("Blocked: it differs from release {number} by {gap}.")
  }

  linked = db.linked_releases(breakdowns, count_id)
  across = linked.first_where(
    row => saved_breakdown.are_too_close(
      breakdowns, count_id, total, row.1.count_id, row.1.total, db.minimum,
    )
  )
  if across is some((number, earlier)) {
    gap = (total.people - earlier.total.people).abs().with_noun("person", "people")
    title = counts.title_of(db, earlier.count_id)
    fail calls.invalid("Blocked: it differs from release {number}, of {title}, by {gap}.")
  }

  total
}

// Releases the area's total, and returns its number.
pub fn publish(
  edit db: State,
  tx: Tx,
  figures: Figures,
  breakdowns: [Breakdown],
  count_id: Str,
  area: Area,
) -> Int {
  city.check_area(db, area)
  total = checked_total(db, figures, breakdowns, count_id, area)
  number = db.releases.size() + 1
  db.releases.insert(number, Release {
    count_id,
    total,
    minimum: db.minimum,
    released_at: tx.now,
    analyst_id: tx.user_id,
  })

  snapshots.save(edit db, number, count_id, area)
  number
}

// Answers everyone who is waiting for just this total, and returns their requests. It isn't given
// the figures, so the proofs in privacy.stet needn't follow its loop.
pub fn answer_requests(
  edit requests: Requests,
  tx: Tx,
  count_id: Str,
  area: Area,
  number: Int,
) -> List<(Text, Request)> {
  var answered = List<(Text, Request)>()
  spec earlier = requests
  for id in requests.all_with_key(it => it.open_for_count, count_id).keys() {
    invariant every other: Text {
      identical(requests.row(other), earlier.row(other))
        or (earlier.row(other) is some(was)
          and was.is_waiting_for(count_id, area)
          and requests.row(other) is some(now)
          and identical(now, Request { ..was, status: :answered(number), history: now.history }))
    }

    var request = requests.get(id) else continue
    if not request.is_waiting_for(count_id, area) { continue }
    request.move_to(tx, :answered(number))
    requests.put(id, request)
    answered.push((id, request))
  }

  answered
}
