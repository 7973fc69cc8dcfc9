// All that an analyst sees while they decide one request.
import server/backend { Staff }
import ../share/area { Area }
import ../share/status { Update }
import ./access
import ./account
import ./assessment { Assessment, Ledger }
import ./blocking
import ./city
import ./counts
import ./decisions { Proposal }
import ./figures { Figure }
import ./snapshots
import ./state { State }
import ./widening

// `would_block` is how many other open requests are allowed now, and wouldn't be after this
// release. `other_counts` has the titles of those that its own is compared with.
pub data Review {
  proposal: Proposal,
  count_id: Text,
  title: Text,
  other_counts: List<Text> = [],
  requester: Text,
  purpose: Text,
  updates: List<Update>,
  figures: List<Figure>,
  found: Assessment,
  would_block: Int,
  suggestions: List<Assessment>,
}

export query one(staff: Staff, db: State, id: Text) -> Review {
  request = access.any_request(staff, db, id)
  ledger = Ledger(staff, db, request.count_id)
  title = counts.find(db, request.count_id).title
  wording = if request.status is :answered(number) {
    snapshots.of_release(db, number).wording
  } else {
    snapshots.wording_now(db, request.count_id, request.area)
  }

  found = ledger.assess(request.area)
  needs_widening = request.status.is_open() and found.verdict is :too_few | :too_close | :risky
  Review {
    proposal: Proposal(request.standing(id), title, wording, found),
    count_id: request.count_id,
    title,
    other_counts: ledger.other_counts,
    requester: account.name_of(db, request.requester_id),
    purpose: request.purpose,
    updates: request.history.map(step => Update {
      at: step.at,
      status: step.status,
      area: step.area,
      by: account.name_of(db, step.user_id),
    }),
    figures: figures.listed(staff, db, request.count_id),
    found,
    would_block: blocking.numbers_blocked(staff, db, request.count_id, [request.area])[0],
    suggestions: if needs_widening {
      widening.suggestions(ledger, city.neighborhoods(db), request.area)
    } else {
      []
    },
  }
}

// For trying out a wider area before it's offered.
export query try_area(staff: Staff, db: State, count_id: Text, area: Area) -> Assessment {
  Ledger(staff, db, count_id).assess(area)
}
