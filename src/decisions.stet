// What an analyst can do with a request.
import calls { Seen }
import server/backend { Staff, Tx }
import ../share/area { Area, is_wider }
import ../share/status { Reason, Standing }
import ./access
import ./assessment { Assessment, Ledger }
import ./cautions { Cautions }
import ./city
import ./counts
import ./disclosure
import ./exposure
import ./invariants
import ./notices
import ./publishing
import ./saved_request { Request }
import ./snapshots { Wording }
import ./state { State }

// What a release depends on. If a figure has been corrected since the analyst looked, they'd
// otherwise publish a total that they've never seen, and the same goes for new words or cautions.
pub data Proposal {
  standing: Standing,
  title: Text,
  wording: Wording,
  people: Int?,
  cautions: Cautions = Cautions {},
}

pub fn Proposal.new(
  standing: Standing,
  title: Str,
  wording: Wording,
  found: Assessment,
) -> Proposal {
  Proposal { standing, title, wording, people: found.people, cautions: found.cautions }
}

// Whether the request can still be decided, and the screen shows it as it is now.
spec fn is_up_to_date(staff: Staff, db: State, request: Request, seen: Proposal) -> Bool {
  request.status.is_open()
    and not request.area.is_empty()
    and (every id in request.area { db.neighborhoods.row(id) is not none })
    and db.counts.row(request.count_id) is some(count)
    and seen == Proposal(
      request.standing(seen.standing.id),
      count.title,
      snapshots.wording_now(db, request.count_id, request.area),
      Ledger(staff, db, request.count_id).assess(request.area),
    )
}

export mutation release(staff: Staff, edit db: State, edit tx: Tx, seen: Seen<Proposal>) -> Int {
  // From a screen that's up to date, an open request is released just when that exposes nobody.
  claim if invariants.is_valid(old db)
      and (old db).requests.row(seen.value.standing.id) is some(asked)
      and is_up_to_date(staff, old db, asked, seen.value) {
    succeeds == exposure.is_publishable(old db, asked.count_id, asked.area)
  }

  // What's released is what was asked for, with the words and the total that the analyst saw.
  claim if succeeds {
    (old db).requests.row(seen.value.standing.id) is some(asked)
      and db.releases.row(result) is some(made)
      and made.count_id == asked.count_id
      and made.total.area == asked.area
      and made.total.people == seen.value.people
      and db.counts.row(made.count_id)?.title == seen.value.title
      and db.snapshots.row(result)?.wording == seen.value.wording
  }

  id = seen.value.standing.id
  request = open_request(staff, db, id)
  (figures, breakdowns) =
    (access.figures(staff, db, request.count_id), access.breakdowns(staff, db))

  // If it's now blocked, that's more use to the analyst than hearing that something has changed.
  _ = publishing.checked_total(db, figures, breakdowns, request.count_id, request.area)
  check_as_seen(staff, db, request, seen)
  spec wording = snapshots.wording_now(db, request.count_id, request.area)
  number = publishing.publish(edit db, tx, figures, breakdowns, request.count_id, request.area)
  prove db.snapshots.row(number)?.wording == wording
  answered =
    publishing.answer_requests(edit db.requests, tx, request.count_id, request.area, number)
  notices.add_each(edit tx, answered)
  number
}

fn check_as_seen(staff: Staff, db: State, request: Request, seen: Seen<Proposal>) {
  claim if is_up_to_date(staff, db, request, seen.value) { succeeds }
  claim if succeeds {
    seen.value.wording == snapshots.wording_now(db, request.count_id, request.area)
      and db.counts.row(request.count_id)?.title == seen.value.title
      and seen.value.people
        == disclosure.total_for(
          invariants.saved_figures(db, request.count_id),
          request.area,
        )?.people
  }

  title = counts.find(db, request.count_id).title
  wording = snapshots.wording_now(db, request.count_id, request.area)
  found = Ledger(staff, db, request.count_id).assess(request.area)
  seen.check_unchanged(Proposal(request.standing(seen.value.standing.id), title, wording, found))
}

export mutation refuse(
  staff: Staff,
  edit db: State,
  edit tx: Tx,
  seen: Seen<Standing>,
  reason: Reason,
) {
  id = seen.value.id
  var request = open_request(staff, db, id)
  seen.check_unchanged(request.standing(id))
  request.move_to(tx, :refused(reason))
  notices.add(edit tx, id, request)
  db.requests.put(id, request)
}

spec fn is_public(db: State, count_id: Str, area: Area) -> Bool {
  any number: Int {
    db.releases.row(number) is some(it) and it.count_id == count_id and it.total.area == area
  }
}

// The wider area has to be one that could be released now, or that already has been. It's checked
// again when an analyst comes to release it, since other totals may be published meanwhile.
export mutation offer(
  staff: Staff,
  edit db: State,
  edit tx: Tx,
  seen: Seen<Standing>,
  wider: Area,
) {
  claim if succeeds and invariants.is_valid(old db) {
    (old db).requests.row(seen.value.id) is some(asked)
      and (exposure.is_publishable(old db, asked.count_id, wider)
        or is_public(old db, asked.count_id, wider))
      and db.requests.row(seen.value.id)?.status == :offered(wider)
  }

  id = seen.value.id
  var request = open_request(staff, db, id)
  seen.check_unchanged(request.standing(id))
  city.check_area(db, wider)
  if not is_wider(wider, request.area) {
    fail calls.invalid("An offer has to have all of the area that was asked for, and more.")
  }

  if request.status == :offered(wider) { fail calls.invalid("That area has already been offered.") }
  if db.release_for(request.count_id, wider) is none {
    figures = access.figures(staff, db, request.count_id)
    _ = publishing.checked_total(db, figures, access.breakdowns(staff, db), request.count_id, wider)
  }

  request.move_to(tx, :offered(wider))
  notices.add(edit tx, id, request)
  db.requests.put(id, request)
}

fn open_request(staff: Staff, db: State, id: Str) -> Request {
  request = access.any_request(staff, db, id)
  request.check_open()
  request
}
