// The tests behind `State.rules`. Each compares the State before a change with the State after it.
import server/private_rows { Reader }
import ../share/area { is_wider }
import ./disclosure { Total }
import ./saved_breakdown
import ./saved_release { Release }
import ./saved_request { most_unattended_requests }
import ./state { State }

// ## Who did what

pub fn sets_only_own_name(before: State, after: State, user_id: Str) -> Bool {
  after.names.all_changes(before.names, (id, _, _) => id == user_id)
}

pub fn leaves_city_alone(before: State, after: State) -> Bool {
  after.minimum == before.minimum
    and after.last_neighborhood_id == before.last_neighborhood_id
    and after.neighborhoods.all_changes(before.neighborhoods, (_, _, _) => false)
}

pub fn leaves_counts_alone(before: State, after: State, reader: Reader) -> Bool {
  after.counts.all_changes(before.counts, (_, _, _) => false)
    and after.figure_rows(reader).all_changes(before.figure_rows(reader), (_, _, _) => false)
    and after.breakdown_rows(reader).all_changes(before.breakdown_rows(reader), (_, _, _) => false)
}

pub fn leaves_marks_alone(before: State, after: State, reader: Reader) -> Bool {
  after.mark_rows(reader).all_changes(before.mark_rows(reader), (_, _, _) => false)
}

pub fn decides_nothing(before: State, after: State) -> Bool {
  after.releases.all_changes(before.releases, (_, _, _) => false)
    and after.requests.all_new_values(
      before.requests,
      request => request.status,
      status => status is not :offered(_) | :refused(_),
    )
}

// ## The map

// Figures are kept by id, so a neighborhood that took an old id would take its figures too.
pub fn uses_new_ids(before: State, after: State) -> Bool {
  after.last_neighborhood_id >= before.last_neighborhood_id
    and after.neighborhoods.all_changes(before.neighborhoods, (id, was, _) => {
      was is not none or before.last_neighborhood_id < id <= after.last_neighborhood_id
    })
}

// ## Requests

pub fn are_requesters_choices(before: State, after: State, user_id: Str) -> Bool {
  after.requests.all_changes(before.requests, (_, earlier, request) => {
    request?.is_as_requester_chose(earlier, user_id) == true
  })
}

pub fn changes_only_own_requests(before: State, after: State, user_id: Str) -> Bool {
  after.requests.all_old_rows(before.requests, request => request.requester_id == user_id)
}

// Only a request that's new or has a new area is tested, since an earlier build allowed twins.
pub fn opens_no_total_twice(before: State, after: State) -> Bool {
  after.requests.all_changes(before.requests, (_, earlier, saved) => {
    request = saved else return true
    if earlier?.area == request.area { return true }
    theirs = after.requests.all_with_key(it => it.requester, request.requester_id).values()
    theirs.count(other => other.is_waiting_for(request.count_id, request.area)) <= 1
  })
}

pub fn limits_new_requests(before: State, after: State, now: Moment) -> Bool {
  after.requests.all_new_values(
    before.requests,
    request => request.requester_id,
    id => {
      theirs = after.requests.all_with_key(it => it.requester, id).values()
      theirs.count(request => request.is_unattended(now)) <= most_unattended_requests
    },
  )
}

pub fn keeps_closed_requests(before: State, after: State) -> Bool {
  after.requests.all_old_rows(before.requests, request => request.status.is_open())
}

pub fn are_offers_wider(before: State, after: State) -> Bool {
  after.requests.all_changes(before.requests, (_, _, saved) => {
    request = saved else return true
    :offered(wider) = request.status else return true
    is_wider(wider, request.area)
  })
}

pub fn do_answers_match(before: State, after: State) -> Bool {
  after.requests.all_changes(before.requests, (_, _, saved) => {
    request = saved else return true
    :answered(number) = request.status else return true
    after.releases.get(number) is some(release)
      and release.count_id == request.count_id
      and release.total.area == request.area
  })
}

// ## Releases

pub fn show_current_minimum(before: State, after: State) -> Bool {
  after.releases.all_changes(before.releases, (_, _, saved) => {
    release = saved else return true
    release.minimum == after.minimum
  })
}

pub fn are_releases_safe(before: State, after: State) -> Bool {
  after.releases.all_changes(before.releases, (number, _, saved) => {
    release = saved else return true
    disclosure.is_safe(release.total, other_totals(after, number, release.count_id), after.minimum)
  })
}

pub fn other_totals(db: State, number: Int, count_id: Str) -> List<Total> {
  db.releases_of(count_id).filter(row => row.0 != number).map(row => row.1.total)
}

pub fn are_linked_releases_safe(before: State, after: State, reader: Reader) -> Bool {
  after.releases.all_changes(before.releases, (number, _, saved) => {
    Release { count_id, total, .. } = saved else return true
    all = after.all_breakdowns(reader)
    after.linked_releases(all, count_id).all(row => {
      row.0 == number
        or not saved_breakdown.are_too_close(
          all, count_id, total, row.1.count_id, row.1.total, after.minimum,
        )
    })
  })
}

pub fn do_releases_add_up(before: State, after: State, reader: Reader) -> Bool {
  after.releases.all_changes(before.releases, (_, _, saved) => {
    release = saved else return true
    figures = after.figures_of(reader, release.count_id)
    disclosure.total_for(figures, release.total.area) == release.total
  })
}

pub fn keeps_releases(before: State, after: State) -> Bool {
  after.releases.all_old_rows(before.releases, _ => false)
}

pub fn keeps_snapshots(before: State, after: State) -> Bool {
  after.releases.all_changes(before.releases, (number, _, _) => after.snapshots.has(number))
    and after.snapshots.all_old_rows(before.snapshots, _ => false)
}

// Otherwise two totals wouldn't subtract to the people between them, and the check would be wrong.
pub fn keeps_published_figures(before: State, after: State, reader: Reader) -> Bool {
  after.figure_rows(reader).all_changes(before.figure_rows(reader), (count_id, _, _) => {
    (was, now) = (before.figures_of(reader, count_id), after.figures_of(reader, count_id))
    before.releases_of(count_id).all(row => row.1.total.area.all(id => was.get(id) == now.get(id)))
  })
}

pub fn keeps_published_titles(before: State, after: State) -> Bool {
  after.counts.all_changes(before.counts, (id, was, now) => {
    was is none or was?.title == now?.title or before.releases_of(id).is_empty()
  })
}

// Requests and releases go on showing its title.
pub fn keeps_counts(before: State, after: State) -> Bool {
  after.counts.all_changes(before.counts, (_, _, count) => count is not none)
}

// Otherwise the whole's later totals wouldn't be compared with the part's.
pub fn keeps_published_links(before: State, after: State, reader: Reader) -> Bool {
  after.breakdown_rows(reader).all_changes(before.breakdown_rows(reader), (_, earlier, now) => {
    was = earlier else return true
    was.part_ids.all(id => {
      before.releases_of(id).is_empty()
        or (now is some(it) and it.whole_id == was.whole_id and it.part_ids.has(id))
    })
  })
}
