// What's true of the saved rows themselves, and the tests behind `State.invariants`.
import server/private_rows { Reader }
import ./disclosure { Figures }
import ./saved_breakdown { Breakdown }
import ./saved_release { Release }
import ./state { State }

// Otherwise an answer would name fewer neighborhoods than its total counts.
pub fn are_released_areas_on_map(before: State, after: State) -> Bool {
  after.releases.all_changes(before.releases, (_, _, saved) => {
    release = saved else return true
    release.total.area.all(id => after.neighborhoods.has(id))
  })
    and after.neighborhoods.all_changes(before.neighborhoods, (id, _, place) => {
      place is not none or after.releases.all().values().all(it => not it.total.area.has(id))
    })
}

pub fn are_parts_one_level(before: State, after: State, reader: Reader) -> Bool {
  after.breakdown_rows(reader).all_changes(before.breakdown_rows(reader), (_, _, _) => false)
    or saved_breakdown.are_one_level(after.all_breakdowns(reader))
}

pub fn do_parts_fit(before: State, after: State, reader: Reader) -> Bool {
  after.breakdown_rows(reader).all_changes(before.breakdown_rows(reader), (_, _, saved) => {
    parts_fit(after, reader, saved else return true)
  })
    and after.figure_rows(reader).all_changes(before.figure_rows(reader), (count_id, _, _) => {
      after.all_breakdowns(reader).all(it => not it.has(count_id) or parts_fit(after, reader, it))
    })
}

// A removed neighborhood leaves its figures behind, where nobody can correct them.
fn parts_fit(db: State, reader: Reader, it: Breakdown) -> Bool {
  splits = it.splits(db.neighborhoods.all().keys(), id => db.figures_of(reader, id))
  splits.all((_, split) => split.adds_up(it.covers_everyone))
}

// ## A valid state

pub spec fn saved_figures(db: State, count_id: Str) -> Figures {
  db.figures_of(private_rows.read_as(state.office), count_id)
}

pub spec fn saved_breakdowns(db: State) -> List<Breakdown> {
  db.all_breakdowns(private_rows.read_as(state.office))
}

// Each release is still the sum of today's figures, and passes the check beside those before it.
// The office's minimum may have changed since, so each is judged by the one that it shows.
pub spec fn is_valid(db: State) -> Bool {
  every number: Int {
    if db.releases.row(number) is some(release) { is_valid_release(db, number, release) }
  }
}

spec fn is_valid_release(db: State, number: Int, release: Release) -> Bool {
  1 <= number <= db.releases.size()
    and disclosure.adds_up(saved_figures(db, release.count_id), release.total)
    and passes_check(db, number, release)
}

spec fn passes_check(db: State, number: Int, release: Release) -> Bool {
  release.total.people >= release.minimum and every earlier_number: Int {
    if earlier_number < number
        and db.releases.row(earlier_number) is some(earlier)
        and earlier.count_id == release.count_id {
      not disclosure.are_too_close(release.total, earlier.total, release.minimum)
    }
  }
}

// Changing figures that aren't in any release leaves each of the count's releases adding up.
pub proof fn released_totals_stand(db: State, count_id: Str, was: Figures, now: Figures) {
  require every row in db.releases_of(count_id) {
    every id in row.1.total.area { was.get(id) == now.get(id) }
  }

  claim every number: Int {
    if db.releases.row(number) is some(release)
        and release.count_id == count_id
        and disclosure.adds_up(was, release.total) {
      disclosure.adds_up(now, release.total)
    }
  } by {
    if db.releases.row(number) is some(it) {
      disclosure.others_are_ignored(was, now, it.total.area)
    }
  }
}

// This reads every release, so it's for a start.
pub fn are_releases_valid(db: State, reader: Reader) -> Bool {
  require reader.owner == state.office
  claim result == is_valid(db)

  releases = db.releases.all().to_list()
  for at, (number, release) in releases {
    invariant every (done, it) in releases[..at] { is_valid_release(db, done, it) }

    prove identical(db.releases.row(number), some(release))
    if not check_release(db, reader, number, release) { return false }
  }

  true
}

fn check_release(db: State, reader: Reader, number: Int, release: Release) -> Bool {
  require reader.owner == state.office
  claim result == is_valid_release(db, number, release)

  Release { count_id, total, minimum, .. } = release
  1 <= number <= db.releases.size()
    and disclosure.total_for(db.figures_of(reader, count_id), total.area)?.people == total.people
    and total.people >= minimum
    and db.releases_of(count_id)
      .all(row => row.0 >= number or not disclosure.are_too_close(total, row.1.total, minimum))
}
