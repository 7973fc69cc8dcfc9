// The harm that the desk is there to prevent, worded by the people who could be picked out. The
// code only compares totals, and these proofs show that it comes to the same thing in any saved
// state.
import ../share/area { Area }
import ./disclosure { Total }
import ./invariants { is_valid, saved_breakdowns, saved_figures }
import ./saved_breakdown { is_part_of }
import ./state { State }

// Whether the area has too few people, or singles out too few beside a release before `number`.
// This goes by the saved figures, and doesn't look at any total.
pub spec fn exposes(db: State, count_id: Str, area: Area, minimum: Int, number: Int) -> Bool {
  figures = saved_figures(db, count_id)
  disclosure.people_in(figures, area) < minimum or any earlier_number: Int {
    earlier_number < number
      and db.releases.row(earlier_number) is some(earlier)
      and earlier.count_id == count_id
      and (disclosure.singles_out(figures, area, earlier.total.area, minimum)
        or disclosure.singles_out(figures, earlier.total.area, area, minimum))
  }
}

// Whether the area leaves too few people beside a release of the count's whole, or of a part of it.
spec fn exposes_across(db: State, count_id: Str, area: Area) -> Bool {
  any number: Int {
    db.releases.row(number) is some(other)
      and (leaves_few(db, count_id, area, other.count_id, other.total.area)
        or leaves_few(db, other.count_id, other.total.area, count_id, area))
  }
}

spec fn leaves_few(db: State, whole_id: Str, outer: Area, part_id: Str, inner: Area) -> Bool {
  is_part_of(saved_breakdowns(db), part_id, whole_id)
    and (every id in inner { outer.has(id) })
    and disclosure.people_in(saved_figures(db, whole_id), outer)
        - disclosure.people_in(saved_figures(db, part_id), inner)
      < db.minimum
}

// The rule, in terms of people: all of the area's figures are in, and it exposes nobody.
pub spec fn is_publishable(db: State, count_id: Str, area: Area) -> Bool {
  (every id in area { saved_figures(db, count_id).has(id) })
    and not exposes(db, count_id, area, db.minimum, db.releases.size() + 1)
    and not exposes_across(db, count_id, area)
}

// Every saved state is valid, so this is true of all that has ever been published.
pub proof fn no_release_exposes(db: State, number: Int) {
  require is_valid(db)
  claim if db.releases.row(number) is some(release) {
    not exposes(db, release.count_id, release.total.area, release.minimum, number)
  }

  release = db.releases.row(number) else return
  check_finds_what_exposes(db, release.count_id, release.total, release.minimum, number)
}

pub proof fn check_finds_what_exposes(
  db: State,
  count_id: Str,
  total: Total,
  minimum: Int,
  number: Int,
) {
  require is_valid(db) and disclosure.adds_up(saved_figures(db, count_id), total)
  claim exposes(db, count_id, total.area, minimum, number)
    == (total.people < minimum or any earlier_number: Int {
      earlier_number < number
        and db.releases.row(earlier_number) is some(earlier)
        and earlier.count_id == count_id
        and disclosure.are_too_close(total, earlier.total, minimum)
    })

  figures = saved_figures(db, count_id)
  prove every earlier_number: Int {
    if db.releases.row(earlier_number) is some(earlier) and earlier.count_id == count_id {
      disclosure.are_too_close(total, earlier.total, minimum)
        == (disclosure.singles_out(figures, total.area, earlier.total.area, minimum)
          or disclosure.singles_out(figures, earlier.total.area, total.area, minimum))
    }
  } by {
    if db.releases.row(earlier_number) is some(it) {
      disclosure.close_totals_single_out(figures, total, it.total, minimum)
    }
  }
}
