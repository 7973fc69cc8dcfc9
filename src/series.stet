// What's true after any series of releases. The store's rules compare the start of a change with
// its end, so their proofs need this for a change that makes several.
import ./disclosure
import ./invariants { is_valid, saved_breakdowns, saved_figures }
import ./rules
import ./saved_breakdown
import ./saved_release { Release }
import ./saved_request { Request }
import ./state { State }

// Whether all that has happened is that sound releases were added, and open requests were answered.
pub spec fn follows(before: State, after: State) -> Bool {
  after.differs_only_in_answers(before)
    and after.releases.size() >= before.releases.size()
    and keeps_rows(before, after)
    and adds_sound_releases(before, after)
    and only_answers(before, after)
}

spec fn keeps_rows(before: State, after: State) -> Bool {
  every number: Int {
    (if before.releases.row(number) is some(it) { identical(after.releases.row(number), some(it)) })
      and if before.snapshots.row(number) is some(it) {
        identical(after.snapshots.row(number), some(it))
      }
  }
}

spec fn adds_sound_releases(before: State, after: State) -> Bool {
  every number: Int {
    if before.releases.row(number) is none and after.releases.row(number) is some(made) {
      before.releases.size() < number <= after.releases.size() and is_sound(after, number, made)
    }
  }
}

spec fn is_sound(db: State, number: Int, made: Release) -> Bool {
  made.minimum == db.minimum
    and made.total.people >= db.minimum
    and disclosure.adds_up(saved_figures(db, made.count_id), made.total)
    and (every id in made.total.area { db.neighborhoods.row(id) is not none })
    and db.snapshots.row(number) is not none
    and every other_number: Int {
      if other_number != number and db.releases.row(other_number) is some(other) {
        are_apart(db, made, other)
      }
    }
}

spec fn are_apart(db: State, a: Release, b: Release) -> Bool {
  not (a.count_id == b.count_id and disclosure.are_too_close(a.total, b.total, db.minimum))
    and not saved_breakdown.are_too_close(
      saved_breakdowns(db),
      a.count_id,
      a.total,
      b.count_id,
      b.total,
      db.minimum,
    )
}

spec fn only_answers(before: State, after: State) -> Bool {
  every id: Text {
    identical(after.requests.row(id), before.requests.row(id))
      or (before.requests.row(id) is some(was)
        and after.requests.row(id) is some(now)
        and now.status is :answered(number)
        and identical(now, Request { ..was, status: now.status, history: now.history })
        and after.releases.row(number) is some(made)
        and was.is_waiting_for(made.count_id, made.total.area))
  }
}

pub proof fn goes_on(first: State, second: State, third: State) {
  require follows(first, second) and follows(second, third)
  claim follows(first, third)
}

pub proof fn stays_valid(before: State, after: State) {
  require follows(before, after)
  claim if is_valid(before) { is_valid(after) }
}

// This is what the store's rules ask of each new release.
pub proof fn each_new_one_passes(before: State, after: State) {
  require follows(before, after)
  claim every number: Int {
    if before.releases.row(number) is none and after.releases.row(number) is some(it) {
      all = saved_breakdowns(after)
      disclosure.is_safe(it.total, rules.other_totals(after, number, it.count_id), after.minimum)
        and every (other_number, other) in after.linked_releases(all, it.count_id) {
          other_number == number
            or not saved_breakdown.are_too_close(
              all, it.count_id, it.total, other.count_id, other.total, after.minimum,
            )
        }
    }
  }
}
