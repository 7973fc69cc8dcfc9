// What a release would do to the requests that are still open.
import server/backend { Staff }
import ../share/area { Area }
import ./access
import ./assessment { Ledger }
import ./disclosure { Total }
import ./saved_breakdown
import ./state { State }

// For each area, how many other open requests are allowed now, and wouldn't be after its release.
// They may be for the count itself, its whole or its parts.
pub fn numbers_blocked(staff: Staff, db: State, count_id: Str, areas: [Area]) -> List<Int> {
  (figures, all) = (access.figures(staff, db, count_id), access.breakdowns(staff, db))
  own = allowed_totals(staff, db, count_id)
  linked = saved_breakdown.linked_to(all, count_id).map(id => (id, allowed_totals(staff, db, id)))
  areas.map(area => {
    total = disclosure.total_for(figures, area) else return 0
    own.count(theirs => disclosure.are_too_close(total, theirs, db.minimum) and theirs.area != area)
      + linked.sum(((id, totals)) => {
        totals.count(
          theirs => saved_breakdown.are_too_close(all, count_id, total, id, theirs, db.minimum)
        )
      })
  })
}

// There's one for each of the count's open requests that isn't blocked.
fn allowed_totals(staff: Staff, db: State, count_id: Str) -> List<Total> {
  (ledger, open) = (Ledger(staff, db, count_id), access.open_requests(staff, db, count_id))
  totals = open.filter_map(request => disclosure.total_for(ledger.figures, request.area))
  totals.filter(total => ledger.allows(total))
}
