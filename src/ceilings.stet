// A reader can add and subtract any whole multiples of a count's totals. If the sum counts no
// neighborhood negatively, one that it counts k times has at most the sum divided by k. The lowest
// such number is that neighborhood's ceiling.
import ./disclosure { Total }
import ./evidence { is_capped }

// Whether each ceiling below the minimum that a reader would have with the new total is one that
// they have without it.
pub spec fn lowers_none(released: [Total], total: Total, minimum: Int) -> Bool {
  every id: Int {
    every most in 0..minimum {
      if is_capped(released + [total], id, most) { is_capped(released, id, most) }
    }
  }
}
