// A reader can add and subtract any whole multiples of a count's totals. If the sum counts no
// neighborhood negatively, one that it counts k times has at most the sum divided by k. The lowest
// such number is that neighborhood's ceiling.
import big { Integer }
import ./disclosure { Total }

// How many times a sum counts the neighborhood. It has a multiple for each of the totals.
pub spec fn times_counted(totals: [Total], multiples: [Integer], id: Int) -> Int {
  range_list(0, totals.size)
    .sum(at => if totals[at].area.has(id) { multiples[at].value() } else { 0 })
}

pub spec fn value_of(totals: [Total], multiples: [Integer]) -> Int {
  range_list(0, totals.size).sum(at => multiples[at].value() * totals[at].people)
}

// Whether the sum shows that the neighborhood has no more people than `most`.
pub spec fn caps(totals: [Total], multiples: [Integer], id: Int, most: Int) -> Bool {
  multiples.size == totals.size
    and (every other: Int { times_counted(totals, multiples, other) >= 0 })
    and times_counted(totals, multiples, id) > 0
    and value_of(totals, multiples) < (most + 1) * times_counted(totals, multiples, id)
}

pub spec fn is_capped(totals: [Total], id: Int, most: Int) -> Bool {
  any multiples: List<Integer> { caps(totals, multiples, id, most) }
}

// Whether each ceiling below the minimum that a reader would have with the new total is one that
// they have without it.
pub spec fn lowers_none(released: [Total], total: Total, minimum: Int) -> Bool {
  every id: Int {
    every most in 0..minimum {
      if is_capped(released + [total], id, most) { is_capped(released, id, most) }
    }
  }
}
