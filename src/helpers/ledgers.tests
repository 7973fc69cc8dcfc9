// Ledgers that are built by hand, or from generated values. `all_small_groups` is in
// assessment.tests, since it needs that file's private functions.
import ../../share/area { Area }
import ../assessment { Ledger }
import ../small_group { Numbered, Term }
import ./areas { area_of, total_in }

// A ledger in which neighborhoods 1, 2 and so on have these figures, and the minimum is 10.
pub fn ledger_of(people: [Int], released: [List<Int>]) -> Ledger {
  var ledger = Ledger { figures: Map(), released: [], minimum: 10 }
  for i, figure in people { ledger.figures[i + 1] = figure }
  for i, ids in released {
    total = total_in(ledger.figures, Set.of(ids))
    ledger.released.push(Numbered { number: i + 1, total })
  }

  ledger
}

// Any area of a drawn ledger's six neighborhoods.
pub type LedgerMask = Int where 0 <= it < 64

// Makes a ledger from generated values, by releasing each area that's allowed at its turn.
pub fn drawn_ledger(people: [u8; 6], masks: [LedgerMask]) -> Ledger {
  var ledger = ledger_of(people.map(n => Int(n % 16)), [])
  for mask in masks { _ = try_release(edit ledger, area_of(mask)) }
  ledger
}

// Returns false if the area is blocked.
pub fn try_release(edit ledger: Ledger, area: Area) -> Bool {
  total = total_in(ledger.figures, area)
  if not ledger.allows(total) { return false }
  ledger.released.push(Numbered { number: ledger.released.size + 1, total })
  true
}

// The numbers on so small a map fit in an Int.
pub fn small(digits: Str) -> Int { digits.to_int() else panic("it's too large") }

pub fn multiple_of(term: Term) -> Int { term.sign * small(term.multiple) }
