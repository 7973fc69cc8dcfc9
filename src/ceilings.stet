// A reader can add and subtract any whole multiples of a count's totals. If the sum counts no
// neighborhood negatively, one that it counts k times has at most the sum divided by k. The lowest
// such number is that neighborhood's ceiling.
import ./disclosure { Total }
import ./equations { Amounts, Effort, Equations, Sizes }
import ./evidence { Guess, is_capped, Sum }
import ./simplex { Search }

// Whether each ceiling below the minimum that a reader would have with the new total is one that
// they have without it.
pub spec fn lowers_none(released: [Total], total: Total, minimum: Int) -> Bool {
  every id: Int { is_unharmed(released, released + [total], id, minimum) }
}

spec fn is_unharmed(before: [Total], after: [Total], id: Int, minimum: Int) -> Bool {
  every most in 0..minimum {
    if is_capped(after, id, most) { is_capped(before, id, most) }
  }
}

// What a reader can tell from a count's releases. `low` has the ceilings that are below the
// minimum. `highest` has other figures that give a neighborhood as many people as its ceiling, or
// as the minimum, unless the real ones do.
pub type Ceilings {
  figures: Sizes,
  pub readonly released: List<Total>,
  pub readonly minimum: Int,
  equations: Equations,
  low: Map<Int, Int>,
  highest: Map<Int, Guess>,
}
  claim every id, most in @low { is_capped(@released, id, most) }
  claim every _, guess in @highest { guess.is_possible(@released) }

pub fn Ceilings.new(
  figures: Sizes,
  released: [Total],
  minimum: Int,
  edit effort: Effort,
) -> Ceilings {
  claim if succeeds {
    identical(result.released[..], released) and result.minimum == minimum
  }

  // The smallest areas go first, so that the sums are short.
  var equations = Equations { figures }
  for at in List.filled_by(released.size, it => it).sorted_by(it => released[it].area.size) {
    equations.add(at, released[at].area, edit effort)
  }

  var search = Search(figures, equations), low = Map<Int, Int>(), highest = Map<Int, Guess>()
  for id in evidence.neighborhoods_in(released) {
    invariant every it, most in low { is_capped(released, it, most) }
    invariant every _, guess in highest { guess.is_possible(released) }

    if figures[id] >= minimum { continue }
    limit = search.raise(id, minimum, edit effort)
    if search.has_moved() {
      guess = search.guess()
      if not guess.fits(released) { panic("the search is wrong") }
      highest[id] = guess
    }

    weights = limit else continue
    sum = sum_for(released, equations.multiples_for(weights, edit effort))
    low[id] = sum.ceiling_on(id)
    prove evidence.caps(released, sum.multiples, id, low[id])
  }

  Ceilings { figures, released, minimum, equations, low, highest }
}

// A neighborhood, and a sum that shows its new ceiling. The new total comes after the releases.
pub data Lowered { id: Int, sum: Sum }

// Finds each neighborhood whose ceiling the total would lower to below the minimum, or just the
// first of them.
pub fn Ceilings.lowered_by(
  self,
  total: Total,
  is_one_enough: Bool,
  edit effort: Effort,
) -> List<Lowered> {
  claim if succeeds and result.is_empty() { lowers_none(@released, total, @minimum) }

  totals = @released + [total]
  var equations = copy @equations
  equations.add(@released.size, total.area, edit effort)
  var search = Search(@figures, equations), found = List<Lowered>()

  // The search starts at the real figures, which settle most neighborhoods.
  var guesses: List<Guess> = [search.guess()]
  if not guesses[0].fits(totals) { panic("each total is the sum of its figures") }

  ids = evidence.neighborhoods_in(totals)
  for at, id in ids {
    invariant every guess in guesses { guess.is_possible(totals) }
    invariant if found.is_empty() {
      every it in ids[..at] { is_unharmed(@released, totals, it, @minimum) }
    }

    had = @low.get(id) else @minimum
    if @highest.get(id) is some(guess)
        and guess.has_at_least(id, had)
        and guess.fits(totals[@released.size..]) {
      // On a large map, most of these only move people who are nowhere near the new total.
      proof keeps_its_ceiling(@released, totals, guess, id, had, @minimum)
    } else if guesses.first_where(guess => guess.has_at_least(id, had)) is some(guess) {
      proof keeps_its_ceiling(@released, totals, guess, id, had, @minimum)
    } else if search.raise(id, had, edit effort) is some(weights) {
      sum = sum_for(totals, equations.multiples_for(weights, edit effort))
      found.push(Lowered { id, sum })
      if is_one_enough { return found }
    } else {
      guess = search.guess()
      if not (guess.fits(totals) and guess.has_at_least(id, had)) { panic("the search is wrong") }
      proof keeps_its_ceiling(@released, totals, guess, id, had, @minimum)
      guesses.push(guess)
    }
  }

  prove every id: Int { ids.has(id) or is_unharmed(@released, totals, id, @minimum) } by {
    if not ids.has(id) { has_no_ceiling(@released, totals, id, @minimum) }
  }

  found
}

pub fn sum_for(totals: [Total], multiples: Amounts) -> Sum {
  evidence.add_up(totals, multiples) else panic("the search is wrong")
}

proof fn keeps_its_ceiling(
  released: [Total],
  totals: [Total],
  guess: Guess,
  id: Int,
  had: Int,
  minimum: Int,
) {
  require guess.is_possible(totals)
  require guess.scaled.get(id) is some(it) and it.value() >= guess.scale.value() * had
  require had == minimum or is_capped(released, id, had)
  claim is_unharmed(released, totals, id, minimum)

  prove every most in 0..minimum { most >= had or not is_capped(totals, id, most) } by {
    if most < had { evidence.no_sum_rules_out(guess, totals, id, most) }
  }
}

proof fn has_no_ceiling(released: [Total], totals: [Total], id: Int, minimum: Int) {
  require every total in totals { not total.area.has(id) }
  claim is_unharmed(released, totals, id, minimum)

  prove every multiples: Amounts { evidence.times_counted(totals, multiples, id) == 0 } by {
    evidence.counts_only_what_totals_have(totals, multiples, id)
  }
}
