// Checks what the search comes up with, so that nothing has to take its word. A sum of the totals
// shows that a neighborhood has a ceiling, and other figures that fit them show that it hasn't.
import big { Integer }
import ../share/area { Area }
import ./disclosure { Total }
import ./equations { Amounts }

pub spec fn amount_at(amounts: Amounts, id: Int) -> Int {
  if amounts.get(id) is some(amount) { amount.value() } else { 0 }
}

// ## What a sum shows

// How many times a sum counts the neighborhood. Its multiples go by the totals' positions.
pub spec fn times_counted(totals: [Total], multiples: Amounts, id: Int) -> Int {
  range_list(0, totals.size)
    .sum(at => if totals[at].area.has(id) { amount_at(multiples, at) } else { 0 })
}

pub spec fn value_of(totals: [Total], multiples: Amounts) -> Int {
  range_list(0, totals.size).sum(at => amount_at(multiples, at) * totals[at].people)
}

// Whether the sum shows that the neighborhood has no more people than `most`.
pub spec fn caps(totals: [Total], multiples: Amounts, id: Int, most: Int) -> Bool {
  (every other: Int { times_counted(totals, multiples, other) >= 0 })
    and times_counted(totals, multiples, id) > 0
    and value_of(totals, multiples) < (most + 1) * times_counted(totals, multiples, id)
}

pub spec fn is_capped(totals: [Total], id: Int, most: Int) -> Bool {
  any multiples: Amounts { caps(totals, multiples, id, most) }
}

// A sum that counts no neighborhood negatively. It comes to `people`, and `weights` has those that
// it counts.
pub data Sum { multiples: Amounts, weights: Amounts, people: Integer }

// Returns none if it counts a neighborhood negatively.
pub fn add_up(totals: [Total], multiples: Amounts) -> Sum? {
  claim if result is some(sum) {
    identical(sum.multiples, multiples)
      and sum.people.value() == value_of(totals, multiples)
      and (every _, weight in sum.weights { weight.value() > 0 })
      and every id: Int {
        times_counted(totals, multiples, id) == amount_at(sum.weights, id)
      }
  }

  var weights: Amounts = Map(), people = Integer.from_int(0)
  for at, total in totals {
    invariant people.value()
      == range_list(0, at).sum(it => amount_at(multiples, it) * totals[it].people)
    invariant every id: Int {
      amount_at(weights, id) == range_list(0, at)
        .sum(it => if totals[it].area.has(id) { amount_at(multiples, it) } else { 0 })
    }

    multiple = multiples.get(at) else continue
    people = people.add(multiple.mul_int(total.people))
    count_area(edit weights, total.area, multiple)
  }

  if weights.any((_, weight) => weight.sign() < 0) { return none }
  Sum { multiples, weights: weights.filter((_, weight) => weight.sign() > 0), people }
}

fn count_area(edit weights: Amounts, area: Area, multiple: Integer) {
  claim every id: Int {
    amount_at(weights, id)
      == amount_at(old weights, id) + if area.has(id) { multiple.value() } else { 0 }
  }

  for id in area {
    invariant every it: Int {
      amount_at(weights, it)
        == amount_at(old weights, it)
          + if area.has(it) and not _rest.has(it) { multiple.value() } else { 0 }
    }

    weights[id] = if weights.get(id) is some(weight) { weight.add(multiple) } else { copy multiple }
  }
}

pub proof fn counts_only_what_totals_have(totals: [Total], multiples: Amounts, id: Int) {
  require every total in totals { not total.area.has(id) }
  claim times_counted(totals, multiples, id) == 0
}

pub fn neighborhoods_in(totals: [Total]) -> List<Int> {
  claim every total in totals {
    every id in total.area { result.has(id) }
  }

  Set.of(totals.flat_map(total => total.area.keys())).keys()
}

// The most people that the sum leaves for a neighborhood that it counts.
pub fn Sum.ceiling_on(self, id: Int) -> Int {
  claim @weights.get(id) is some(weight)
    and if weight.value() > 0 { @people.value() < (result + 1) * weight.value() }

  equations.divide(@people, @weights[id]).to_int() else panic("a ceiling is below the minimum")
}

// ## What other figures show

// Figures that a reader might suppose. They may be fractions, so each is multiplied by the scale.
pub data Guess { scaled: Amounts, scale: Integer }

spec fn Guess.people_in(self, total: Total) -> Int {
  @scaled.keys().sum(id => if total.area.has(id) { amount_at(@scaled, id) } else { 0 })
}

pub spec fn Guess.is_possible(self, totals: [Total]) -> Bool {
  @scale.value() > 0
    and (every _, people in @scaled { people.value() >= 0 })
    and every total in totals { @people_in(total) == @scale.value() * total.people }
}

// Whether these could be the figures, for all that a reader of the totals can tell.
pub fn Guess.fits(self, totals: [Total]) -> Bool {
  claim if result { @is_possible(totals) }

  ids = @scaled.keys()
  @scale.sign() > 0
    and @scaled.all((_, people) => people.sign() >= 0)
    and totals.all(total => @gives(ids, total))
}

fn Guess.gives(self, ids: [Int], total: Total) -> Bool {
  require ids == @scaled.keys()
  claim result == (@people_in(total) == @scale.value() * total.people)

  var people = Integer.from_int(0)
  for at, id in ids {
    invariant people.value()
      == ids[..at].sum(it => if total.area.has(it) { amount_at(@scaled, it) } else { 0 })

    if total.area.has(id) { people = people.add(@scaled[id]) }
  }

  people.compare(@scale.mul_int(total.people)) == 0
}

pub fn Guess.has_at_least(self, id: Int, people: Int) -> Bool {
  claim result == (@scaled.get(id) is some(it) and it.value() >= @scale.value() * people)

  @scaled.get(id) is some(scaled) and scaled.compare(@scale.mul_int(people)) >= 0
}

// No sum can rule out figures that give every one of the totals.
pub proof fn no_sum_rules_out(guess: Guess, totals: [Total], id: Int, most: Int) {
  require guess.is_possible(totals)
  require guess.scaled.get(id) is some(it) and it.value() >= guess.scale.value() * (most + 1)
  claim not is_capped(totals, id, most)

  prove every multiples: Amounts { not caps(totals, multiples, id, most) } by {
    if caps(totals, multiples, id, most) {
      sum_counts_the_guess(guess, totals, multiples, id)
      (times, scale) = (times_counted(totals, multiples, id), guess.scale.value())
      prove scale * value_of(totals, multiples) < scale * ((most + 1) * times)
      prove (scale * (most + 1)) * times <= amount_at(guess.scaled, id) * times
    }
  }
}

proof fn sum_counts_the_guess(guess: Guess, totals: [Total], multiples: Amounts, id: Int) {
  require guess.is_possible(totals) and guess.scaled.has(id)
  require every other: Int { times_counted(totals, multiples, other) >= 0 }
  claim amount_at(guess.scaled, id) * times_counted(totals, multiples, id)
    <= guess.scale.value() * value_of(totals, multiples)

  // Adding up the guess total by total, or neighborhood by neighborhood, comes to the same.
  (ids, positions) = (guess.scaled.keys(), range_list(0, totals.size))
  prove every at in positions {
    by_total(guess, totals, multiples, at) == ids.sum(it => share(guess, totals, multiples, at, it))
  } by {
    sum_scaled(
      ids,
      amount_at(multiples, at),
      it => if totals[at].area.has(it) { amount_at(guess.scaled, it) } else { 0 },
      it => share(guess, totals, multiples, at, it),
    )
  }

  prove every it in ids {
    by_place(guess, totals, multiples, it)
      == positions.sum(at => share(guess, totals, multiples, at, it))
  } by {
    sum_scaled(
      positions,
      amount_at(guess.scaled, it),
      at => if totals[at].area.has(it) { amount_at(multiples, at) } else { 0 },
      at => share(guess, totals, multiples, at, it),
    )
  }

  sum_by_rows_or_columns(
    positions,
    ids,
    (at, it) => share(guess, totals, multiples, at, it),
    at => by_total(guess, totals, multiples, at),
    it => by_place(guess, totals, multiples, it),
  )
  sum_scaled(
    positions,
    guess.scale.value(),
    at => amount_at(multiples, at) * totals[at].people,
    at => by_total(guess, totals, multiples, at),
  )
  prove every it in ids { by_place(guess, totals, multiples, it) >= 0 }
  prove by_place(guess, totals, multiples, id)
    <= ids.sum(it => by_place(guess, totals, multiples, it))
}

spec fn share(guess: Guess, totals: [Total], multiples: Amounts, at: Int, id: Int) -> Int {
  if not 0 <= at < totals.size { return 0 }
  if totals[at].area.has(id) { amount_at(multiples, at) * amount_at(guess.scaled, id) } else { 0 }
}

spec fn by_total(guess: Guess, totals: [Total], multiples: Amounts, at: Int) -> Int {
  if not 0 <= at < totals.size { return 0 }
  amount_at(multiples, at) * guess.people_in(totals[at])
}

spec fn by_place(guess: Guess, totals: [Total], multiples: Amounts, id: Int) -> Int {
  amount_at(guess.scaled, id) * times_counted(totals, multiples, id)
}
