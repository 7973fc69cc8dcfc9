// The claims would hold if these checks refused everything.

// Neighborhoods 1 and 2 have 23 people, and 2 and 3 have 50.
fn two_totals() -> List<Total> {
  [Total { area: Set.of([1, 2]), people: 23 }, Total { area: Set.of([2, 3]), people: 50 }]
}

fn amounts(pairs: [(Int, Int)]) -> Amounts {
  Map.of(pairs, ((at, amount)) => (at, Integer.from_int(amount)))
}

test "a sum gives a ceiling that's rounded down, unless it subtracts a neighborhood" {
  sum = add_up(two_totals(), amounts([(0, 1), (1, 2)])) else panic("it subtracts nothing")
  expect sum.weights == amounts([(1, 1), (2, 3), (3, 2)])
  expect [1, 2, 3].map(id => sum.ceiling_on(id)) == [123, 41, 61]
  expect add_up(two_totals(), amounts([(0, -1), (1, 1)])) is none
}

fn halves(first: Int, second: Int, third: Int) -> Guess {
  Guess { scaled: amounts([(1, first), (2, second), (3, third)]), scale: Integer.from_int(2) }
}

test "a guess may have fractions, but it has to give each total with no negative figure" {
  expect halves(19, 27, 73).fits(two_totals())
  expect halves(19, 27, 73).has_at_least(1, 9) and not halves(19, 27, 73).has_at_least(1, 10)
  expect not halves(19, 27, 74).fits(two_totals())
  expect not halves(48, -2, 102).fits(two_totals())
}
