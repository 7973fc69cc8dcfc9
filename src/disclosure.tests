import ./helpers/areas { total_in }

// Neighborhoods 1 to 5 have 40, 3, 10, 0 and 9 people.
fn sample() -> Figures {
  Map.of([(1, 40), (2, 3), (3, 10), (4, 0), (5, 9)], pair => pair)
}

fn total_of(ids: [Int]) -> Total { total_in(sample(), Set.of(ids)) }

fn is_safe_after(ids: [Int], earlier: [Int]) -> Bool {
  is_safe(total_of(ids), [total_of(earlier)], 10)
}

expect total_of([1, 2, 5]).people == 52
expect total_for(sample(), Set.of([1, 6])) is none

test "a total may be the minimum, but not less, and not zero" {
  expect is_safe(total_of([3]), [], 10)
  expect not is_safe(total_of([5]), [], 10)
  expect not is_safe(total_of([4]), [], 10)
}

test "a difference may be the minimum, but not less, whichever area came first" {
  expect is_safe_after([1, 3], [1]) and is_safe_after([1], [1, 3])
  expect not is_safe_after([1, 5], [1]) and not is_safe_after([1], [1, 5])
}

test "adding a neighborhood where there's nobody gives that away" {
  expect not is_safe_after([1, 4], [1])
}

test "areas that only overlap aren't compared, however close their totals are" {
  expect is_safe_after([1, 3], [1, 5])
}

test "a total is set beside every release, and not just the latest" {
  released = [total_of([3]), total_of([1]), total_of([3, 2, 5])]
  expect not is_safe(total_of([1, 2]), released, 10)
}
