import ./small_group { Term }
import ./helpers/areas { area_of, total_in }
import ./helpers/ledgers { LedgerMask, drawn_ledger, ledger_of, multiple_of, small, try_release }

// The groups that are shown, and then those that are only counted.
pub fn all_small_groups(ledger: Ledger, area: Area) -> List<SmallGroup> {
  var effort = effort_allowed()
  total = total_in(ledger.figures, area)
  known = ledger.ceilings([area], edit effort)
  Revealed { groups: all, is_unfinished } =
    ledger.revealed_by(known, total, is_one_enough: false, edit effort)
  expect not is_unfinished

  found = ledger.assess(area)
  expect found.cautions.small_groups == all[..min(all.size, 3)]
  expect found.cautions.small_groups.size + found.cautions.more_groups == all.size
  all
}

test "each verdict is given when it should be" {
  ledger = ledger_of([41, 3, 25, 0], [[1, 2]])
  expect ledger.assess(Set.of([1, 5])).verdict is :incomplete
  expect ledger.assess(Set.of([1, 5])).missing == Set.of([5])
  expect ledger.assess(Set.of([2, 1])).verdict == :published(1)
  expect ledger.assess(Set.of([2])).verdict is :too_few
  expect ledger.assess(Set.of([1])).verdict is :too_close
  expect ledger.assess(Set.of([1, 2, 3])).verdict is :clear
}

test "a gap names the neighborhoods that would be exposed, whichever area is larger" {
  ledger = ledger_of([41, 3, 25, 0], [[1, 2]])
  expect ledger.assess(Set.of([1])).gaps == [
    Gap {
      terms: [Term { number: 1, sign: 1, people: 44 }, Term { number: none, sign: -1, people: 41 }],
      people: 3,
      area: Set.of([2]),
    },
  ]

  expect ledger.assess(Set.of([1, 2, 4])).gaps == [
    Gap {
      terms: [Term { number: none, sign: 1, people: 44 }, Term { number: 1, sign: -1, people: 44 }],
      people: 0,
      area: Set.of([4]),
    },
  ]
}

// The neighborhoods that each caution reveals, and how many people are in them.
fn revealed(released: [List<Int>], ids: [Int]) -> List<(List<Int>, Int)> {
  found = ledger_of([41, 3, 25, 10], released).assess(Set.of(ids))
  found.cautions.small_groups.map(group => (group.area.keys(), group.people))
}

test "three totals that together reveal a small group get a caution, in any order" {
  expect revealed([[1], [3]], [1, 2, 3]) == [([2], 3)]
  expect revealed([[1, 2, 3], [3]], [1]) == [([2], 3)]
  expect revealed([[1, 2], [2, 3]], [1, 2, 3]) == [([2], 3)]
  expect revealed([[1, 2], [2, 3]], [1, 3]) == [([2], 3)]
}

// 21 + 20 - 40 counts the first neighborhood once and the second twice, and comes to 1.
test "a sum that counts neighborhoods unevenly gets a caution too" {
  expect ledger_of([1, 0, 20, 20], [[1, 2, 3], [2, 4]]).assess(Set.of([3, 4])).verdict is :risky
}

test "one person isn't left out of the cautions because larger groups were found first" {
  released: List<List<Int>> = [[1], [2, 4, 5, 6], [2, 3, 5, 6], [2, 3, 4, 6], [2, 3, 4, 5]]
  found = ledger_of([50, 50, 9, 8, 7, 1], released).assess(Set.of([1, 2, 3, 4, 5, 6]))
  expect found.cautions.small_groups.map(group => group.people) == [1, 7, 8]
}

test "there's no caution for a sum that leaves nobody out, or leaves enough people" {
  expect revealed([[1], [3]], [1, 3]) == []
  expect revealed([[1], [3]], [1, 3, 4]) == []
  expect revealed([[1, 4], [4, 3]], [1, 3]) == []
}

test "the advice agrees with the rule, and a caution is always about a real small group" (
  people: [u8; 6],
  masks: List<LedgerMask>,
  mask: LedgerMask,
) {
  (ledger, area) = (drawn_ledger(people, masks), area_of(mask))
  (found, total) = (ledger.assess(area), total_in(ledger.figures, area))
  expect (found.verdict is :clear | :risky) == ledger.allows(total)
  for group in found.cautions.small_groups {
    actual = disclosure.people_in(ledger.figures, group.area)
    sum = group.terms.sum(term => multiple_of(term) * term.people)
    expect actual <= group.people < 10 and group.people == sum / small(group.times)
    if group.is_exact {
      expect group.people == actual and sum == actual * small(group.times)
    }
  }
}

// ## Four or more totals

// Releases each area in turn, which has to be safe, on a count that has no releases yet.
fn after_safe_releases(people: [Int], areas: [List<Int>]) -> Ledger {
  var ledger = ledger_of(people, [])
  for ids in areas {
    expect ledger.assess(Set.of(ids)).verdict is :clear
    expect try_release(edit ledger, Set.of(ids))
  }

  ledger
}

// The neighborhoods of each caution, and how many people they have. Each number has to be exact.
fn cautioned(ledger: Ledger, ids: [Int]) -> List<(List<Int>, Int)> {
  found = ledger.assess(Set.of(ids))
  expect found.verdict is :risky and found.cautions.more_groups == 0
  expect found.cautions.small_groups.all(group => group.is_exact)
  found.cautions.small_groups.map(group => (group.area.keys().sorted(), group.people))
}

test "four totals that point to one person get a caution, and a later one that adds nothing doesn't" {
  var ledger = after_safe_releases([30, 30, 30, 1, 50], [[1], [2], [3]])
  expect cautioned(ledger, [1, 2, 3, 4]) == [([4], 1)]
  expect try_release(edit ledger, Set.of([1, 2, 3, 4]))
  expect ledger.assess(Set.of([5])).verdict is :clear
}

test "a sum may leave just the minimum, but not less" {
  _ = after_safe_releases([30, 30, 30, 4, 6], [[1], [2], [3], [1, 2, 3, 4, 5]])
  ledger = after_safe_releases([30, 30, 30, 4, 5], [[1], [2], [3]])
  expect cautioned(ledger, [1, 2, 3, 4, 5]) == [([4, 5], 9)]
}

test "a ceiling that's already below the minimum gets a caution when it falls further" {
  var ledger = ledger_of([30, 30, 30, 4, 5, 20, 20, 20], [[1], [2], [3], [1, 2, 3, 4, 5]])
  for id in 6..=8 {
    expect ledger.assess(Set.of([id])).verdict is :clear
    expect try_release(edit ledger, Set.of([id]))
  }

  expect cautioned(ledger, [4, 6, 7, 8]) == [([4], 4), ([5], 5)]
}

test "a ring of five totals counts one neighborhood twice" {
  ledger = after_safe_releases([3, 20, 30, 40, 50], [[1, 2], [2, 3], [3, 4], [4, 5]])
  expect cautioned(ledger, [1, 5]) == [([1], 3)]
}

test "a sum may take a total twice, and count a neighborhood three times" {
  ledger = after_safe_releases([2, 20, 30, 40], [[1, 2, 3], [1, 2, 4], [1, 3, 4]])
  expect cautioned(ledger, [2, 3, 4]) == [([1], 2)]
}

test "however early the effort runs out, that's a caution, and a block is still a block" {
  ledger = ledger_of([3, 20, 30, 40, 50], [[1, 2], [2, 3], [3, 4], [4, 5]])
  areas = [Set.of([1]), Set.of([1, 5]), Set.of([1, 2, 3, 4])]
  var effort = Effort { left: each(0..200) }
  [blocked, revealing, harmless] =
    ledger.judge_each(areas, edit effort) else panic("there are three")
  expect blocked == Finding { verdict: :too_few, people: 3, cautions: Cautions {} }
  expect revealing.verdict is :risky
  expect harmless.cautions.is_unfinished == (effort.left < 0)
  expect harmless.verdict == if harmless.cautions.is_unfinished { :risky } else { :clear }
}
