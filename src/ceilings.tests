// Compares the cautions with a slow model of the ceilings, which tries sums and shares no code with
// the search.
import random
import ../share/area { Area }
import ./assessment { Ledger, all_small_groups }
import ./small_group { SmallGroup }
import ./three_way
import ./helpers/areas { area_of, total_in }
import ./helpers/ledgers { ledger_of, multiple_of, small, try_release }

// How often a sum of totals counts each of the neighborhoods 1 to 6.
type Weights = List<Int>

const ids = [1, 2, 3, 4, 5, 6]

// Combines the sums so that none of them counts the neighborhood.
fn leaving_out(sums: [Weights], id: Int) -> List<Weights> {
  by = sums.first_where(sum => sum[id - 1] != 0) else return sums
  sums.map(sum => ids.map(it => sum[it - 1] * by[id - 1] - by[it - 1] * sum[id - 1]))
}

// The ceilings that are below the minimum. The lowest comes from a sum that counts as few
// neighborhoods as it can, so this tries leaving out each set of them.
fn low_ceilings(ledger: Ledger, areas: [Area]) -> Map<Int, Int> {
  var ceilings = Map<Int, Int>()
  for mask in 0..64 {
    var sums = areas.map(area => ids.map(id => Int(area.has(id))))
    for id in area_of(mask) { sums = leaving_out(sums, id) }
    for sum in sums + sums.map(it => it.map(weight => -weight)) {
      if sum.any(weight => weight < 0) { continue }
      value = ids.sum(id => sum[id - 1] * ledger.figures[id])
      for id in ids.filter(it => value < sum[it - 1] * ledger.minimum) {
        ceilings[id] = min(value / sum[id - 1], ceilings.get(id) else ledger.minimum)
      }
    }
  }

  ceilings
}

// The new ceiling of each neighborhood that's due a caution.
fn lowered_by(ledger: Ledger, area: Area) -> Map<Int, Int> {
  released = ledger.released.map(it => it.total.area)
  before = low_ceilings(ledger, released)
  low_ceilings(ledger, released + [area]).filter((id, ceiling) => before.get(id) != ceiling)
}

// Makes up a count, in which about half of the figures are below the minimum, and releases areas of
// it at random. Each is checked before it's released.
fn for_each_request(seed: u64, check: fn(Ledger, Area)) {
  var rng = random.new(seed)
  for _ in 0..20 {
    var ledger = ledger_of(ids.map(_ => rng.below(if rng.below(2) == 0 { 10 } else { 60 })), [])
    for _ in 0..12 {
      area = area_of(rng.below(64))
      check(ledger, area)
      _ = try_release(edit ledger, area)
    }
  }
}

test "a total that lowers a ceiling to below the minimum is never called safe" (seed: u64) {
  set_time_limit(2m)
  for_each_request(seed, (ledger, area) => {
    if ledger.assess(area).verdict is :clear { expect lowered_by(ledger, area).is_empty() }
  })
}

test "the search finds just the ceilings that are lowered, and how low they are" (seed: u64) {
  set_time_limit(2m)
  for_each_request(seed, (ledger, area) => {
    var effort = Effort { left: 1_000_000 }
    released = ledger.released.map(it => it.total)
    total = total_in(ledger.figures, area)
    found = Ceilings(equations.sizes_of(ledger.figures), released, 10, edit effort)
      .lowered_by(total, false, edit effort)
    expect Map.of(found, it => (it.id, it.sum.ceiling_on(it.id))) == lowered_by(ledger, area)
  })
}

// Works the caution's sum out again, from the releases that it names and the real figures.
fn check_sum(ledger: Ledger, area: Area, shown: SmallGroup) {
  var weights = ids.map(_ => 0)
  for term in shown.terms {
    counted = if term.number is some(n) { ledger.released[n - 1].total.area } else { area }
    expect term.people == counted.keys().sum(id => ledger.figures[id]) and small(term.multiple) > 0
    for id in counted { weights[id - 1] += multiple_of(term) }
  }

  (times, value) = (small(shown.times), shown.terms.sum(it => multiple_of(it) * it.people))
  expect weights.all(weight => weight >= 0) and shown.terms[0].sign == 1
  expect small(shown.leaves) == value
  expect shown.area == Set.of(ids.filter(id => weights[id - 1] >= times))
  expect shown.is_exact == weights.all(weight => weight == 0 or weight == times)

  people = shown.area.keys().sum(id => ledger.figures[id])
  expect people <= shown.people < ledger.minimum and shown.people == value / times
  expect people == shown.people or not shown.is_exact
}

test "each lowered ceiling and each group that three totals reveal has a true caution" (seed: u64) {
  set_time_limit(2m)
  for_each_request(seed, (ledger, area) => {
    var effort = assessment.effort_allowed()
    found = ledger.assess(area)
    expect ledger.judge_each([area], edit effort)[0].verdict == found.verdict
    if found.verdict is not :clear | :risky { return }

    total = total_in(ledger.figures, area)
    (due, by_three) = (lowered_by(ledger, area), three_way.small_groups(total, ledger.released, 10))
    expect (found.verdict is :clear) == (due.is_empty() and by_three.is_empty())

    all = all_small_groups(ledger, area)
    for shown in all { check_sum(ledger, area, shown) }
    expect due.all((id, ceiling) => all.any(it => it.area.has(id) and it.people == ceiling))
    expect by_three.all(was => all.any(it => it.area == was.area and it.people <= was.people))
    expect all.all(one => all.count(it => it.area == one.area) == 1)
    expect all.map(it => it.people) == all.map(it => it.people).sorted()
  })
}
