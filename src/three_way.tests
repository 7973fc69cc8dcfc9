// These work out which cautions are due from the figures, by trying sums. They share no code with
// the search, which only looks at totals.
import ./assessment { all_small_groups }
import ./disclosure { Figures }
import ./helpers/areas { area_of, total_in }
import ./helpers/ledgers { LedgerMask, drawn_ledger, ledger_of, multiple_of, try_release }

// Each neighborhood that's left by taking each area so many times, and how often it's counted.
fn weights_from(figures: Figures, parts: [(Int, Area)]) -> List<(Int, Int)> {
  figures.keys()
    .map(id => (id, parts.sum(((times, area)) => if area.has(id) { times } else { 0 })))
    .filter(((_, weight)) => weight != 0)
}

// The group of under 10 whose very size follows from the sum, if there is one.
fn exact_group(figures: Figures, weights: [(Int, Int)]) -> List<Int>? {
  (_, first_weight) = try weights.first()
  if weights.any(((_, weight)) => weight != first_weight) { return none }
  group = weights.map(((id, _)) => id)
  if group.sum(id => figures[id]) < 10 { group } else { none }
}

// The neighborhoods that would take the sum past its value if one of them had 10 people.
fn capped_group(figures: Figures, weights: [(Int, Int)]) -> List<Int>? {
  if weights.any(((_, weight)) => weight < 0) { return none }
  sum = weights.sum(((id, weight)) => weight * figures[id])
  group = weights.filter(((_, weight)) => weight * 10 > sum).map(((id, _)) => id)
  if group.is_empty() { none } else { group }
}

// The most people that the group can have, which is when they all live where they count least.
fn ceiling_on(figures: Figures, weights: [(Int, Int)], group: [Int]) -> Int {
  least = weights.filter(((id, _)) => group.has(id)).map(((_, weight)) => weight).min()
  weights.sum(((id, weight)) => weight * figures[id]) / (least else panic("it isn't empty"))
}

// The weights of each sum of the three totals, each taken one of `multiples` times.
fn sums_of(figures: Figures, areas: [Area; 3], multiples: [Int]) -> List<List<(Int, Int)>> {
  var sums = List<List<(Int, Int)>>()
  for a in multiples {
    for b in multiples {
      for c in multiples {
        sums.push(weights_from(figures, [(a, areas[0]), (b, areas[1]), (c, areas[2])]))
      }
    }
  }

  sums
}

fn group_of(shown: SmallGroup) -> List<Int> { shown.area.keys().sorted() }

// Checks the cautions for each area that could be released next.
fn check_cautions(people: [u8; 6], masks: [LedgerMask]) {
  ledger = drawn_ledger(people, masks)
  for mask in 0..64 {
    area = area_of(mask)
    found = ledger.assess(area)
    if found.verdict is not :clear | :risky { continue }

    // Each group, and the lowest ceiling that any sum puts on it.
    var due = Map<List<Int>, Int>()
    for i, first in ledger.released {
      for second in ledger.released[..i] {
        areas = [area, first.total.area, second.total.area]
        for weights in sums_of(ledger.figures, areas, [-1, 1]) {
          group = capped_group(ledger.figures, weights) else continue
          ceiling = ceiling_on(ledger.figures, weights, group)
          due[group] = min(ceiling, due.get(group) else ceiling)
        }
      }
    }

    total = total_in(ledger.figures, area)
    raised = small_groups(total, ledger.released, ledger.minimum)
    given = raised.map(group_of)
    expect raised.all(shown => due.get(group_of(shown)) == shown.people)
    expect Set.of(given).size == given.size
    expect raised.map(it => it.people) == due.values().sorted()
    expect found.verdict is :risky or due.is_empty()

    // The analyst is shown the sum, so it has to name the right releases.
    for shown in raised {
      parts = shown.terms.map(term => {
        number = term.number else return (multiple_of(term), copy area)
        (multiple_of(term), copy ledger.released[number - 1].total.area)
      })

      weights = weights_from(ledger.figures, parts)
      expect capped_group(ledger.figures, weights) == group_of(shown)
      expect shown.is_exact == (exact_group(ledger.figures, weights) is not none)
    }
  }
}

type FewMasks = List<LedgerMask> where it.size <= 8

test "there's a caution for each group that three totals reveal, with the smallest first" (
  people: [u8; 6],
  masks: FewMasks,
) {
  check_cautions(people, masks)
}

// Three areas divide a map into seven regions, so with a neighborhood or none in each, this is
// every way that they can overlap. It also tries sums that take a total twice, which the search
// doesn't.
test "however three areas overlap, a small group that they reveal gets a caution" {
  set_time_limit(2m)
  choices: [Int?] = [none, 0, 9, 10]
  var revealed = 0
  for layout in 0..choices.size.pow(7) {
    people = List.filled_by(7, at => choices[layout / choices.size.pow(at) % choices.size])
    present = [1, 2, 3, 4, 5, 6, 7].filter(region => people[region - 1] is not none)
    ids = [1, 2, 4].map(bit => present.filter(region => region & bit != 0))

    var ledger = ledger_of(people.map(figure => figure else 0), [])
    if not try_release(edit ledger, Set.of(ids[0]))
        or not try_release(edit ledger, Set.of(ids[1])) {
      continue
    }

    found = ledger.assess(Set.of(ids[2]))
    if found.verdict is not :clear | :risky { continue }

    areas = [Set.of(ids[0]), Set.of(ids[1]), Set.of(ids[2])]
    for weights in sums_of(ledger.figures, areas, [-2, -1, 0, 1, 2]) {
      group = exact_group(ledger.figures, weights) else continue
      expect found.cautions.small_groups.any(shown => Set.of(group).has_all(shown.area))
      revealed += 1
    }
  }

  expect revealed > 100
}

// ## What a reader can be sure of
// This tries no sums. A reader knows that a neighborhood is small if it's small in every city that
// has the same three totals.

// The figures of regions 1 to 7. A region's bits say which of the three areas have it.
type City = List<Int>

fn totals_of(city: City) -> List<Int> {
  regions = List.filled_by(city.size, at => at + 1)
  [1, 2, 4].map(bit => regions.sum(region => if region & bit != 0 { city[region - 1] } else { 0 }))
}

// Every city that has only these regions, and no total over the limit, by its totals.
fn cities_by_totals(regions: [Int], limit: Int) -> Map<List<Int>, List<City>> {
  var cities: List<City> = [[]]
  for region in 1..=7 {
    figures = List.filled_by(if regions.has(region) { limit + 1 } else { 1 }, people => people)
    cities = cities
      .flat_map(city => figures.map(people => city + [people]))
      .filter(city => totals_of(city).all(total => total <= limit))
  }

  var by_totals = Map<List<Int>, List<City>>()
  for city in cities { by_totals.get_or_insert(totals_of(city), []).push(city) }
  by_totals
}

test "the cautions name just the neighborhoods that three totals show to be below the minimum" {
  set_time_limit(2m)
  var revealed = 0
  for layout in 0..128 {
    regions = area_of(layout).keys()
    areas = [1, 2, 4].map(bit => Set.of(regions.filter(region => region & bit != 0)))
    for _, cities in cities_by_totals(regions, 8) {
      var ledger = ledger_of(cities[0], [])
      ledger.minimum = 3
      if not try_release(edit ledger, areas[0]) or not try_release(edit ledger, areas[1]) {
        continue
      }

      found = ledger.assess(areas[2])
      if found.verdict is not :clear | :risky { continue }

      small = regions.filter(region => cities.all(city => city[region - 1] < ledger.minimum))
      all = all_small_groups(ledger, areas[2])
      expect Set.of(all.flat_map(group_of)) == Set.of(small)
      for shown in all {
        expect cities.all(city => group_of(shown).sum(id => city[id - 1]) <= shown.people)
      }

      revealed += small.size
    }
  }

  expect revealed > 100
}
