// Looks for a small group that a new total would reveal together with two earlier ones. That gets
// a caution even if it lowers no ceiling, since so short a sum is one that anyone might try.
import ../share/area { Area }
import ./disclosure { Total }
import ./small_group { Numbered, SmallGroup, Term }

type Signs = (Int, Int, Int)

// The ways to add and subtract three totals, apart from adding them all. That can show a small
// group once the minimum has been raised, but never a lower ceiling than one of the three gives
// alone.
const sign_choices = [(1, -1, -1), (-1, 1, -1), (-1, -1, 1), (1, 1, -1), (1, -1, 1), (-1, 1, 1)]

// Gives each group once, with the smallest first.
pub fn small_groups(total: Total, released: [Numbered], minimum: Int) -> List<SmallGroup> {
  claim if result.is_empty() { is_harmless(total, released, minimum) }

  var found = Map<List<Int>, SmallGroup>()  // by the group's ids, in order
  for i, first in released {
    invariant if found.is_empty() {
      every k in 0..i { is_harmless_with(total, released, k, released.size, minimum) }
    }

    spec had_none = found.is_empty()
    for at, second in released[i + 1..] {
      invariant if found.is_empty() {
        had_none and is_harmless_with(total, released, i, i + 1 + at, minimum)
      }

      spec still_had_none = found.is_empty()
      for done, signs in sign_choices {
        invariant if found.is_empty() {
          still_had_none and every tried in sign_choices[..done] {
            not reveals(total, first.total, second.total, tried, minimum)
          }
        }

        group = combine(total, first, second, signs, minimum) else continue
        ids = group.area.keys().sorted()
        if found.get(ids) is some(other) and other.rank() <= group.rank() { continue }
        found[ids] = group
      }
    }
  }

  found.values().sorted_by(group => group.rank())
}

fn combine(
  total: Total,
  first: Numbered,
  second: Numbered,
  signs: Signs,
  minimum: Int,
) -> SmallGroup? {
  claim if result is none {
    not reveals(total, first.total, second.total, signs, minimum)
  }

  (a, b, c) = signs
  sum = a * total.people + b * first.total.people + c * second.total.people

  // Nearly every sum ends here, before its areas are looked at.
  if not 0 <= sum < 2 * minimum { return none }

  (once, twice) = try groups_left(total.area, first.total.area, second.total.area, signs)
  times = if sum < minimum and not once.is_empty() { 1 } else { 2 }
  if times == 2 and twice.is_empty() { return none }
  terms = [
    Term { number: none, sign: a, people: total.people },
    Term { number: first.number, sign: b, people: first.total.people },
    Term { number: second.number, sign: c, people: second.total.people },
  ]

  SmallGroup {
    terms: terms.sorted_by(term => -term.sign),
    leaves: "{sum}",
    times: "{times}",
    area: if times == 1 { once.union(twice) } else { copy twice },
    people: sum / times,
    is_exact: once.is_empty() or twice.is_empty(),
  }
}

// Returns the neighborhoods that the sum counts once, and those that it counts twice. It's none if
// one is subtracted, since the sum then says nothing about the size of the rest.
fn groups_left(x: Area, y: Area, z: Area, signs: Signs) -> (Area, Area)? {
  claim if result is some((ones, twos)) {
    every id: Int { is_placed(weight_of(x, y, z, signs, id), id, ones, twos) }
  } else {
    any id: Int { weight_of(x, y, z, signs, id) < 0 }
  }

  // Most sums subtract someone, which is found soonest by starting with an area that's subtracted.
  (a, b, c) = signs
  areas: [read Area; 3] = if c < 0 { [z, y, x] } else if b < 0 { [y, x, z] } else { [x, y, z] }
  var once = Set<Int>(), twice = Set<Int>()
  for at, area in areas {
    invariant every k in 0..at {
      every id in areas[k] { is_placed(weight_of(x, y, z, signs, id), id, once, twice) }
    }

    spec (had_once, had_twice) = (once, twice)
    for id in area {
      invariant once.has_all(had_once) and twice.has_all(had_twice)
      invariant every other in area {
        _rest.has(other) or is_placed(weight_of(x, y, z, signs, other), other, once, twice)
      }

      weight = (if x.has(id) { a } else { 0 })
        + (if y.has(id) { b } else { 0 })
        + (if z.has(id) { c } else { 0 })
      prove weight == weight_of(x, y, z, signs, id)
      if weight < 0 { return none }
      if weight == 1 { once.add(id) }
      if weight == 2 { twice.add(id) }
    }
  }

  (once, twice)
}

// ## When a caution is due

// How many times the sum of these areas counts a neighborhood.
spec fn weight_of(x: Area, y: Area, z: Area, signs: Signs, id: Int) -> Int {
  (if x.has(id) { signs.0 } else { 0 })
    + (if y.has(id) { signs.1 } else { 0 })
    + (if z.has(id) { signs.2 } else { 0 })
}

spec fn is_placed(weight: Int, id: Int, once: Area, twice: Area) -> Bool {
  (weight != 1 or once.has(id)) and (weight != 2 or twice.has(id))
}

// Whether the sum of these totals shows that a neighborhood has too few people. If it subtracts
// nobody, then one that it counts so many times can't have more than that share of it.
spec fn reveals(x: Total, y: Total, z: Total, signs: Signs, minimum: Int) -> Bool {
  (every id: Int { weight_of(x.area, y.area, z.area, signs, id) >= 0 }) and any times in 1..=2 {
    (any id: Int { weight_of(x.area, y.area, z.area, signs, id) == times })
      and 0 <= signs.0 * x.people + signs.1 * y.people + signs.2 * z.people < times * minimum
  }
}

// Whether no way to subtract among the total and any two releases reveals such a group.
pub spec fn is_harmless(total: Total, released: [Numbered], minimum: Int) -> Bool {
  every i in 0..released.size { is_harmless_with(total, released, i, released.size, minimum) }
}

// The same for release `i` and each later one before `end`.
spec fn is_harmless_with(
  total: Total,
  released: [Numbered],
  i: Int,
  end: Int,
  minimum: Int,
) -> Bool {
  every j in i + 1..end {
    every a in [-1, 1] {
      every b in [-1, 1] {
        every c in [-1, 1] {
          a == b == c
            or not reveals(total, released[i].total, released[j].total, (a, b, c), minimum)
        }
      }
    }
  }
}
