// Looks for a small group that a new total would reveal together with two earlier ones. The brief
// only blocks pairs, so what's found here is a caution for the analyst to weigh.
import ../share/area { Area }
import ./disclosure { Total }

pub data Numbered { number: Int, total: Total }

// One total in a sum. `number` is none for the new one, and `sign` is 1 or -1.
pub data Term { number: Int?, sign: Int, people: Int }

// Adding up the `terms`, and dividing by `times`, gives the `people` in `area`. A sum can count
// each of them twice, as (A + B) + (B + C) - (A + C) does.
pub data Caution { terms: List<Term>, times: Int, area: Area, people: Int }

const most_cautions = 3

// The ways to add and subtract three totals. With all added, the result is never small.
const sign_choices = [(1, -1, -1), (-1, 1, -1), (-1, -1, 1), (1, 1, -1), (1, -1, 1), (-1, 1, 1)]

// Gives the first few, each for a different group.
pub fn cautions(total: Total, released: [Numbered], minimum: Int) -> List<Caution> {
  var found = List<Caution>()
  for i, first in released {
    for second in released[i + 1..] {
      for signs in sign_choices {
        caution = combine(total, first, second, signs, minimum) else continue
        if found.all(other => other.area != caution.area) { found.push(caution) }
        if found.size == most_cautions { return found }
      }
    }
  }

  found
}

fn combine(
  total: Total,
  first: Numbered,
  second: Numbered,
  signs: (Int, Int, Int),
  minimum: Int,
) -> Caution? {
  (a, b, c) = signs
  sum = a * total.people + b * first.total.people + c * second.total.people

  // Nearly every sum ends here, before its areas are looked at.
  if not 0 <= sum < 2 * minimum { return none }

  (area, times) = try group_left([(a, total.area), (b, first.total.area), (c, second.total.area)])
  if sum >= times * minimum { return none }
  terms = [
    Term { number: none, sign: a, people: total.people },
    Term { number: first.number, sign: b, people: first.total.people },
    Term { number: second.number, sign: c, people: second.total.people },
  ]

  Caution { terms: terms.sorted_by(term => -term.sign), times, area, people: sum / times }
}

// Returns the neighborhoods that don't cancel out, and how many times each is counted. It's none
// unless they're all counted alike, since the sum then isn't the size of any group.
fn group_left(parts: [(Int, read Area)]) -> (Area, Int)? {
  var group = Set<Int>(), times = 0
  for (_, area) in parts {
    for id in area {
      weight = parts.sum(((sign, other)) => if other.has(id) { sign } else { 0 })
      if weight == 0 { continue }
      if weight < 0 or (times != 0 and weight != times) { return none }
      times = weight
      group.add(id)
    }
  }

  if group.is_empty() { none } else { (group, times) }
}
