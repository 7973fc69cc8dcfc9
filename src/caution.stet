// A small group that a new total would reveal together with earlier ones, and the sum that shows
// it. The brief only blocks pairs, so this is for the analyst to weigh.
import big { Integer }
import ../share/area { Area }
import ./ceilings { Lowered }
import ./disclosure { Total }

pub data Numbered { number: Int, total: Total }

// One total in a sum. `number` is none for the new one, and `multiple` is negative to subtract it.
pub data Term { number: Int?, multiple: Integer, people: Int }

// Adding up the `terms`, and dividing by `times`, gives the `people` in `area`. A sum can count
// each of them several times, as (A + B) + (B + C) - (A + C) does. One that counts neighborhoods
// unevenly isn't exact, and gives the most people that there can be.
pub data Caution { terms: List<Term>, times: Integer, area: Area, people: Int, is_exact: Bool }

// The lower this is, the more the sum gives away.
pub fn Caution.rank(self) -> (Int, Bool) { (@people, not @is_exact) }

// The ceiling is also one on all the neighborhoods together that the sum counts at least as often.
fn Caution.new(lowered: Lowered, total: Total, released: [Numbered]) -> Caution {
  Lowered { id, sum } = lowered
  var terms = List<Term>()
  terms.push(Term { number: none, multiple: sum.multiples[released.size], people: total.people })
  for at, earlier in released {
    multiple = sum.multiples.get(at) else continue
    terms.push(Term { number: earlier.number, multiple, people: earlier.total.people })
  }

  times = sum.weights[id]
  Caution {
    terms: terms.sorted_by(term => term.multiple.negative),
    times,
    area: Set.of(sum.weights.filter((_, weight) => weight.compare(times) >= 0).keys()),
    people: sum.ceiling_on(id),
    is_exact: sum.weights.all((_, weight) => weight == times),
  }
}

// Adds a caution for each lowered ceiling that the others don't already show. There's one for each
// group, with the smallest first.
pub fn with_lowered(
  take cautions: List<Caution>,
  lowered: [Lowered],
  total: Total,
  released: [Numbered],
) -> List<Caution> {
  claim if result.is_empty() { (old cautions).is_empty() and lowered.is_empty() }

  for it in lowered {
    caution = Caution(it, total, released)
    if cautions.any(other => other.area.has(it.id) and other.rank() <= caution.rank()) { continue }
    cautions.retain(other => other.area != caution.area)
    cautions.push(caution)
  }

  cautions.sorted_by(caution => caution.rank())
}
