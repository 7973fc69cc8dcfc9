// A small group that a new total would reveal together with earlier ones, and the sum that shows
// it. The brief only blocks pairs, so this is for the analyst to weigh.
import big { Integer }
import ../share/area { Area }
import ./ceilings { Lowered }
import ./disclosure { Total }

pub data Numbered { number: Int, total: Total }

// A whole number that may not fit in an Int. It's written out, so that the page needn't load the
// library for such numbers.
pub type Digits = Text

// One total in a sum, which is taken `multiple` times. `number` is none for the new one, and `sign`
// is 1 or -1. It has its count's `title` where counts are linked.
pub data Term { number: Int?, title: Text? = none, sign: Int, multiple: Digits = "1", people: Int }

// Everyone in a count, those in a whole who are outside one of its parts, or a breakdown's rest.
pub type Who = count(title: Text) | outside(whole: Text, part: Text) | rest(breakdown: Text)

// Some of the people that a sum leaves.
pub data Share { who: Who, area: Area }

// The `terms` add up to `leaves`, and dividing that by `times` gives the `people` in `area`. A sum
// can count each of them several times, as (A + B) + (B + C) - (A + C) does. One that counts
// neighborhoods unevenly isn't exact, and gives the most people that there can be. Where
// counts are linked, they're only those of the area's people `who` it lists.
pub data Caution {
  terms: List<Term>,
  leaves: Digits,
  times: Digits,
  area: Area,
  people: Int,
  is_exact: Bool,
  who: List<Share> = [],
}

fn Term.new(number: Int?, multiple: Integer, total: Total) -> Term {
  Term { number, sign: multiple.sign(), multiple: multiple.abs().decimal(), people: total.people }
}

// The lower this is, the more the sum gives away.
pub fn Caution.rank(self) -> (Int, Bool) { (@people, not @is_exact) }

// The ceiling is also one on all the neighborhoods together that the sum counts at least as often.
fn Caution.new(lowered: Lowered, total: Total, released: [Numbered]) -> Caution {
  Lowered { id, sum } = lowered
  var terms: List<Term> = [Term(none, sum.multiples[released.size], total)]
  for at, earlier in released {
    multiple = sum.multiples.get(at) else continue
    terms.push(Term(earlier.number, multiple, earlier.total))
  }

  times = sum.weights[id]
  Caution {
    terms: terms.sorted_by(term => -term.sign),
    leaves: sum.people.decimal(),
    times: times.decimal(),
    area: Set.of(sum.weights.filter((_, weight) => weight.compare(times) >= 0).keys()),
    people: sum.ceiling_on(id),
    is_exact: sum.weights.all((_, weight) => weight == times),
  }
}

// Adds a caution for each lowered ceiling that the others don't already show. There's one for each
// group, with the smallest first.
pub fn with_lowered(
  take cautions: List<Caution>,
  lowered: [Lowered],
  total: Total,
  released: [Numbered],
) -> List<Caution> {
  claim if result.is_empty() { (old cautions).is_empty() and lowered.is_empty() }

  for it in lowered {
    caution = Caution(it, total, released)
    if cautions.any(other => other.area.has(it.id) and other.rank() <= caution.rank()) { continue }
    cautions.retain(other => other.area != caution.area)
    cautions.push(caution)
  }

  cautions.sorted_by(caution => caution.rank())
}

// A whole's breakdowns are checked separately, and several may find the same people.
pub fn without_repeats(cautions: [Caution]) -> List<Caution> {
  claim result.is_empty() == cautions.is_empty()

  var kept = List<Caution>()
  for caution in cautions.sorted_by(it => it.rank()) {
    if not kept.any(other => other.who == caution.who) { kept.push(caution) }
  }

  kept
}
