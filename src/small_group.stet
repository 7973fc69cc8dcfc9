// A small group that a new total would reveal together with earlier ones, and the sum that shows
// it. The brief only blocks pairs, so this is for the analyst to weigh.
import big { Integer }
import ../share/area { Area }
import ./ceilings { Lowered }
import ./disclosure { Total }

pub data Numbered { number: Int, total: Total }

// A whole number that may not fit in an Int. It's written out, so that the page needn't load the
// library for such numbers.
pub type Digits = Text

// One total in a sum, which is taken `multiple` times. `number` is none for the new one, and `sign`
// is 1 or -1. It has its count's `title` where counts are linked.
pub data Term { number: Int?, title: Text? = none, sign: Int, multiple: Digits = "1", people: Int }

// Everyone in a count, those in a whole who are outside one of its parts, or a breakdown's rest.
pub type Who = count(title: Text) | outside(whole: Text, part: Text) | rest(breakdown: Text)

// Some of the people that a sum leaves.
pub data Share { who: Who, area: Area }

// The `terms` add up to `leaves`, and dividing that by `times` gives the `people` in `area`. A sum
// can count each of them several times, as (A + B) + (B + C) - (A + C) does. One that counts
// neighborhoods unevenly isn't exact, and gives the most people that there can be. Where
// counts are linked, they're only those of the area's people `who` it lists.
pub data SmallGroup {
  terms: List<Term>,
  leaves: Digits,
  times: Digits,
  area: Area,
  people: Int,
  is_exact: Bool,
  who: List<Share> = [],
}

fn Term.new(number: Int?, multiple: Integer, total: Total) -> Term {
  Term { number, sign: multiple.sign(), multiple: multiple.abs().decimal(), people: total.people }
}

// The lower this is, the more the sum gives away.
pub fn SmallGroup.rank(self) -> (Int, Bool) { (@people, not @is_exact) }

// The ceiling is also one on all the neighborhoods together that the sum counts at least as often.
fn SmallGroup.new(lowered: Lowered, total: Total, released: [Numbered]) -> SmallGroup {
  Lowered { id, sum } = lowered
  var terms: List<Term> = [Term(none, sum.multiples[released.size], total)]
  for at, earlier in released {
    multiple = sum.multiples.get(at) else continue
    terms.push(Term(earlier.number, multiple, earlier.total))
  }

  times = sum.weights[id]
  SmallGroup {
    terms: terms.sorted_by(term => -term.sign),
    leaves: sum.people.decimal(),
    times: times.decimal(),
    area: Set.of(sum.weights.filter((_, weight) => weight.compare(times) >= 0).keys()),
    people: sum.ceiling_on(id),
    is_exact: sum.weights.all((_, weight) => weight == times),
  }
}

// Adds a group for each lowered ceiling that the others don't already show. Each comes once, with
// the smallest first.
pub fn with_lowered(
  take groups: List<SmallGroup>,
  lowered: [Lowered],
  total: Total,
  released: [Numbered],
) -> List<SmallGroup> {
  claim if result.is_empty() { (old groups).is_empty() and lowered.is_empty() }

  for it in lowered {
    group = SmallGroup(it, total, released)
    if groups.any(other => other.area.has(it.id) and other.rank() <= group.rank()) { continue }
    groups.retain(other => other.area != group.area)
    groups.push(group)
  }

  groups.sorted_by(group => group.rank())
}

// A whole's breakdowns are checked separately, and several may find the same people.
pub fn without_repeats(groups: [SmallGroup]) -> List<SmallGroup> {
  claim result.is_empty() == groups.is_empty()

  var kept = List<SmallGroup>()
  for group in groups.sorted_by(it => it.rank()) {
    if not kept.any(other => other.who == group.who) { kept.push(group) }
  }

  kept
}
