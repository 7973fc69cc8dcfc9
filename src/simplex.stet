// Looks for other figures that would give the same totals, with enough people in one neighborhood.
// If there are none, it ends at a sum of the totals that shows why. This is the simplex method.
import big { Integer }
import ./equations { Amounts, divide, Effort, Equations, gcd, Row, Sizes }
import ./evidence { Guess }

// A neighborhood that no row is solved for has its real figure, or none if it's been `emptied`.
// The rows then say how many people the rest have. Each search begins with the rows at `start`,
// since the one before it leaves them longer.
pub type Search { figures: Sizes, start: Equations, solved: Equations, emptied: Set<Int> = Set() }

// The search only needs the weights, and it's several times quicker without the multiples.
pub fn Search.new(figures: Sizes, known: Equations) -> Search {
  var solved = Equations {}
  for id, row in known.rows { solved.rows[id] = Row { weights: row.weights } }
  Search { figures, start: solved, solved }
}

// Moves people into the neighborhood, which is in one of the totals, until it has the target. If
// it can't have that many, this returns the weights of a sum that gives its ceiling.
pub fn Search.raise(edit self, id: Int, target: Int, edit effort: Effort) -> Amounts? {
  @emptied.clear()
  effort.spend(@start.rows.keys().sum(it => @start.rows[it].weights.size))
  @solved = copy @start
  if not @solved.rows.has(id) {
    was = @solved.rows.keys().first_where(it => @solved.rows[it].weights.has(id))
    @solved.exchange(was else panic("it's in a total"), id, edit effort)
  }

  var is_stuck = false
  while @scaled_people(id).compare(@solved.rows[id].weights[id].mul_int(target)) < 0 {
    weights = @solved.rows[id].weights
    movable = weights.filter((other, weight) => {
      other != id and (weight.negative or (@figures[other] > 0 and not @emptied.has(other)))
    })

    effort.spend(@solved.rows.size * movable.size / 8)

    // The steepest usually gains most. After a move that gains nothing, taking the lowest id, here
    // and in a tie between limits, keeps the search from going in circles (Bland's rule).
    other =
      (if is_stuck { movable.keys().min() } else { @steepest(movable) }) else return copy weights
    is_stuck = not @move(other, is_filling: movable[other].negative, edit effort)
  }

  none
}

// The one that gains most for how far it moves the others. That's only a guide, so floats will do.
fn Search.steepest(self, gains: Amounts) -> Int? {
  var distances = Map.of(gains.keys(), id => (id, 1.0))
  for id, row in @solved.rows {
    own = roughly(row.weights[id])
    for other, edit distance in distances {
      step = roughly(row.weights.get(other) else continue) / own
      distance += step * step
    }
  }

  gains.keys().max_by(id => roughly(gains[id]).abs() / distances[id].sqrt())
}

fn roughly(number: Integer) -> F64 { number.to_float() else 1e308 }

// Fills or drains the neighborhood until it or another is empty. Returns whether anyone moved.
fn Search.move(edit self, id: Int, is_filling: Bool, edit effort: Effort) -> Bool {
  effort.spend(@solved.rows.size * @emptied.size / 4)
  var first: Limit? = if is_filling {
    none
  } else {
    Limit { id, people: Integer.from_int(@figures[id]), rate: Integer.from_int(1) }
  }

  for other, row in @solved.rows {
    weight = row.weights.get(id) else continue
    if weight.negative == is_filling { continue }
    limit = Limit { id: other, people: @scaled_people(other), rate: weight.abs() }
    if first?.is_before(limit) != true { first = limit }
  }

  empty = first else panic("a total limits each of its neighborhoods")
  if empty.id != id { @solved.exchange(empty.id, id, edit effort) }
  _ = @emptied.swap_remove(id)
  @emptied.add(empty.id)
  not empty.people.is_zero()
}

// A neighborhood that a move empties after `people / rate` steps.
type Limit { id: Int, people: Integer, rate: Integer }

fn Limit.is_before(self, other: Limit) -> Bool {
  (@people.mul(other.rate).compare(other.people.mul(@rate)), @id) < (0, other.id)
}

// The people in a neighborhood that's solved for, times its weight in its own row.
fn Search.scaled_people(self, id: Int) -> Integer {
  weights = @solved.rows[id].weights
  var people = weights[id].mul_int(@figures[id])
  for other in @emptied {
    if weights.get(other) is some(weight) { people = people.add(weight.mul_int(@figures[other])) }
  }

  people
}

pub fn Search.has_moved(self) -> Bool { not @emptied.is_empty() }

// The figures that the search has come to.
pub fn Search.guess(self) -> Guess {
  moved = @solved.rows.keys().filter(id => @emptied.any(it => @solved.rows[id].weights.has(it)))
  var scale = Integer.from_int(1)
  for id in moved {
    weight = @solved.rows[id].weights[id]
    scale = scale.mul(divide(weight, gcd(scale, weight)))
  }

  var scaled: Amounts = Map()
  for id, people in @figures {
    if not @emptied.has(id) { scaled[id] = scale.mul_int(people) }
  }

  for id in moved {
    scaled[id] = @scaled_people(id).mul(divide(scale, @solved.rows[id].weights[id]))
  }

  Guess { scaled, scale }
}
