// Each total is an equation about the figures, and this solves them as far as they go. The numbers
// are exact, and on a full map they outgrow an Int.
import big { Integer }
import ../share/area { Area }
import ./disclosure { Figures }

// Whole numbers by a neighborhood's id or a total's position. A zero is left out.
pub type Amounts = Map<Int, Integer>

// The real figures. Unlike one that's entered, a pool's may be of any size (pools.stet).
pub type Sizes = Map<Int, Int>

pub fn sizes_of(figures: Figures) -> Sizes { Map.of(figures.keys(), id => (id, Int(figures[id]))) }

// Taking each total by its `multiples` counts each neighborhood by its `weights`.
pub data Row { weights: Amounts, multiples: Amounts = Map() }

// Each row is under the neighborhood that it's solved for. It counts that one positively, and no
// other row counts it at all. The `figures` only guide which one that is.
pub data Equations { rows: Map<Int, Row> = Map(), figures: Sizes = Map() }

// How much more arithmetic may be done. This is counted and not timed, so that a review and the
// release that follows it come to the same answer.
pub data Effort { left: Int }
pub type TooHard {}

pub fn Effort.spend(edit self, steps: Int) {
  @left -= steps
  if @left < 0 { fail TooHard {} }
}

// Adds the total that's at this position. One that follows from the others changes nothing.
pub fn Equations.add(edit self, at: Int, area: Area, edit effort: Effort) {
  one = Integer.from_int(1)
  weights = Map.of(area.keys().sorted(), id => (id, one))
  if @remainder(Row { weights }, edit effort).weights.is_empty() { return }
  row = @remainder(Row { weights, multiples: Map.of([at], it => (it, one)) }, edit effort)
  @solve_for(@best_to_solve_for(row), row, edit effort)
}

// The search is quickest if that one has many people to give up, and few other rows have to change.
fn Equations.best_to_solve_for(self, row: Row) -> Int {
  best = row.weights.keys().max_by(id => {
    (F64(@figures.get(id) else 0) + 0.1) / F64(1 + @rows.count((_, other) => other.weights.has(id)))
  })

  best else panic("the row counts a neighborhood")
}

// Solves the row that's under `was` for another of its neighborhoods.
pub fn Equations.exchange(edit self, was: Int, id: Int, edit effort: Effort) {
  @solve_for(id, @rows.swap_remove(was) else panic("no row is solved for that"), edit effort)
}

// The smallest multiples of the totals that count the neighborhoods in these proportions.
pub fn Equations.multiples_for(self, weights: Amounts, edit effort: Effort) -> Amounts {
  var row = @remainder(Row { weights }, edit effort)
  row.negate()
  row.multiples
}

// What's left of the row when it counts no neighborhood that's been solved for.
fn Equations.remainder(self, take row: Row, edit effort: Effort) -> Row {
  for id in row.weights.keys() {
    if @rows.get(id) is some(solved) { row.cancel(id, solved, edit effort) }
  }

  row
}

fn Equations.solve_for(edit self, id: Int, take row: Row, edit effort: Effort) {
  if row.weights[id].negative { row.negate() }
  for _, edit other in @rows {
    if other.weights.has(id) { other.cancel(id, row, edit effort) }
  }

  @rows[id] = row
}

fn Row.negate(edit self) {
  for _, edit weight in @weights { weight = weight.neg() }
  for _, edit multiple in @multiples { multiple = multiple.neg() }
}

// Subtracts enough of the other row, which counts the neighborhood positively, to leave it out.
fn Row.cancel(edit self, id: Int, other: Row, edit effort: Effort) {
  (keep, remove) = (copy other.weights[id], copy @weights[id])
  subtract(edit @weights, keep, other.weights, remove)
  subtract(edit @multiples, keep, other.multiples, remove)
  effort.spend((@weights.size + @multiples.size) * keep.magnitude.limbs.size)

  divisor = common_divisor(@multiples, common_divisor(@weights, Integer.from_int(0)))
  if divisor.to_int() == 1 { return }
  for _, edit weight in @weights { weight = divide(weight, divisor) }
  for _, edit multiple in @multiples { multiple = divide(multiple, divisor) }
}

// Works out `amounts * keep - others * remove`.
fn subtract(edit amounts: Amounts, keep: Integer, others: Amounts, remove: Integer) {
  if keep.to_int() != 1 {
    for _, edit amount in amounts { amount = amount.mul(keep) }
  }

  for at, other in others {
    edit amount = amounts.get_or_insert(at, Integer.from_int(0))
    amount = amount.sub(other.mul(remove))
    if amount.is_zero() { _ = amounts.swap_remove(at) }
  }
}

fn common_divisor(amounts: Amounts, take divisor: Integer) -> Integer {
  for _, amount in amounts {
    if divisor.to_int() == 1 { break }
    divisor = gcd(amount, divisor)
  }

  divisor
}

pub fn gcd(a: Integer, b: Integer) -> Integer { a.magnitude.gcd(b.magnitude).to_integer() }

// Rounds down.
pub fn divide(number: Integer, divisor: Integer) -> Integer {
  (number.div_rem_floor(divisor) else panic("a divisor is never zero")).quotient
}
