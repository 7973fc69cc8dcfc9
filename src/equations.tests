import random

pub fn equations_for(areas: [Area]) -> Equations {
  var equations = Equations {}, effort = Effort { left: 1_000_000_000 }
  for at, area in areas { equations.add(at, area, edit effort) }
  equations
}

// Areas that each have about half of the neighborhoods from 1 to `last_id`.
pub fn scattered_areas(edit rng: random.Rng, how_many: Int, last_id: Int) -> List<Area> {
  ids = List.filled_by(last_id, at => at + 1)
  List.filled_by(how_many, _ => Set.of(ids.filter(_ => rng.below(2) == 0)))
}

// How often these multiples of the areas count each neighborhood.
pub fn weights_of(multiples: Amounts, areas: [Area]) -> Amounts {
  var weights: Amounts = Map()
  for at, multiple in multiples {
    for id in areas[at] {
      weights[id] = multiple.add(weights.get(id) else Integer.from_int(0))
    }
  }

  weights.filter((_, weight) => not weight.is_zero())
}

fn check_solved(equations: Equations, areas: [Area]) {
  for id, row in equations.rows {
    expect weights_of(row.multiples, areas) == row.weights and row.weights[id].sign() == 1
    expect equations.rows.count((_, other) => other.weights.has(id)) == 1
  }
}

test "a ring of three totals is solved, and a fourth that follows from them adds nothing" {
  equations = equations_for([Set.of([1, 2]), Set.of([2, 3]), Set.of([1, 3]), Set.of([1, 2, 3])])
  var effort = Effort { left: 100 }
  multiples = equations.multiples_for(Map.of([1], id => (id, Integer.from_int(1))), edit effort)
  expect equations.rows.size == 3
  expect [0, 1, 2, 3].map(at => multiples.get(at)?.to_int()) == [some(1), some(-1), some(1), none]
}

test "each row is the sum of totals that it says it is" (seed: u64) {
  var rng = random.new(seed)
  areas = scattered_areas(edit rng, rng.below(12), 8)
  check_solved(equations_for(areas), areas)
}

test "numbers that outgrow an Int stay exact" {
  var rng = random.new(1)
  areas = scattered_areas(edit rng, 55, 56)
  equations = equations_for(areas)
  expect equations.rows.any((id, row) => row.weights[id].to_int() is none)
  check_solved(equations, areas)
}

test "it gives up when the effort runs out" {
  var equations = equations_for([Set.of([1, 2])]), effort = Effort { left: 1 }
  expect equations.add(1, Set.of([1, 3]), edit effort) fails TooHard {}
}
