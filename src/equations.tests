import random
import ./helpers/areas { scattered_areas }
import ./helpers/solving { equations_for, weights_of }

fn check_solved(equations: Equations, areas: [Area]) {
  for id, row in equations.rows {
    expect weights_of(row.multiples, areas) == row.weights and row.weights[id].sign() == 1
    expect equations.rows.count((_, other) => other.weights.has(id)) == 1
  }
}

test "a ring of three totals is solved, and a fourth that follows from them adds nothing" {
  equations = equations_for([Set.of([1, 2]), Set.of([2, 3]), Set.of([1, 3]), Set.of([1, 2, 3])])
  var effort = Effort { left: 100 }
  multiples = equations.multiples_for(Map.of([1], id => (id, Integer.from_int(1))), edit effort)
  expect equations.rows.size == 3
  expect [0, 1, 2, 3].map(at => multiples.get(at)?.to_int()) == [some(1), some(-1), some(1), none]
}

test "each row is the sum of totals that it says it is" (seed: u64) {
  var rng = random.new(seed)
  areas = scattered_areas(edit rng, rng.below(12), 8)
  check_solved(equations_for(areas), areas)
}

test "numbers that outgrow an Int stay exact" {
  var rng = random.new(1)
  areas = scattered_areas(edit rng, 55, 56)
  equations = equations_for(areas)
  expect equations.rows.any((id, row) => row.weights[id].to_int() is none)
  check_solved(equations, areas)
}

test "it gives up when the effort runs out" {
  var equations = equations_for([Set.of([1, 2])]), effort = Effort { left: 1 }
  expect equations.add(1, Set.of([1, 3]), edit effort) fails TooHard {}
}
