import random
import ../share/area { Area }
import ./disclosure { Figures }
import ./helpers/areas { scattered_areas }
import ./helpers/solving { equations_for, weights_of }

fn sum_of(amounts: [Integer]) -> Integer {
  var sum = Integer.from_int(0)
  for amount in amounts { sum = sum.add(amount) }
  sum
}

// Whichever way the search ends, what it gives has to settle the question.
fn check_search(figures: Figures, areas: [Area], target: Int) {
  known = equations_for(areas)
  var search = Search(equations.sizes_of(figures), known), effort = Effort { left: 1_000_000_000 }
  for id in Set.of(areas.flat_map(area => area.keys())) {
    if search.raise(id, target, edit effort) is some(found) {
      weights = weights_of(known.multiples_for(found, edit effort), areas)
      value = sum_of(weights.map((it, weight) => weight.mul_int(figures[it])))
      expect weights.all((_, weight) => weight.sign() == 1)
      expect value.compare(weights[id].mul_int(target)) < 0

      // Nothing lower could be shown, since the search can get there.
      ceiling = divide(value, weights[id]).to_int() else panic("it's below the target")
      expect search.raise(id, ceiling, edit effort) is none
      check_guess(search.guess(), figures, areas, id, ceiling)
    } else {
      check_guess(search.guess(), figures, areas, id, target)
    }
  }
}

fn check_guess(guess: Guess, figures: Figures, areas: [Area], id: Int, least: Int) {
  scaled = Map.of(figures.keys(), it => (it, guess.scaled.get(it) else Integer.from_int(0)))
  expect guess.scale.sign() == 1 and scaled.all((_, people) => not people.negative)
  expect scaled[id].compare(guess.scale.mul_int(least)) >= 0
  for area in areas {
    expect sum_of(area.keys().map(it => scaled[it]))
      == guess.scale.mul_int(disclosure.people_in(figures, area))
  }
}

// Many of the figures are 0, which is where such a search can go in circles.
fn check_drawn(seed: u64, totals: Int, neighborhoods: Int) {
  var rng = random.new(seed), figures: Figures = Map()
  for id in 1..=neighborhoods { figures[id] = rng.below([1, 10, 30][rng.below(3)]) }
  check_search(figures, scattered_areas(edit rng, totals, neighborhoods), 10)
}

test "the search ends at figures that reach the target, or at the lowest ceiling" (seed: u64) {
  check_drawn(seed, Int(seed % 12), 12)
}

test "it does so when the numbers outgrow an Int" {
  set_time_limit(2m)
  check_drawn(1, 52, 56)
}
