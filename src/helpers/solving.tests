// What the tests of the equations and of the search share.
import big { Integer }
import ../../share/area { Area }
import ../equations { Amounts, Effort, Equations }

pub fn equations_for(areas: [Area]) -> Equations {
  var equations = Equations {}, effort = Effort { left: 1_000_000_000 }
  for at, area in areas { equations.add(at, area, edit effort) }
  equations
}

// How often these multiples of the areas count each neighborhood.
pub fn weights_of(multiples: Amounts, areas: [Area]) -> Amounts {
  var weights: Amounts = Map()
  for at, multiple in multiples {
    for id in areas[at] {
      weights[id] = multiple.add(weights.get(id) else Integer.from_int(0))
    }
  }

  weights.filter((_, weight) => not weight.is_zero())
}
