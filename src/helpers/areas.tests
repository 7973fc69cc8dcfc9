// Areas and their totals, for tests that need no server.
import random
import ../../share/area { Area }
import ../disclosure { Figures, Total }

// A generated area is a mask, whose lowest bit is for neighborhood 1.
pub fn area_of(mask: Int) -> Area {
  require 0 <= mask < 128

  Set.of([1, 2, 3, 4, 5, 6, 7].filter(id => (mask >> (id - 1)) & 1 == 1))
}

// Areas that each have about half of the neighborhoods from 1 to `last_id`.
pub fn scattered_areas(edit rng: random.Rng, how_many: Int, last_id: Int) -> List<Area> {
  ids = List.filled_by(last_id, at => at + 1)
  List.filled_by(how_many, _ => Set.of(ids.filter(_ => rng.below(2) == 0)))
}

pub fn total_in(figures: Figures, area: Area) -> Total {
  disclosure.total_for(figures, area) else panic("a figure is missing")
}
