// An area is a set of neighborhoods, by their ids. They needn't touch.
import ./map { Neighborhood }

pub type Area = Set<Int>

// An admin may remove a neighborhood while someone has it picked.
pub fn still_on_map(area: Area, city: [Neighborhood]) -> Area {
  area.filter(id => city.any(place => place.id == id))
}

// Whether the first area has all of the second, and more.
pub fn is_wider(wider: Area, area: Area) -> Bool {
  // The store's rule and the code both call this, so only this claim would notice a mistake in it.
  claim if result {
    (every id in area { wider.has(id) }) and wider.size > area.size
  }

  wider.size > area.size and wider.has_all(area)
}

pub fn toggled(take area: Area, id: Int) -> Area {
  if not area.swap_remove(id) { area.add(id) }
  area
}
