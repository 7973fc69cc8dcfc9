// An area is a set of neighborhoods, by their ids. They needn't touch.
import ./map { Neighborhood }

pub type Area = Set<Int>

pub fn names(area: Area, city: [Neighborhood]) -> List<Text> {
  city.filter(place => area.has(place.id)).map(place => Text(place.name))
}
