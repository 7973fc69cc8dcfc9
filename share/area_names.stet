// What an area is called. An answer keeps the naming that it was released with.
import ./area { Area }
import ./map { Neighborhood, NeighborhoodName }

pub data Named { id: Int, name: NeighborhoodName }

// The places are in the order of their names.
pub data Naming { places: List<Named>, is_whole_city: Bool }

pub fn Naming.new(area: Area, city: [Neighborhood]) -> Naming {
  places = city.filter(it => area.has(it.id)).map(it => Named { id: it.id, name: it.name })
  Naming { places, is_whole_city: places.size == city.size }
}

pub fn Naming.names(self) -> List<Text> { @places.map(place => Text(place.name)) }

pub const whole_city = "The whole city"

// What else a search finds the area by, even on a map so small that lists give all its names.
pub fn Naming.other_name(self) -> Text {
  if @is_whole_city { whole_city } else { "" }
}

// Today's map, with these names in place of today's.
pub fn Naming.on_map(self, city: [Neighborhood]) -> List<Neighborhood> {
  city.map(place => Neighborhood {
    ..place,
    name: @places.first_where(it => it.id == place.id)?.name else place.name,
  })
}
