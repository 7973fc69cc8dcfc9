// Maps of the city, with an area marked on them.
import ../../share/map { Neighborhood }
import ./honeycomb { Honeycomb }

pub view CityMap(city: [Neighborhood]) {
  <Honeycomb label="Map of the city" tiles={city.map(place => place.tile)}>
    view tile(spot) {
      place = city.first_where(it => it.tile == spot) else return
      <div class="tile"><span>{place.name}</span></div>
    }
  </Honeycomb>
}
