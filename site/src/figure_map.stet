// The analysts' map, which has a figure on each tile.
import icons { Icon }
import ../../src/city { City }
import ../../src/figures { Figure }
import ./honeycomb { Honeycomb }

pub view FigureMap(city: City, figures: [Figure]) {
  <Honeycomb label="Figures by neighborhood" tiles={city.neighborhoods.map(place => place.tile)}>
    view tile(spot) {
      place = city.neighborhoods.first_where(it => it.tile == spot) else return
      people = figures.first_where(it => it.neighborhood_id == place.id)?.people
      <div
        class="tile"
        class.few={people is some(n) and n < city.minimum}
        class.vacant={people is none}
      >
        <span>{place.name}</span>
        <b>{people?.with_commas() else "–"}</b>
      </div>
    }
  </Honeycomb>
}

pub view Confidential() {
  <p class="confidential"><Icon name={icons.eye_off}/>"Only analysts can see this"</p>
}
