// The analysts' maps, which have a figure on each tile.
import icons { Icon }
import ../../share/area { Area }
import ../../share/map { Neighborhood }
import ../../src/city { City }
import ../../src/figures { Figure }
import ./honeycomb { Honeycomb }

fn figure_for(place: Neighborhood, figures: [Figure]) -> Int? {
  figures.first_where(figure => figure.neighborhood_id == place.id)?.people
}

// Highlights the figures that are below the minimum, or missing.
pub view FigureMap(city: City, figures: [Figure]) {
  <Honeycomb label="Figures by neighborhood" tiles={city.neighborhoods.map(place => place.tile)}>
    view tile(spot) {
      place = city.neighborhoods.first_where(it => it.tile == spot) else return
      people = figure_for(place, figures)
      <div
        class="tile"
        class.few={people is some(n) and n < city.minimum}
        class.vacant={people is none}
      >
        <span>{place.name}</span>
        <b>{people?.with_commas() else "–"}</b>
      </div>
    }
  </Honeycomb>
}

// Shows a request's `area`, what an offer has `added`, and which neighborhoods would be `exposed`.
pub view ReviewMap(
  city: [Neighborhood],
  figures: [Figure],
  area: Area,
  added: Area,
  exposed: Area,
  is_open: Bool,
  on.pick: Int,
) {
  <Honeycomb label="Figures by neighborhood" tiles={city.map(place => place.tile)}>
    view tile(spot) {
      place = city.first_where(it => it.tile == spot) else return
      <button
        class="tile"
        class.chosen={area.has(place.id)}
        class.added={added.has(place.id)}
        class.exposed={exposed.has(place.id)}
        aria-pressed={area.has(place.id) or added.has(place.id)}
        disabled={area.has(place.id) or not is_open}
        on.click={on.pick(place.id)}
      >
        <span>{place.name}</span>
        <b>{figure_for(place, figures)?.with_commas() else "–"}</b>
      </button>
    }
  </Honeycomb>
  <ul class="legend">
    <li class="chosen">"Asked for"</li>
    <li class="added">"Added for an offer"</li>
    <li class="exposed">"Would be exposed"</li>
  </ul>
}

pub view Confidential() {
  <p class="confidential"><Icon name={icons.eye_off}/>"Only analysts can see this"</p>
}
