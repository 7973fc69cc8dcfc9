// Maps of the city, with an area marked on them.
import ../../share/area { Area }
import ../../share/map { Neighborhood }
import ./honeycomb { Frame, Honeycomb }

// `added` is the part of an offer that wasn't asked for.
pub view AreaMap(city: [Neighborhood], area: Area, added: Area = Set()) {
  <Honeycomb label="Map of the area" tiles={city.map(place => place.tile)}>
    view tile(spot) {
      place = city.first_where(it => it.tile == spot) else return
      <div class="tile" class.chosen={area.has(place.id)} class.added={added.has(place.id)}>
        {place.name}
      </div>
    }
  </Honeycomb>
}

// `on.pick` is given the id of the neighborhood that was pressed.
pub view AreaPicker(label: Str, city: [Neighborhood], area: Area, on.pick: Int) {
  <Honeycomb label={label} tiles={city.map(place => place.tile)}>
    view tile(spot) {
      place = city.first_where(it => it.tile == spot) else return
      <button
        type="button"
        class="tile"
        class.chosen={area.has(place.id)}
        aria-pressed={area.has(place.id)}
        on.click={on.pick(place.id)}
      >
        {place.name}
      </button>
    }
  </Honeycomb>
}

// A thumbnail, which goes beside the area's names. A tile is 2 units wide, and rows are 1.73 apart.
pub view MiniMap(city: [Neighborhood], area: Area, added: Area = Set()) {
  live frame = Frame.around(city.map(place => place.tile))

  <svg
    class="mini-map"
    viewBox="0 0 {@frame.width} {F64(@frame.height) * 1.73 + 0.58}"
    aria-hidden="true"
  >
    for place in city {
      (x, y) = (place.tile.half_steps() - @frame.left, F64(place.tile.row - @frame.top) * 1.73)
      <path
        d="M{x + 1} {y + 0.1} l.9 .52 v1.06 l-.9 .52 l-.9 -.52 v-1.06 z"
        class.chosen={area.has(place.id)}
        class.added={added.has(place.id)}
      />
    }
  </svg>
}
