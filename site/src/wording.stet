// Phrases that several screens use.
import ../../share/area { Area }
import ../../share/area_names { Naming, whole_city }
import ../../share/map { Neighborhood }

pub fn people(number: Int) -> Text {
  if number == 1 { "1 person" } else { "{number.with_commas()} people" }
}

pub fn will_block(requests: Int) -> Text {
  "Releasing it will block {requests.with_noun("other open request", "other open requests")}."
}

// Names every neighborhood, as in "Alder, Birch and Cedar".
pub fn in_full(naming: Naming) -> Text { listed(naming.names()) }

// The same, but short enough for a row of a list.
pub fn in_short(naming: Naming) -> Text {
  all = naming.names()
  if all.size <= 4 { return listed(all) }
  if naming.is_whole_city { return whole_city }
  "{all[..3].join(", ")} and {all.size - 3} more"
}

// These two go by today's names, so they aren't for an answer.
pub fn all_of(area: Area, city: [Neighborhood]) -> Text { in_full(Naming(area, city)) }
pub fn summary(area: Area, city: [Neighborhood]) -> Text { in_short(Naming(area, city)) }

// Names every neighborhood of an answer, and says which have been renamed since.
pub fn with_new_names(naming: Naming, city: [Neighborhood]) -> Text {
  listed(naming.places.map(place => {
    now = city.first_where(it => it.id == place.id)?.name else place.name
    if now == place.name { "{place.name}" } else { "{place.name} (now called {now})" }
  }))
}

pub fn listed(items: [Text]) -> Text {
  last = items.last() else return ""
  if items.size == 1 { last } else { "{items[..items.size - 1].join(", ")} and {last}" }
}
