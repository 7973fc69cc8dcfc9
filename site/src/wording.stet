// Phrases that several screens use.
import ../../share/area { Area, names }
import ../../share/map { Neighborhood }

pub fn people(number: Int) -> Text {
  if number == 1 { "1 person" } else { "{number.with_commas()} people" }
}

// Names every neighborhood, as in "Alder, Birch and Cedar".
pub fn all_of(area: Area, city: [Neighborhood]) -> Text { listed(names(area, city)) }

// The same, but short enough for a row of a list.
pub fn summary(area: Area, city: [Neighborhood]) -> Text {
  all = names(area, city)
  if all.size <= 4 { return listed(all) }
  if all.size == city.size { return "The whole city" }
  "{all[..3].join(", ")} and {all.size - 3} more"
}

fn listed(items: [Text]) -> Text {
  last = items.last() else return ""
  if items.size == 1 { last } else { "{items[..items.size - 1].join(", ")} and {last}" }
}
