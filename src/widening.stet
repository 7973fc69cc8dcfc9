// Suggests wider areas that could be published in place of one that can't.
import ../share/area { Area, is_wider }
import ../share/map { Neighborhood }
import ./assessment { Assessment, Ledger }
import ./disclosure

const most_suggestions = 3

// The smallest come first, apart from those that have a caution, which come last.
pub fn suggestions(ledger: Ledger, city: [Neighborhood], area: Area) -> List<Assessment> {
  var areas = List<Area>()
  nearby = nearest_first(city, area).filter(((id, _)) => ledger.figures.has(id))
  order = nearby.map(((id, _)) => id)

  // Each of the closest neighborhoods gets a turn at being the first that's added.
  for (first, distance) in nearby {
    if distance > nearby[0].1 { break }
    if grow_until_safe(ledger, area, first, order) is some(wider) and not areas.has(wider) {
      areas.push(wider)
    }
  }

  if smallest_published_around(ledger, area) is some(wider) and not areas.has(wider) {
    areas.push(wider)
  }

  areas.sort_by(wider => wider.size)
  var effort = assessment.effort_allowed()
  findings = ledger.judge_each(areas, edit effort)
  var best = List.filled_by(areas.size, at => at)
  best.sort_by(at => not findings[at].cautions.is_empty())
  best.truncate(most_suggestions)
  ledger.assess_each(best.map(at => areas[at]))
}

// The id of each neighborhood outside the area, and how far from it that is.
fn nearest_first(city: [Neighborhood], area: Area) -> List<(Int, Int)> {
  inside = city.filter(place => area.has(place.id))
  outside = city.filter(place => not area.has(place.id))
  distances =
    outside.map(place => (place.id, inside.map(it => it.tile.distance_to(place.tile)).min() else 0))
  distances.sorted_by(((_, distance)) => distance)
}

fn grow_until_safe(ledger: Ledger, area: Area, first: Int, others: [Int]) -> Area? {
  var wider = copy area
  for id in [first] + others {
    wider.add(id)
    if ledger.allows(try disclosure.total_for(ledger.figures, wider)) { return wider }
  }

  none
}

fn smallest_published_around(ledger: Ledger, area: Area) -> Area? {
  published = ledger.released.map(earlier => earlier.total.area)
  published.filter(wider => is_wider(wider, area)).min_by(wider => wider.size)
}
