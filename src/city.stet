// The map and the minimum, which anyone may see and an admin sets.
import calls { Edit, Seen }
import unicode
import extra/text_order
import server/backend { Staff, User }
import ../share/area { Area }
import ../share/map { Neighborhood, NeighborhoodName, Tile }
import ../share/same_name
import ./access
import ./state { Place, State }

pub type Minimum = state.Minimum

// The neighborhoods are in the order of their names.
pub data City { neighborhoods: List<Neighborhood>, minimum: Minimum }

fn City.new(db: State) -> City {
  City { neighborhoods: neighborhoods(db), minimum: db.minimum }
}

export query overview(_user: User?, db: State) -> City by anyone { City(db) }

// The same for the screen that edits it, which anyone else is turned away from.
export query for_admin(staff: Staff, db: State) -> City {
  access.check_admin(staff)
  City(db)
}

pub fn neighborhoods(db: State) -> List<Neighborhood> {
  places = db.neighborhoods.all().map(row => shown(row.key(), row.value()))
  places.sorted_by(place => unicode.name_key(place.name))
}

// A spreadsheet has Ward 2 before Ward 10, and a column that's pasted from one has to line up.
pub fn in_table_order(db: State) -> List<Neighborhood> {
  var places = neighborhoods(db)
  text_order.sort_by(edit places, place => same_name.key(place.name))
  places
}

fn shown(id: Int, place: Place) -> Neighborhood {
  Neighborhood { id, name: place.name, tile: place.tile }
}

export mutation set_minimum(staff: Staff, edit db: State, minimum: Edit<Minimum>) -> Minimum {
  access.check_admin(staff)
  db.minimum = minimum.over(db.minimum)
  db.minimum
}

export mutation add(staff: Staff, edit db: State, tile: Tile, name: NeighborhoodName) {
  access.check_admin(staff)
  db.last_neighborhood_id += 1
  save(edit db, Neighborhood { id: db.last_neighborhood_id, name, tile })
}

export mutation rename(
  staff: Staff,
  edit db: State,
  id: Int,
  name: Edit<NeighborhoodName>,
) -> NeighborhoodName {
  access.check_admin(staff)
  var place = find(db, id)
  place.name = name.over(place.name)
  save(edit db, place)
  place.name
}

export mutation move_to(staff: Staff, edit db: State, id: Int, tile: Tile) {
  access.check_admin(staff)
  save(edit db, Neighborhood { ..find(db, id), tile })
}

export mutation remove(staff: Staff, edit db: State, seen: Seen<Neighborhood>) {
  access.check_admin(staff)
  place = find(db, seen.value.id)
  seen.check_unchanged(place)
  if db.requests.all().values().any(request => request.mentions(place.id))
      or db.releases.all().values().any(release => release.total.area.has(place.id)) {
    fail calls.invalid(
      "{place.name} is part of a request or a release, so it has to stay on the map."
    )
  }

  db.neighborhoods.remove(place.id)
}

pub fn check_area(db: State, area: Area) {
  if area.is_empty() { fail calls.invalid("Choose at least one neighborhood.") }
  if area.any(id => not db.neighborhoods.has(id)) {
    fail calls.invalid("One of those neighborhoods has been removed from the map.")
  }
}

pub fn find(db: State, id: Int) -> Neighborhood {
  place = db.neighborhoods.get(id) else fail calls.not_found("That neighborhood has been removed.")
  shown(id, place)
}

fn save(edit db: State, place: Neighborhood) {
  // An earlier build let some twins through, and those can keep their names.
  (key, is_new) = (same_name.key(place.name), db.neighborhoods.get(place.id)?.name != place.name)
  for other in neighborhoods(db) {
    if other.id == place.id { continue }
    if other.tile == place.tile { fail calls.invalid("{other.name} is already on that tile.") }
    if is_new and same_name.key(other.name) == key {
      fail calls.invalid("{other.name} is already on the map.", field: "name")
    }
  }

  db.neighborhoods.put(place.id, Place { name: place.name, tile: place.tile })
}
