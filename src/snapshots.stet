// The map and a count's description can be edited, so each release has a snapshot of how they were.
import ../share/area { Area }
import ../share/area_names { Naming }
import ../share/map { Neighborhood }
import ./city
import ./counts
import ./saved_request { Request }
import ./state { Description, State }

pub data Wording { description: Description, naming: Naming }

// Ids only go up, so a neighborhood with a higher one than `last_neighborhood_id` was added later.
pub data Snapshot { wording: Wording, last_neighborhood_id: Int }

// What an answer would say if it were released now.
pub fn wording_now(db: State, count_id: Str, area: Area) -> Wording {
  description = counts.saved(db, count_id).description
  Wording { description, naming: Naming(area, city.neighborhoods(db)) }
}

pub fn save(edit db: State, number: Int, count_id: Str, area: Area) {
  wording = wording_now(db, count_id, area)
  db.snapshots.insert(number, Snapshot { wording, last_neighborhood_id: db.last_neighborhood_id })
}

// An earlier build saved releases without snapshots. They get theirs as the server starts, before
// anything can be edited, so all of that build's neighborhoods count as there from the start.
pub fn save_missing(edit db: State) {
  for (number, release) in db.releases.all().to_list() {
    if not db.snapshots.has(number) { save(edit db, number, release.count_id, release.total.area) }
  }
}

pub fn of_release(db: State, number: Int) -> Snapshot {
  db.snapshots.get(number) else panic("every release has a snapshot")
}

// A request goes by today's `places` until it's answered, and by its answer's names from then on.
pub fn naming_for(db: State, places: [Neighborhood], request: Request) -> Naming {
  :answered(number) = request.status else return Naming(request.area, places)
  of_release(db, number).wording.naming
}
