// The tests behind `State.invariants`, which say how the saved rows agree with one another. They look
// at the rows that a change has touched, and at all of them when a new build first starts.
import ./state { State }

pub fn are_released_areas_on_map(before: State, after: State) -> Bool {
  after.releases.all_changes(before.releases, (_, _, saved) => {
    release = saved else return true
    release.total.area.all(id => after.neighborhoods.has(id))
  }) and after.neighborhoods.all_changes(before.neighborhoods, (id, _, place) => {
    place is not none or after.releases.all().values().all(it => not it.total.area.has(id))
  })
}
