// An analyst's steps with counts, their figures and their links.
import calls { Edit, Seen }
import server/scenarios { TestClient }
import ../breakdowns { BreakdownName, Placing }
import ../counts { CountDetails }
import ../disclosure { People }
import ../figures { FigureChange }
import ../state { Description }

// Adds a count that has these figures for Alder, Birch and so on, and returns its id.
pub fn add_count(analyst: TestClient, title: Str, people: [Int]) -> Text {
  id = analyst.send(Server.counts.add(CountDetails { title }))
  var changes = List<FigureChange>()
  for i, figure in people { changes.push(change(i + 1, none, figure)) }

  enter(analyst, id, changes)
  id
}

pub fn describe(analyst: TestClient, id: Str, description: Description) {
  was = copy analyst.send(Server.figures.sheet(id)).details
  _ = analyst.send(Server.counts.update(id, Edit.of(was, CountDetails { ..was, description })))
}

pub fn change(neighborhood_id: Int, was: People?, now: People?) -> FigureChange {
  FigureChange { neighborhood_id, was, now }
}

pub fn enter(analyst: TestClient, count_id: Str, changes: [FigureChange]) {
  _ = analyst.send(Server.figures.enter(count_id, changes))
}

pub fn saved_figures(analyst: TestClient, id: Str) -> List<People?> {
  analyst.send(Server.figures.sheet(id)).figures.map(figure => figure.people)
}

// ## Links

pub fn placing_of(analyst: TestClient, count_id: Str) -> Placing {
  analyst.send(Server.breakdowns.of_count(count_id)).placing
}

pub fn link_part(analyst: TestClient, part_id: Str, whole_id: Str, name: BreakdownName = "By age") {
  analyst.send(Server.breakdowns.link(Seen.of(placing_of(analyst, part_id)), whole_id, name))
}

pub fn unlink_part(analyst: TestClient, part_id: Str) {
  analyst.send(Server.breakdowns.unlink(Seen.of(placing_of(analyst, part_id))))
}

pub fn set_covering(analyst: TestClient, whole_id: Str, covers_everyone: Bool = true) {
  analyst.send(Server.breakdowns.set_covers_everyone(whole_id, "By age", covers_everyone))
}

// Adds a count that has these figures, as a part of the whole, and returns its id.
pub fn add_part(
  analyst: TestClient,
  whole_id: Str,
  title: Str,
  people: [Int],
  name: BreakdownName = "By age",
) -> Text {
  id = add_count(analyst, title, people)
  link_part(analyst, id, whole_id, name: name)
  id
}
