// The things that the office counts, such as grant recipients. Anyone may read this list, and
// analysts keep it.
import calls { Edit }
import unicode
import server/backend { Staff, Tx, User }
import ../share/same_name
import ./state { Count, CountTitle, Description, State }

pub data CountDetails { title: CountTitle, description: Description = "", is_open: Bool = true }
pub data ListedCount { key id: Text, details: CountDetails }

pub fn CountDetails.new(count: Count) -> CountDetails {
  CountDetails { title: count.title, description: count.description, is_open: count.is_open }
}

pub fn find(db: State, id: Str) -> Count {
  db.counts.get(id) else fail calls.not_found("There's no such count.")
}

// For an id that's been saved, and not one that a caller sent.
pub fn saved(db: State, id: Str) -> Count {
  db.counts.get(id) else panic("a count is never removed")
}

pub fn title_of(db: State, id: Str) -> Text { saved(db, id).title }

// In the order of their titles.
pub fn all(db: State) -> List<ListedCount> {
  counts =
    db.counts.all().map(row => ListedCount { id: row.key(), details: CountDetails(row.value()) })
  counts.sorted_by(count => unicode.name_key(count.details.title))
}

export query list(_user: User?, db: State) -> List<ListedCount> by anyone { all(db) }

export mutation add(_: Staff, edit db: State, edit tx: Tx, details: CountDetails) -> Text {
  id = tx.new_id()
  db.counts.insert(id, checked(db, id, details))
  id
}

export mutation update(
  _: Staff,
  edit db: State,
  id: Text,
  change: Edit<CountDetails>,
) -> CountDetails {
  was = find(db, id)
  details = change.over(CountDetails(was))
  if details.title != was.title and not db.releases_of(id).is_empty() {
    fail calls.invalid(
      "Totals have been published under this title, so it can't change.",
      field: "title",
    )
  }

  db.counts.put(id, checked(db, id, details))
  details
}

// Releases are only compared within a count, so a second copy of one would get around the check.
// An earlier build let some twins through, and those can keep their titles.
fn checked(db: State, id: Str, details: CountDetails) -> Count {
  CountDetails { title, description, is_open } = details
  (key, is_new) = (same_name.key(title), db.counts.get(id)?.title != title)
  if is_new and all(db).any(other => other.id != id and same_name.key(other.details.title) == key) {
    fail calls.invalid("There's already a count with that title.", field: "title")
  }

  Count { title, description, is_open }
}
