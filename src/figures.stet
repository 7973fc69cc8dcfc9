// The analysts' table, which has a count's confidential figure for each neighborhood.
import calls
import fields
import server/backend { Staff }
import ./access
import ./breakdowns { Link }
import ./city
import ./counts { CountDetails }
import ./disclosure { People }
import ./invariants
import ./state { State }

// A figure is locked once a published total includes it. An analyst can then mark it as wrong.
pub data Figure {
  key neighborhood_id: Int,
  name: Text,
  people: People?,
  is_locked: Bool,
  is_wrong: Bool = false,
}

pub Figure is fields.Fields

pub data Sheet { details: CountDetails, figures: List<Figure> }

// `was` is the figure that the analyst saw, and none is a blank.
pub data FigureChange { neighborhood_id: Int, was: People?, now: People? }

pub data CountProgress { key id: Text, details: CountDetails, entered: Int, link: Link? }

export query progress(staff: Staff, db: State) -> List<CountProgress> {
  all = access.breakdowns(staff, db)
  counts.all(db).map(count => CountProgress {
    id: count.id,
    details: count.details,
    entered: access.figures(staff, db, count.id).count((id, _) => db.neighborhoods.has(id)),
    link: breakdowns.link_of(db, all, count.id),
  })
}

export query sheet(staff: Staff, db: State, count_id: Text) -> Sheet {
  Sheet { details: CountDetails(counts.find(db, count_id)), figures: listed(staff, db, count_id) }
}

pub fn listed(staff: Staff, db: State, count_id: Str) -> List<Figure> {
  (figures, locked) = (access.figures(staff, db, count_id), db.published_neighborhoods(count_id))
  wrong = access.marked_wrong(staff, db, count_id)
  city.in_table_order(db).map(place => Figure {
    neighborhood_id: place.id,
    name: place.name,
    people: figures.get(place.id),
    is_locked: locked.has(place.id),
    is_wrong: wrong.has(place.id),
  })
}

// A paste changes many figures. If one of them is refused, none is saved. Returns how many were
// changed, which leaves out any that already had their new value.
export mutation enter(
  staff: Staff,
  edit db: State,
  count_id: Text,
  changes: List<FigureChange>,
) -> Int {
  // So nobody but an analyst can tell that it has happened (privacy.stet).
  claim db.differs_only_in_figures(old db)

  _ = counts.find(db, count_id)
  var figures = access.figures(staff, db, count_id), changed = 0
  locked = db.published_neighborhoods(count_id)
  spec saved = figures
  for change in changes {
    invariant every place in locked { figures.get(place) == saved.get(place) }

    id = change.neighborhood_id
    name = city.find(db, id).name
    if figures.get(id) == change.now { continue }
    if locked.has(id) {
      fail calls.invalid("{name} is part of a published total, so its figure can't change.")
    }

    if figures.get(id) != change.was {
      fail calls.invalid("Someone has just changed the figure for {name}, so nothing was saved.")
    }

    if change.now is some(people) { figures[id] = people } else { _ = figures.swap_remove(id) }
    changed += 1
  }

  proof invariants.released_totals_stand(db, count_id, saved, figures)
  db.put_figures(count_id, figures)
  breakdowns.check_sums(staff, db, count_id)
  changed
}

// A locked figure can't be corrected, so this is how an analyst warns of it.
export mutation set_wrong(
  staff: Staff,
  edit db: State,
  count_id: Text,
  neighborhood_id: Int,
  is_wrong: Bool,
) {
  // It changes no figure or answer, and nobody but an analyst can tell that it has happened.
  claim db.differs_only_in_marks(old db)
  claim if succeeds {
    every id: Int {
      access.marked_wrong(staff, db, count_id).has(id)
        == if id == neighborhood_id {
          is_wrong
        } else {
          access.marked_wrong(staff, old db, count_id).has(id)
        }
    }
  }

  _ = counts.find(db, count_id)
  name = city.find(db, neighborhood_id).name
  if not db.published_neighborhoods(count_id).has(neighborhood_id) {
    fail calls.invalid("The figure for {name} isn't locked, so it can be corrected instead.")
  }

  var marked = access.marked_wrong(staff, db, count_id)
  if is_wrong { marked.add(neighborhood_id) } else { _ = marked.swap_remove(neighborhood_id) }
  db.put_marks(count_id, marked)
}
