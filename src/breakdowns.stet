// How analysts link counts as parts of a whole. Nobody else can tell that they have.
import calls { Seen }
import fields
import unicode
import server/backend { Staff }
import ../share/same_name
import ./access
import ./city
import ./counts
import ./disclosure { People }
import ./gap { Gap }
import ./saved_breakdown { Breakdown }
import ./state { State }

pub type BreakdownName = saved_breakdown.BreakdownName

pub data Link { whole_id: Text, whole: Text, breakdown: Text }

// Returns none unless the count is a part.
pub fn link_of(db: State, all: [Breakdown], count_id: Str) -> Link? {
  saved_breakdown.with_part(all, count_id).map(it => Link {
    whole_id: it.whole_id,
    whole: counts.title_of(db, it.whole_id),
    breakdown: it.name,
  })
}

// What linking or unlinking a count depends on. Once it `has_release`, a link can't be undone.
pub data Placing { key count_id: Text, link: Link?, has_release: Bool }

fn Placing.new(staff: Staff, db: State, count_id: Str) -> Placing {
  _ = counts.find(db, count_id)
  link = link_of(db, access.breakdowns(staff, db), count_id)
  Placing { count_id, link, has_release: not db.releases_of(count_id).is_empty() }
}

// A count that another could be a part of, and the names of the breakdowns that it has.
pub data Whole { key id: Text, title: Text, breakdowns: List<Text> }

pub data Part { key id: Text, title: Text }

// One neighborhood's figures, where none is a blank. The `parts` are in their sheet's order.
pub data SplitRow {
  key neighborhood_id: Int,
  name: Text,
  whole: People?,
  parts: List<People?>,
  rest: Int?,
}

pub SplitRow is fields.Fields

pub data BreakdownSheet {
  key name: Text,
  covers_everyone: Bool,
  parts: List<Part>,
  rows: List<SplitRow>,
}

fn BreakdownSheet.new(staff: Staff, db: State, it: Breakdown) -> BreakdownSheet {
  places = city.in_table_order(db)
  splits = it.splits(places.map(place => place.id), id => access.figures(staff, db, id))
  BreakdownSheet {
    name: it.name,
    covers_everyone: it.covers_everyone,
    parts: it.part_ids.map(id => Part { id, title: counts.title_of(db, id) }),
    rows: places.map(place => {
      split = splits[place.id]
      SplitRow {
        neighborhood_id: place.id,
        name: place.name,
        whole: split.whole,
        parts: split.parts,
        rest: split.rest(),
      }
    }),
  }
}

// `sheets` are for the breakdowns that the count is the whole of, and `gaps` are between its
// releases and its whole's or its parts'.
pub data Links {
  placing: Placing,
  wholes: List<Whole>,
  sheets: List<BreakdownSheet>,
  gaps: List<Gap>,
}

export query of_count(staff: Staff, db: State, count_id: Text) -> Links {
  all = access.breakdowns(staff, db)
  wholes =
    counts.all(db).filter(it => it.id != count_id and saved_breakdown.with_part(all, it.id) is none)
  Links {
    placing: Placing(staff, db, count_id),
    wholes: wholes.map(count => Whole {
      id: count.id,
      title: count.details.title,
      breakdowns: all.filter(it => it.whole_id == count.id).map(it => Text(it.name)),
    }),
    sheets: all.filter(it => it.whole_id == count_id).map(it => BreakdownSheet(staff, db, it)),
    gaps: gap.already_public(db, all, count_id),
  }
}

// This also moves a count that's already a part.
export mutation link(
  staff: Staff,
  edit db: State,
  seen: Seen<Placing>,
  whole_id: Text,
  name: BreakdownName,
) {
  // So nobody but an analyst can tell that it has happened (privacy.stet).
  claim db.differs_only_in_breakdowns(old db)

  (part_id, all) = (seen.value.count_id, access.breakdowns(staff, db))
  (part, whole) = (counts.find(db, part_id).title, counts.find(db, whole_id).title)
  if part_id == whole_id { fail calls.invalid("A count can't be a part of itself.") }
  if saved_breakdown.with_part(all, whole_id) is not none {
    fail calls.invalid("{whole} is a part, so it can't have parts of its own.")
  }

  if saved_breakdown.has_parts(all, part_id) {
    fail calls.invalid("{part} has parts of its own, so it can't be a part.")
  }

  seen.check_unchanged(Placing(staff, db, part_id))

  joined = named(all, whole_id, name)
  if joined?.part_ids.has(part_id) == true { return }
  take_out(staff, edit db, part_id)
  db.add_part(whole_id, joined?.name else name, part_id)
  check_sums(staff, db, part_id)
}

// Parts in different breakdowns aren't compared, so a slip in the name mustn't start one. An
// earlier build let some twins through, and their spaces still tell those apart.
fn named(all: [Breakdown], whole_id: Str, name: Str) -> Breakdown? {
  key = same_name.key(name)
  alike = all.filter(it => it.whole_id == whole_id and same_name.key(it.name) == key)
  alike.sorted_by(it => unicode.name_key(it.name) != unicode.name_key(name)).first()
}

export mutation unlink(staff: Staff, edit db: State, seen: Seen<Placing>) {
  claim db.differs_only_in_breakdowns(old db)

  seen.check_unchanged(Placing(staff, db, seen.value.count_id))
  take_out(staff, edit db, seen.value.count_id)
}

fn take_out(staff: Staff, edit db: State, part_id: Str) {
  all = access.breakdowns(staff, db)
  was = saved_breakdown.with_part(all, part_id) else return
  if not db.releases_of(part_id).is_empty() {
    part = counts.title_of(db, part_id)
    fail calls.invalid("{part} has a release, so it can't be moved or unlinked.")
  }

  db.remove_part(was.whole_id, was.name, part_id)
  check_sums(staff, db, was.whole_id)
}

export mutation set_covers_everyone(
  staff: Staff,
  edit db: State,
  whole_id: Text,
  name: Text,
  covers_everyone: Bool,
) {
  claim db.differs_only_in_breakdowns(old db)

  if not access.breakdowns(staff, db).any(it => it.whole_id == whole_id and it.name == name) {
    fail calls.not_found("That breakdown no longer has any parts.")
  }

  db.set_covers_everyone(whole_id, name, covers_everyone)
  check_sums(staff, db, whole_id)
}

// Call this after a change. It fails, which undoes the change, unless the figures add up in each
// breakdown that the count is the whole or a part of.
pub fn check_sums(staff: Staff, db: State, count_id: Str) {
  for it in access.breakdowns(staff, db).filter(it => it.has(count_id)) {
    places = city.neighborhoods(db)
    splits = it.splits(places.map(place => place.id), id => access.figures(staff, db, id))
    place =
      places.first_where(place => not splits[place.id].adds_up(it.covers_everyone)) else continue
    split = splits[place.id]
    people = split.whole else panic("a blank is skipped")
    why = if split.in_parts() < people { ", though it covers everyone" } else { "" }
    fail calls.invalid(
      "Nothing was saved. In {place.name}, the parts of “{it.name}” would add up to {split.in_parts()} and {counts.title_of(db, it.whole_id)} would have {people}{why}."
    )
  }
}
