// A made-up city, for trying the desk out. Its totals go through the same checks as real ones.
import calls
import server/backend { Staff, Tx }
import ../share/area { Area }
import ../share/map { Tile }
import ./access
import ./disclosure { Figures }
import ./invariants { saved_breakdowns }
import ./publishing
import ./rules
import ./saved_request { Purpose, Request }
import ./state { Count, Place, State }

table Town  | title: Str      | column: Int | row: Int | grants: Int | relief: Int | passes: Int {
  northgate | "Northgate"     | 4           | 2        | 34          | 88          | 412
  heather   | "Heather Hill"  | 5           | 2        | 4           | 12          | 655
  reservoir | "Reservoir"     | 6           | 2        | 0           | 6           | 138
  airport   | "Airport"       | 7           | 2        | 1           | 3           | 8
  westfield | "Westfield"     | 3           | 3        | 57          | 141         | 530
  linden    | "Linden Park"   | 4           | 3        | 22          | 64          | 718
  college   | "College Row"   | 5           | 3        | 6           | 203         | 96
  orchard   | "Orchard"       | 6           | 3        | 19          | 37          | 344
  eastbrook | "Eastbrook"     | 7           | 3        | 43          | 119         | 467
  foundry   | "Foundry"       | 3           | 4        | 71          | 226         | 289
  old_mill  | "Old Mill"      | 4           | 4        | 3           | 45          | 151
  downtown  | "Downtown"      | 5           | 4        | 12          | 318         | 602
  market    | "Market Square" | 6           | 4        | 28          | 152         | 377
  kiln      | "Kiln Lane"     | 7           | 4        | 7           | 29          | 203
  railyard  | "Railyard"      | 3           | 5        | 38          | 97          | 174
  riverside | "Riverside"     | 4           | 5        | 64          | 184         | 491
  harbor    | "Harbor"        | 5           | 5        | 26          | 73          | 266
  saltmarsh | "Saltmarsh"     | 6           | 5        | 2           | 8           | 59
  southbank | "Southbank"     | 4           | 6        | 49          | 133         | 388
  ferry     | "Ferry Point"   | 5           | 6        | 15          | 41          | 310
}

export mutation load(staff: Staff, edit db: State, edit tx: Tx) {
  access.check_admin(staff)
  if db.neighborhoods.size() > 0
      or db.counts.size() > 0
      or db.releases.size() > 0
      or not access.breakdowns(staff, db).is_empty() {
    fail calls.invalid("The sample can only be loaded into an empty desk.")
  }

  draw_map(edit db)
  grants = add_count(
    edit db,
    tx.new_id(),
    Count {
      title: "Home repair grant recipients, 2026",
      description: "Homeowners who were paid a grant for urgent repairs, by home address.",
      is_open: true,
    },
    town => town.grants,
  )
  relief = add_count(
    edit db,
    tx.new_id(),
    Count {
      title: "Emergency rent relief recipients, 2026",
      description: "Tenants who had at least one month's rent paid by the relief fund.",
      is_open: true,
    },
    town => town.relief,
  )
  passes = add_count(
    edit db,
    tx.new_id(),
    Count {
      title: "Senior transit pass holders, 2026",
      description: "Residents aged 65 or over who held a free pass on December 31.",
      is_open: true,
    },
    town => town.passes,
  )

  prove invariants.is_valid(db)
  publish(staff, edit db, tx, passes, Town.all)
  publish(staff, edit db, tx, relief, [:downtown, :market, :harbor])
  publish(staff, edit db, tx, grants, [:westfield, :foundry])
  publish(staff, edit db, tx, relief, [:riverside, :southbank, :ferry])
  publish(staff, edit db, tx, grants, [:railyard, :riverside, :southbank])

  ask(
    edit db,
    edit tx,
    grants,
    [:westfield, :foundry, :old_mill],
    "For a story on repairs along the old canal.",
  )
  ask(
    edit db,
    edit tx,
    grants,
    [:heather, :reservoir],
    "Our residents' association wants to know if anyone here applies.",
  )
  ask(edit db, edit tx, relief, [:northgate, :linden, :college], "")
  ask(
    edit db,
    edit tx,
    grants,
    [:westfield, :foundry, :old_mill, :railyard, :riverside, :southbank],
    "Comparing the west side with the rest of the city.",
  )

  proof each_is_safe(db)
  proof none_is_linked(db)
}

// A neighborhood may have been added and removed before, so the sample's ids are the latest ones.
fn id_of(db: State, town: Town) -> Int { db.last_neighborhood_id - Int(town) }

fn area_of(db: State, towns: [Town]) -> Area { Set.of(towns.map(town => id_of(db, town))) }

fn draw_map(edit db: State) {
  db.last_neighborhood_id += Town.all.size
  for town in Town.all {
    tile = Tile { column: town.column, row: town.row }
    db.neighborhoods.put(id_of(db, town), Place { name: Text(town.title), tile })
  }
}

fn add_count(edit db: State, id: Str, count: Count, people: fn(Town) -> Int) -> Text {
  var figures: Figures = Map()
  for town in Town.all { figures[id_of(db, town)] = people(town) }
  db.counts.insert(id, count)
  db.put_figures(id, figures)
  id
}

fn publish(staff: Staff, edit db: State, tx: Tx, count_id: Str, towns: [Town]) {
  (figures, area) = (access.figures(staff, db, count_id), area_of(db, towns))
  spec (was_safe, was_valid) = (are_all_safe(db), invariants.is_valid(db))
  _ = publishing.publish(edit db, tx, figures, [], count_id, area)
  prove if was_safe { are_all_safe(db) }
  prove if was_valid { invariants.is_valid(db) }
}

// Nobody may ask in someone else's name, so these requests are the admin's own.
fn ask(edit db: State, edit tx: Tx, count_id: Str, towns: [Town], purpose: Purpose) {
  db.requests.insert(tx.new_id(), Request(tx, count_id, area_of(db, towns), purpose))
}

// ## For the proofs

// The sample makes several releases, so its proof of the store's rules goes by way of this.
spec fn are_all_safe(db: State) -> Bool {
  every number: Int {
    if db.releases.row(number) is some(release) {
      release.total.people >= db.minimum and every other_number: Int {
        if other_number != number
            and db.releases.row(other_number) is some(other)
            and other.count_id == release.count_id {
          not disclosure.are_too_close(release.total, other.total, db.minimum)
        }
      }
    }
  }
}

proof fn each_is_safe(db: State) {
  require are_all_safe(db)
  claim every number: Int {
    if db.releases.row(number) is some(release) {
      disclosure.is_safe(
        release.total,
        rules.other_totals(db, number, release.count_id),
        db.minimum,
      )
    }
  }
}

proof fn none_is_linked(db: State) {
  require saved_breakdowns(db).is_empty()
  claim every count_id: Text {
    db.linked_releases(saved_breakdowns(db), count_id).is_empty()
  }
}
