// These tests break each of the store's rules on purpose. The mutations never do, so nothing else
// would notice if a rule were weakened or removed.
import ../share/map { Column }
import ../share/status { Status }
import ./disclosure { People, Total }

pub fn empty_state() -> State { State {} }

// Bo's request for the grants in neighborhood 1.
fn request_by_bo(status: Status) -> Request {
  area = Set.of([1])
  Request {
    requester_id: "bo",
    count_id: "grants",
    area,
    purpose: "",
    asked_at: Moment.epoch(),
    status,
  }
}

fn figures_from(people: [People]) -> Figures {
  var figures: Figures = Map()
  for i, figure in people { figures[i + 1] = figure }
  figures
}

fn release_of(ids: [Int], people: Size) -> Release {
  total = Total { area: Set.of(ids), people }
  Release { count_id: "grants", total, minimum: 10, released_at: Moment.epoch(), analyst_id: "ann" }
}

fn put_release(edit db: State, number: Int, release: Release) {
  db.releases.put(number, release)
  snapshots.save_missing(edit db)
}

fn place_at(column: Column) -> Place {
  Place { name: "Ward {column}", tile: Tile { column, row: 0 } }
}

fn add_neighborhood(edit db: State) {
  db.last_neighborhood_id += 1
  db.neighborhoods.put(db.last_neighborhood_id, place_at(db.last_neighborhood_id))
}

// Neighborhoods 1 to 4 have 41, 3, 25 and 17 people, and the first one's total is release 1.
// There's no figure for 5, and 6 has been removed.
fn sample_state() -> State {
  var db = State {}
  for _ in 1..=6 { add_neighborhood(edit db) }
  db.neighborhoods.remove(6)
  db.counts.put("grants", Count { title: "Grants", description: "", is_open: true })
  db.counts.put("permits", Count { title: "Permits", description: "", is_open: true })
  db.put_figures("grants", figures_from([41, 3, 25, 17]))
  put_release(edit db, 1, release_of([1], 41))
  db.requests.put("waiting", request_by_bo(:waiting))
  db.requests.put("offered", request_by_bo(:offered(Set.of([1, 2]))))
  db.requests.put("refused", request_by_bo(:refused(:privacy)))
  db.requests.put("answered", request_by_bo(:answered(1)))
  db.requests.put("withdrawn", request_by_bo(:withdrawn))
  db
}

// Returns the name of the rule that stops this edit, or "" if it's allowed.
fn broken_rule(role: Role, user_id: Str = "ann", make_edit: fn(edit State)) -> Text {
  broken_by(sample_state(), role: role, user_id: user_id, make_edit)
}

fn broken_by(
  before: State,
  role: Role = :admin,
  user_id: Str = "ann",
  make_edit: fn(edit State),
) -> Text {
  var after = copy before, tx = saved_state.fake_tx(user_id, Moment.epoch(), role.rank())
  make_edit(edit after)
  saved_state.run_rules(before, after, edit tx)
  if tx.broken_rule is some(rule) { "{rule.text()}" } else { "" }
}

test "only staff can set someone else's name" {
  expect broken_rule(:requester, db => db.names.put("ann", "Ann")) == ""
  expect broken_rule(:requester, db => db.names.put("bo", "Bo")).contains("someone else's name")
  expect broken_rule(:analyst, db => db.names.put("bo", "Bo")) == ""
}

test "only an admin changes the map or the minimum" {
  expect broken_rule(:analyst, db => add_neighborhood(edit db)).contains("only an admin")
  expect broken_rule(:analyst, db => db.neighborhoods.put(1, place_at(9))).contains("only an admin")
  expect broken_rule(:analyst, db => { db.last_neighborhood_id += 1 }).contains("only an admin")
  expect broken_rule(:analyst, db => { db.minimum = 2 }).contains("only an admin")
  expect broken_rule(:admin, db => add_neighborhood(edit db)) == ""
  expect broken_rule(:admin, db => db.neighborhoods.put(1, place_at(9))) == ""
  expect broken_rule(:admin, db => { db.minimum = 2 }) == ""
}

test "a neighborhood's id is never used again" {
  expect broken_rule(:admin, db => db.neighborhoods.put(6, place_at(6))).contains("used again")

  // After either of these, the next neighborhood would get an id that's been used.
  expect broken_rule(:admin, db => { db.last_neighborhood_id = 5 }).contains("used again")
  expect broken_rule(:admin, db => db.neighborhoods.put(7, place_at(7))).contains("used again")
}

test "only an analyst changes a count or a figure" {
  tenants = Count { title: "Tenants", description: "", is_open: true }
  figures = figures_from([7])
  expect broken_rule(:requester, db => db.counts.put("t", tenants)).contains("only an analyst")
  expect broken_rule(:requester, db => db.put_figures("t", figures)).contains("only an analyst")
  expect broken_rule(:analyst, db => db.counts.put("t", tenants)) == ""
  expect broken_rule(:analyst, db => db.put_figures("t", figures)) == ""
}

test "only an analyst marks a figure as wrong, or takes the mark off" {
  var before = sample_state()
  (was, now) = each((Set<Int>(), Set.of([1])), (Set.of([1]), Set<Int>()))
  before.put_marks("grants", was)
  expect broken_by(before, role: :requester, db => db.put_marks("grants", now)).contains("marks")
  expect broken_by(before, role: :analyst, db => db.put_marks("grants", now)) == ""
}

test "nobody asks, withdraws or accepts in someone else's name" {
  accepted = Request { ..request_by_bo(:waiting), area: Set.of([1, 2]) }
  (id, request) = each(
    ("new", Request { ..request_by_bo(:waiting), area: Set.of([3]) }),
    ("waiting", request_by_bo(:withdrawn)),
    ("offered", accepted),
  )
  expect broken_rule(:requester, "bo", db => db.requests.put(id, request)) == ""
  expect broken_rule(:admin, db => db.requests.put(id, request)).contains("someone else's name")
}

test "a requester can't take an area that wasn't offered" {
  widened = Request { ..request_by_bo(:waiting), area: Set.of([1, 3]) }
  id = each("waiting", "offered")
  expect broken_rule(:requester, "bo", db => db.requests.put(id, widened)).contains("accepts")
}

test "nobody has two requests open for the same total" {
  wide = Request { ..request_by_bo(:waiting), area: Set.of([1, 2]) }
  expect broken_rule(:requester, "bo", db => db.requests.put("new", request_by_bo(:waiting)))
    .contains("same total")
  expect broken_rule(:requester, "bo", db => {
    db.requests.put("new", wide)
    db.requests.put("offered", wide)
  }).contains("same total")

  anns = Request { ..request_by_bo(:waiting), requester_id: "ann" }
  expect broken_rule(:requester, db => db.requests.put("new", anns)) == ""
}

fn ask_many(edit db: State, how_many: Int) {
  for i in 1..=how_many {
    request = Request { ..request_by_bo(:waiting), requester_id: "ann", area: Set.of([i]) }
    db.requests.put("ann {i}", request)
  }
}

test "nobody saves more than a day's worth of requests by themselves" {
  expect broken_rule(:requester, db => ask_many(edit db, 30)) == ""
  expect broken_rule(:requester, db => ask_many(edit db, 31)).contains("a day's worth")
}

test "a request that's closed stays as it is" {
  (id, reopened) = (each("refused", "answered", "withdrawn"), request_by_bo(:waiting))
  expect broken_rule(:admin, "bo", db => db.requests.put(id, reopened)).contains("closed")
  expect broken_rule(:admin, "bo", db => db.requests.remove(id)) != ""
}

test "only an analyst changes another person's request" {
  (id, changed) = each(
    ("offered", request_by_bo(:waiting)),
    ("waiting", request_by_bo(:answered(1))),
    ("waiting", Request { ..request_by_bo(:waiting), purpose: "Something else" }),
  )
  expect broken_rule(:requester, db => db.requests.put(id, changed)).contains("another person's")
}

test "only an analyst releases, refuses or offers" {
  decided = request_by_bo(each(:refused(:privacy), :offered(Set.of([1, 3]))))
  expect broken_rule(:requester, "bo", db => db.requests.put("waiting", decided))
    .contains("only an analyst")
  expect broken_rule(:analyst, db => db.requests.put("waiting", decided)) == ""
  expect broken_rule(:requester, db => put_release(edit db, 2, release_of([3], 25)))
    .contains("only an analyst")
  expect broken_rule(:analyst, db => put_release(edit db, 2, release_of([3], 25))) == ""
}

test "an offer is wider than what was asked for" {
  offered = request_by_bo(:offered(each(Set.of([1]), Set.of([2, 3]))))
  expect broken_rule(:analyst, db => db.requests.put("waiting", offered)).contains("wider")
}

test "a request is answered with the release for its own area" {
  expect broken_rule(:analyst, db => db.requests.put("waiting", request_by_bo(:answered(1)))) == ""
  expect broken_rule(:analyst, db => {
    put_release(edit db, 2, release_of([3], 25))
    db.requests.put("waiting", request_by_bo(:answered(2)))
  }).contains("its own area")

  expect broken_rule(:analyst, db => {
    put_release(edit db, 2, Release { ..release_of([1], 41), count_id: "permits" })
    db.requests.put("waiting", request_by_bo(:answered(2)))
  }).contains("its own area")

  expect broken_rule(:analyst, db => db.requests.put("waiting", request_by_bo(:answered(2))))
    .contains("its own area")
}

test "a release shows the minimum that it was checked against" {
  mislabeled = Release { ..release_of([3], 25), minimum: each(9, 11) }
  expect broken_rule(:admin, db => put_release(edit db, 2, mislabeled))
    .contains("shows the minimum")
}

test "no release exposes a small group, alone or beside another" {
  unsafe = each(release_of([2], 3), release_of([1, 2], 44), release_of([1], 41))
  expect broken_rule(:admin, db => put_release(edit db, 2, unsafe)).contains("exposes")
  expect broken_rule(:admin, db => {
    put_release(edit db, 2, release_of([3], 25))
    put_release(edit db, 3, release_of([2, 3], 28))
  }).contains("exposes")
}

test "no release leaves a small group beside its whole's or its part's, even one that's just linked" {
  (people, is_safe) = each((31, true), (32, false))
  young = Release { ..release_of([1], people), count_id: "permits" }
  expect broken_rule(:admin, db => {
    db.put_figures("permits", figures_from([people]))
    db.add_part("grants", "By age", "permits")
    put_release(edit db, 2, young)
  }).contains("subtracted") != is_safe

  var before = sample_state()
  before.put_figures("permits", figures_from([41 + 41 - people, 3]))
  before.add_part("permits", "By kind", "grants")
  whole = Release { ..release_of([1], 41 + 41 - people), count_id: "permits" }
  expect broken_by(before, db => put_release(edit db, 2, whole)).contains("subtracted") != is_safe
}

test "a released total is the sum of its figures" {
  wrong = each(release_of([3], 26), release_of([3, 5], 25))
  expect broken_rule(:admin, db => put_release(edit db, 2, wrong)).contains("sum of its figures")
}

test "a release never changes, and nor do its figures or its title" {
  expect broken_rule(:admin, db => db.releases.remove(1)).contains("never changes")
  expect broken_rule(:admin, db => put_release(edit db, 1, release_of([3], 25)))
    .contains("never changes")
  expect broken_rule(:admin, db => db.put_figures("grants", figures_from([40, 3])))
    .contains("a figure")
  expect broken_rule(:admin, db => db.put_figures("grants", figures_from([41, 4]))) == ""
  loans = Count { title: "Loans", description: "", is_open: true }
  expect broken_rule(:admin, db => db.counts.put("grants", loans)).contains("keeps its title")
}

test "a release is saved with its wording, which never changes" {
  reworded = Snapshot {
    wording: snapshots.wording_now(sample_state(), "grants", Set.of([2])),
    last_neighborhood_id: 6,
  }

  expect broken_rule(:admin, db => db.snapshots.put(1, reworded)).contains("its wording")
  expect broken_rule(:admin, db => db.snapshots.remove(1)).contains("its wording")
  expect broken_rule(:admin, db => db.releases.put(2, release_of([3], 25))).contains("its wording")
}

test "a count is never removed" {
  expect broken_rule(:admin, db => db.counts.remove("permits")).contains("never removed")
}

test "only an analyst links counts" {
  expect broken_rule(:requester, db => db.add_part("grants", "By age", "young"))
    .contains("only an analyst")
  expect broken_rule(:analyst, db => db.add_part("grants", "By age", "young")) == ""
}

test "a part is in just one breakdown, and has no parts of its own" {
  (whole_id, name, part_id) = each(
    ("grants", "By age", "young"),
    ("grants", "By sex", "young"),
    ("young", "By sex", "permits"),
    ("permits", "By kind", "grants"),
    ("permits", "By kind", "permits"),
  )
  expect broken_rule(:admin, db => {
    db.add_part("grants", "By age", "young")
    db.add_part(whole_id, Text(name), part_id)
  }).contains("just one breakdown")
}

test "a breakdown's parts fit their whole, whichever of them changes" {
  var before = sample_state()
  before.put_figures("young", figures_from([40, 3]))
  before.put_figures("aged", figures_from([2]))
  before.add_part("grants", "By age", "young")
  expect broken_by(before, db => db.put_figures("young", figures_from([41, 3]))) == ""
  expect broken_by(before, db => db.put_figures("young", figures_from([42]))).contains("fit")
  expect broken_by(before, db => db.put_figures("grants", figures_from([41, 2]))).contains("fit")
  expect broken_by(before, db => db.add_part("grants", "By age", "aged")).contains("fit")
  expect broken_by(before, db => db.set_covers_everyone("grants", "By age", true)).contains("fit")
}

test "a part that has a release stays in its breakdown" {
  var before = sample_state()
  for id in ["grants", "loans"] { before.add_part("permits", "By kind", id) }
  expect broken_by(before, db => db.remove_part("permits", "By kind", "loans")) == ""
  is_moved = each(false, true)
  expect broken_by(before, db => {
    db.remove_part("permits", "By kind", "grants")
    if is_moved { db.add_part("permits", "By size", "grants") }
  }).contains("stays in its breakdown")
}

test "a neighborhood in a published total is on the map" {
  expect broken_rule(:admin, db => db.neighborhoods.remove(1)).contains("on the map")
  expect broken_rule(:admin, db => db.neighborhoods.remove(4)) == ""
  expect broken_rule(:admin, db => {
    db.neighborhoods.remove(4)
    put_release(edit db, 2, release_of([3, 4], 42))
  }).contains("on the map")
}

// ## Rows that another build saved

fn is_fit_to_start(make_edit: fn(edit State)) -> Bool {
  var db = sample_state()
  make_edit(edit db)
  invariants.are_releases_valid(db, private_rows.read_as(office))
}

test "a start refuses a release that no longer adds up, or that shouldn't have been made" {
  expect not is_fit_to_start(db => db.put_figures("grants", figures_from([40, 3, 25, 17])))
  expect not is_fit_to_start(db => db.put_figures("grants", figures_from([])))
  expect not is_fit_to_start(db => put_release(edit db, 2, release_of([2], 3)))
  expect not is_fit_to_start(db => put_release(edit db, 2, release_of([1, 2], 44)))
  expect not is_fit_to_start(db => put_release(edit db, 3, release_of([3], 25)))
}

test "a start judges each release by its own minimum, whatever the office's is now" {
  expect is_fit_to_start(db => { db.minimum = 1_000 })
  expect is_fit_to_start(db => put_release(edit db, 2, Release {
    ..release_of([1, 2], 44),
    minimum: 3,
  }))
}
