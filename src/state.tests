// These tests break each rule in `State.rules` on purpose. The mutations never do, so nothing else
// would notice if a rule were weakened or removed.
import ../share/status { Status }

// Bo's request for the grants in neighborhood 1.
fn request_by_bo(status: Status) -> Request {
  area = Set.of([1])
  Request {
    requester_id: "bo",
    count_id: "grants",
    asked: area,
    area,
    purpose: "",
    asked_at: Moment.epoch(),
    status,
  }
}

fn sample_state() -> State {
  var db = State {}
  db.requests.put("waiting", request_by_bo(:waiting))
  db.requests.put("offered", request_by_bo(:offered(Set.of([1, 2]))))
  db.requests.put("refused", request_by_bo(:refused(:privacy)))
  db
}

// Returns the name of the rule that stops this edit, or "" if it's allowed.
fn broken_rule(role: Role, user_id: Str = "ann", make_edit: fn(edit State)) -> Text {
  before = sample_state()
  var after = copy before, tx = saved_state.fake_tx(user_id, Moment.epoch(), role.rank())
  make_edit(edit after)
  saved_state.run_rules(before, after, edit tx)
  if tx.broken_rule is some(rule) { "{rule.text()}" } else { "" }
}

test "only staff can set someone else's name" {
  expect broken_rule(:requester, db => db.names.put("ann", "Ann")) == ""
  expect broken_rule(:requester, db => db.names.put("bo", "Bo")).contains("someone else's name")
  expect broken_rule(:analyst, db => db.names.put("bo", "Bo")) == ""
}

test "only an admin changes the map or the minimum" {
  harbor = Place { name: "Harbor", tile: Tile { column: 9, row: 0 } }
  expect broken_rule(:analyst, db => db.neighborhoods.put(9, harbor)).contains("only an admin")
  expect broken_rule(:analyst, db => { db.minimum = 2 }).contains("only an admin")
  expect broken_rule(:admin, db => db.neighborhoods.put(9, harbor)) == ""
  expect broken_rule(:admin, db => { db.minimum = 2 }) == ""
}

test "only an analyst changes a count or a figure" {
  tenants = Count { title: "Tenants", description: "", is_open: true }
  figures: Figures = Map.of([1], id => (id, 7))
  expect broken_rule(:requester, db => db.counts.put("t", tenants)).contains("only an analyst")
  expect broken_rule(:requester, db => db.put_figures("t", figures)).contains("only an analyst")
  expect broken_rule(:analyst, db => db.counts.put("t", tenants)) == ""
  expect broken_rule(:analyst, db => db.put_figures("t", figures)) == ""
}

test "nobody asks, withdraws or accepts in someone else's name" {
  accepted = Request { ..request_by_bo(:waiting), area: Set.of([1, 2]) }
  (id, request) = each(
    ("new", request_by_bo(:waiting)),
    ("waiting", request_by_bo(:withdrawn)),
    ("offered", accepted),
  )
  expect broken_rule(:requester, "bo", db => db.requests.put(id, request)) == ""
  expect broken_rule(:admin, db => db.requests.put(id, request)).contains("someone else's name")
}

test "a requester can't take an area that wasn't offered" {
  widened = Request { ..request_by_bo(:waiting), area: Set.of([1, 3]) }
  id = each("waiting", "offered")
  expect broken_rule(:requester, "bo", db => db.requests.put(id, widened)).contains("accepts")
}

test "a request that's closed stays as it is" {
  reopened = request_by_bo(:waiting)
  expect broken_rule(:admin, "bo", db => db.requests.put("refused", reopened)).contains("closed")
}
