// These tests break each rule in `State.rules` on purpose. The mutations never do, so nothing else
// would notice if a rule were weakened or removed.

// Returns the name of the rule that stops this edit, or "" if it's allowed. The user is "ann".
fn broken_rule(role: Role, make_edit: fn(edit State)) -> Text {
  before = State {}
  var after = copy before, tx = saved_state.fake_tx("ann", Moment.epoch(), role.rank())
  make_edit(edit after)
  saved_state.run_rules(before, after, edit tx)
  if tx.broken_rule is some(rule) { "{rule.text()}" } else { "" }
}

test "only staff can set someone else's name" {
  expect broken_rule(:requester, db => db.names.put("ann", "Ann")) == ""
  expect broken_rule(:requester, db => db.names.put("bo", "Bo")).contains("someone else's name")
  expect broken_rule(:analyst, db => db.names.put("bo", "Bo")) == ""
}

test "only an admin changes the map or the minimum" {
  harbor = Place { name: "Harbor", tile: Tile { column: 9, row: 0 } }
  expect broken_rule(:analyst, db => db.neighborhoods.put(9, harbor)).contains("only an admin")
  expect broken_rule(:analyst, db => { db.minimum = 2 }).contains("only an admin")
  expect broken_rule(:admin, db => db.neighborhoods.put(9, harbor)) == ""
  expect broken_rule(:admin, db => { db.minimum = 2 }) == ""
}

test "only an analyst changes a count or a figure" {
  tenants = Count { title: "Tenants", description: "", is_open: true }
  figures: Figures = Map.of([1], id => (id, 7))
  expect broken_rule(:requester, db => db.counts.put("t", tenants)).contains("only an analyst")
  expect broken_rule(:requester, db => db.put_figures("t", figures)).contains("only an analyst")
  expect broken_rule(:analyst, db => db.counts.put("t", tenants)) == ""
  expect broken_rule(:analyst, db => db.put_figures("t", figures)) == ""
}
