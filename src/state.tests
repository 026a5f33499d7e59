// These tests break each rule on purpose. The mutations never do, so nothing else would notice if a
// rule were weakened or removed.

fn sample_state() -> State { State { highway: ["tokyo", "nagoya", "osaka"] } }

// Returns the name of the first rule that this edit breaks, or "". Mia is the fleet manager.
fn broken_by(user_id: Str, make_edit: fn(edit State)) -> Text {
  before = sample_state()
  role = if user_id == "mia" { Role.manager } else { Role.dispatcher }
  var after = copy before, tx = saved_state.fake_tx(user_id, Moment.epoch(), role.rank())
  make_edit(edit after)
  saved_state.run_rules(before, after, edit tx)
  if tx.broken_rule is some(rule) { "{rule.text()}" } else { "" }
}

test "only a fleet manager names people" {
  expect broken_by("mia", db => db.names.put("ann", "Ann")) == ""
  expect broken_by("bo", db => db.names.put("ann", "Ann")) == "only a fleet manager names people"
}

test "only a fleet manager lists the depots" {
  rule = "only a fleet manager lists the depots"
  expect broken_by("mia", db => db.highway.reverse()) == ""
  expect broken_by("ann", db => db.highway.reverse()) == rule
  expect broken_by("ann", db => db.depot_names.put("tokyo", "Edo")) == rule
}
