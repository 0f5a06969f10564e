// These tests break each rule on purpose. The mutations never do, so nothing else would notice if a
// rule were weakened or removed.

const gate_job = Job { name: "Gate", stretch: "By the gate", planned: 8 }

fn site() -> State {
  var current = State {}
  current.crews.insert("gate", Crew { job: gate_job })
  current.places.insert("ann", "gate")
  current
}

// Returns the name of the rule that this edit breaks, or "" if it's allowed. Ida is an instructor.
fn broken_rule(user_id: Str, make_edit: fn(edit State)) -> Text {
  role: Role = if user_id == "ida" { :instructor } else { :trainee }
  before = site()
  var after = copy before, tx = saved_state.fake_tx(user_id, Moment.epoch(), role.rank())
  make_edit(edit after)
  saved_state.run_rules(before, after, edit tx)
  if tx.broken_rule is some(broken) { "{broken.text()}" } else { "" }
}

test "only an instructor sets someone else's name" {
  expect broken_rule(each("ann", "ida"), db => db.names.put("ann", "Ann")) == ""
  expect broken_rule("bo", db => db.names.put("ann", "Ann"))
    == "only an instructor sets someone else's name"
}

test "only an instructor sets up a crew" {
  (id, crew) = (each("gate", "new"), Crew { job: Job { ..gate_job, planned: 9 } })
  expect broken_rule("ida", db => db.crews.put(id, crew)) == ""
  expect broken_rule("ann", db => db.crews.put(id, crew)) == "only an instructor sets up a crew"
}

test "only an instructor says who is on a crew" {
  rule = "only an instructor says who is on a crew"
  expect broken_rule("ida", db => db.places.put("cy", "gate")) == ""
  expect broken_rule(each("ann", "cy"), db => db.places.put("cy", "gate")) == rule
  expect broken_rule("ann", db => db.places.remove("ann")) == rule
}
