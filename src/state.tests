// These tests break each rule in `State.rules` on purpose. The mutations never do, so nothing else
// would notice if a rule were weakened or removed.
import ../share/examples { seeing, who_sees }

fn pattern_by(author: Str, wording: Wording = seeing()) -> Private<Pattern> {
  Private(author, Pattern { wording, changed_at: Moment.epoch() })
}

// Returns whether the rules let someone make this edit, starting from a State in which Ann has one
// pattern.
fn is_allowed(user_id: Str, role: Role, make_edit: fn(edit State)) -> Bool {
  var before = State {}
  before.patterns.insert("1", pattern_by("ann"))
  var after = copy before, tx = saved_state.fake_tx(user_id, Moment.epoch(), role.rank())
  make_edit(edit after)
  saved_state.run_rules(before, after, edit tx)
  tx.broken_rule is none
}

test "only a coordinator can set someone else's name" {
  expect is_allowed("ann", :newcomer, db => db.names.put("ann", "Ann"))
  expect not is_allowed("bo", :elder, db => db.names.put("ann", "Ann"))
  expect is_allowed("bo", :coordinator, db => db.names.put("ann", "Ann"))
}

test "a pattern keeps its author, and only they, an elder or a coordinator can change it" {
  edited = pattern_by("ann", who_sees())
  expect is_allowed("ann", :apprentice, db => db.patterns.put("1", edited))
  expect is_allowed("bo", each(:elder, :coordinator), db => db.patterns.put("1", edited))
  expect not is_allowed("ann", :learner, db => db.patterns.put(each("1", "2"), edited))
  expect not is_allowed("bo", :apprentice, db => db.patterns.put(each("1", "2"), edited))
  expect not is_allowed("bo", :apprentice, db => db.patterns.remove("1"))
  expect not is_allowed("bo", :elder, db => db.patterns.put("1", pattern_by("bo")))
}
