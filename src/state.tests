// These tests break each rule in `State.rules` on purpose. The mutations never do, so nothing else
// would notice if a rule were weakened or removed.
import ../share/sheet { Sheet }

fn ann_and_bo() -> Match {
  Match { white_id: "ann", black_id: "bo", sheet: Sheet { length: 5 }, changed_at: Moment.epoch() }
}

// Returns whether the rules let `user_id` make this edit, starting from a State in which Ann and Bo
// have a match.
fn is_allowed(user_id: Str, role: Int = 0, make_edit: fn(edit State)) -> Bool {
  var before = State {}
  before.matches.insert("1", ann_and_bo())
  var after = copy before, tx = saved_state.fake_tx(user_id, Moment.epoch(), role)
  make_edit(edit after)
  saved_state.run_rules(before, after, edit tx)
  tx.broken_rule is none  // It's an Error, whose text() is the rule's message, or else its name.
}

test "only staff can set someone else's name" {
  expect is_allowed("ann", current => current.names.put("ann", "Ann"))
  expect not is_allowed("bo", current => current.names.put("ann", "Ann"))
  expect is_allowed("bo", Role.staff.rank(), current => current.names.put("ann", "Ann"))
}

test "nobody starts a match in someone else's name" {
  expect is_allowed("ann", current => current.matches.put("2", ann_and_bo()))
  expect not is_allowed(each("bo", "cy"), current => current.matches.put("2", ann_and_bo()))
}
