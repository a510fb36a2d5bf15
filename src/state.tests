fn edition(text: Str) -> Edition { Edition { editor: "ann", saved_at: Moment.epoch(), text } }

// Whether the store would save this change to a state that has one edition.
fn is_allowed(change: fn(edit State)) -> Bool {
  var saved = State {}
  saved.editions.insert(1, edition("# Old"))
  var changed = copy saved, tx = saved_state.fake_tx("", Moment.epoch())
  change(edit changed)
  saved_state.run_rules(saved, changed, edit tx)
  tx.broken_rule is none
}

test "an edition can be added, but not changed or removed" {
  expect is_allowed(state => state.editions.insert(2, edition("# New")))
  expect not is_allowed(state => state.editions.put(1, edition("# New")))
  expect not is_allowed(state => { _ = state.editions.remove(1) })
}
