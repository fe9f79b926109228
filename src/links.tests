// The routes never break a rule in `State.rules`, so these tests do it on purpose.
import server/saved_state
import ./state { admin_role, State }

// Returns whether the rules let a caller make this edit, when Acme has 19 links with `default`.
fn is_allowed(role: Int, make_edit: fn(edit Links)) -> Bool {
  var before = State {}
  for i in 0..18 { before.links.speeds.put(("acme", "link-{i}"), 8_000) }

  var after = copy before, tx = saved_state.fake_tx("caller", Moment.epoch(), role)
  make_edit(edit after.links)
  saved_state.run_rules(before, after, edit tx)
  tx.broken_rule is none
}

test "only the administrator makes a link or sets its speed" {
  (role, name) = (each(0, admin_role), each("link-0", "new", "default"))
  expect is_allowed(role, links => links.speeds.put(("acme", name), 1)) == (role == admin_role)
}

test "nobody removes a link" {
  expect not is_allowed(each(0, admin_role), links => links.speeds.remove(("acme", "link-0")))
}

test "a customer has 20 links at most, counting default just once" {
  last = each("default", "another")
  is_saved = is_allowed(admin_role, links => {
    for name in ["twentieth", last] { links.speeds.put(("acme", name), 1) }
  })

  expect is_saved == (last == "default")
}
