// The routes never break a rule in `State.rules`, so these tests do it on purpose.
import server/saved_state
import ./block { Block }
import ./loads { every_minute, every_unplaced }
import ./samples { block_at, tree_with }
import ./state { admin_role, Customer, Key, State }

fn slot_at(customer: Str, after_epoch: Duration, link: Str = "default") -> Slot {
  (link_id(customer, link), Moment.epoch() + after_epoch)
}

fn tree_weighing(bytes: Int) -> Tree { tree_with([("192.0.2.1", bytes)]) }

// Returns whether the rules let a caller make this edit, when Acme has 5 bytes in its first minute
// and 7 in its third hour, on its default link. Its other link is `head`.
fn is_allowed(caller: Str, make_edit: fn(edit State)) -> Bool {
  var before = State {}
  before.keys.put("box", Key { customer: "acme", role: :appliance, name: "box", hash: "1" })
  before.keys.put("ann", Key { customer: "acme", role: :operator, name: "ann", hash: "2" })
  before.links.set_speed("acme", "head", 8_000) catch _ { panic("there's room for a link") }
  before.history.minutes.put(slot_at("acme", 0s), tree_weighing(5))
  before.history.hours.put(slot_at("acme", 2h), tree_weighing(7))

  role = if caller == "root" { admin_role } else { 0 }
  var after = copy before, tx = saved_state.fake_tx(caller, Moment.epoch(), role)
  make_edit(edit after)
  saved_state.run_rules(before, after, edit tx)
  tx.broken_rule is none
}

fn may_put(caller: Str, customer: Str, tree: Tree) -> Bool {
  is_allowed(caller, state => state.history.minutes.put(slot_at(customer, 0s), tree))
}

test "only the administrator changes customers and keys" {
  for caller in ["root", "ann", "box", ""] {
    is_admin = caller == "root"
    expect is_allowed(caller, state => state.keys.remove("ann")) == is_admin
    expect is_allowed(caller, state => state.customers.put("c", Customer { name: "c" })) == is_admin
  }
}

test "only a customer's appliances add to its traffic, and nobody takes from it" {
  for caller in ["root", "ann", "box", ""] {
    expect may_put(caller, "acme", tree_weighing(6)) == (caller == "box")
    expect not may_put(caller, "other", tree_weighing(6))
    expect not may_put(caller, "acme2", tree_weighing(6))
    expect not may_put(caller, "acme", tree_weighing(4))
  }
}

test "an appliance adds only to a link that its customer has" {
  link = each("head", "depot")
  is_saved = is_allowed("box", state => {
    state.history.minutes.put(slot_at("acme", 0s, link), tree_weighing(1))
  })

  expect is_saved == (link == "head")
}

test "nobody moves a minute's bytes to another link" {
  (caller, is_to_hour) = (each("root", "ann", "box", ""), each(false, true))
  expect not is_allowed(caller, state => {
    state.history.minutes.remove(slot_at("acme", 0s))
    if is_to_hour {
      state.history.hours.put(slot_at("acme", 0s, "head"), tree_weighing(5))
    } else {
      state.history.minutes.put(slot_at("acme", 0s, "head"), tree_weighing(5))
    }
  })
}

test "a stored tree is small" {
  size = each(2_000, 2_001)
  readings = List.filled_by(size, i => Reading { address: Block.of_address(:v4(u32(i))), bytes: 1 })
  expect may_put("box", "acme", Tree.of(readings)) == (size == 2_000)
}

test "no folded node of a stored tree has over 0.1% of its total" {
  (bytes, is_hour) = (each(10, 11), each(false, true))
  var tree = tree_with([("10.0.0.1", 1), ("10.0.0.2", 1), ("10.0.0.3", bytes - 2)])
  tree.fold(1)
  tree.merge(tree_weighing(10_000 - bytes))
  expect tree.nodes.any(node => node.block == block_at("10.0.0.0/30") and node.bytes == bytes)

  is_saved = is_allowed("box", state => {
    slot = slot_at("acme", 0s)
    if is_hour {
      state.history.hours.put(slot, tree)
    } else {
      state.history.minutes.put(slot, tree)
    }
  })

  expect is_saved == (bytes == 10)
}

test "a merge may move bytes from a minute to its hour, but not lose or invent any" {
  bytes = each(4, 5, 6)
  is_merged = is_allowed("", state => {
    state.history.minutes.remove(slot_at("acme", 0s))
    state.history.hours.put(slot_at("acme", 0s), tree_weighing(bytes))
  })

  expect is_merged == (bytes == 5)
}

test "nobody moves a minute's bytes to another customer, or to another hour" {
  (caller, customer) = (each("root", "ann", "box", ""), each("acme", "other"))
  start = each(-1h, 0s, 1h)
  is_moved = is_allowed(caller, state => {
    state.history.minutes.remove(slot_at("acme", 0s))
    state.history.hours.put(slot_at(customer, start), tree_weighing(5))
  })

  expect is_moved == (customer == "acme" and start == 0s)
}

test "nobody moves bytes to another minute, even in the same hour" {
  (caller, moved) = (each("root", "ann", "box", ""), each(2, 5))
  expect not is_allowed(caller, state => {
    state.history.minutes.remove(slot_at("acme", 0s))
    if moved < 5 {
      state.history.minutes.put(slot_at("acme", 0s), tree_weighing(5 - moved))
    }

    state.history.minutes.put(slot_at("acme", 1m), tree_weighing(moved))
  })
}

test "nobody moves an hour's bytes to another hour or customer, or back into a minute" {
  caller = each("root", "ann", "box", "")
  (customer, start) = (each("acme", "other"), each(2h, 3h))
  is_to_minute = each(false, true)
  is_moved = is_allowed(caller, state => {
    state.history.hours.remove(slot_at("acme", 2h))
    if is_to_minute {
      state.history.minutes.put(slot_at(customer, start), tree_weighing(7))
    } else {
      state.history.hours.put(slot_at(customer, start), tree_weighing(7))
    }
  })

  expect is_moved == (customer == "acme" and start == 2h and not is_to_minute)
}

test "a merge takes all of one link's minutes in one hour, and no others" {
  var history = History.empty()
  history.hours.put(slot_at("acme", 1h), tree_weighing(1))
  for (start, bytes) in [(59m, 2), (60m, 4), (90m, 8), (119m, 16), (120m, 32)] {
    history.minutes.put(slot_at("acme", start), tree_weighing(bytes))
  }

  history.minutes.put(slot_at("other", 90m), tree_weighing(64))
  history.minutes.put(slot_at("acme", 90m, "head"), tree_weighing(128))
  history.merge_hour(slot_at("acme", 90m))
  expect history.hours.all().to_list() == [(slot_at("acme", 1h), tree_weighing(29))]
  expect history.minutes.all().keys() == [
    slot_at("acme", 59m),
    slot_at("acme", 120m),
    slot_at("acme", 90m, "head"),
    slot_at("other", 90m),
  ]
}

test "an upgrade counts each old tree once, however many changes that takes" {
  var history = History.empty()
  size = each(0, trees_per_change, 2 * trees_per_change + 1)
  for i in 0..size {
    history.minutes.put(slot_at("acme", 1m * i), tree_weighing(1 + i))
    history.hours.put(slot_at("acme", 1h * i), tree_weighing(1_000 + i))
  }

  while not history.is_upgraded() { history.upgrade_some() }

  expect every_minute(history.loads) == List.filled_by(size, i => 1 + i)
  expect every_unplaced(history.loads) == List.filled_by(size, i => 1_000 + i)
}
