// What `State.rules` asks about a change to the trees. Each looks only at the rows that changed.
part of history

// Returns the bytes that each changed row has gained, which are negative if it lost some. A minute
// that's gone is charged to its own link's row for its own hour, so a merge gains just nothing.
pub fn History.gains_since(self, before: History) -> List<i128> {
  var minute_gains = List<i128>(), hour_gains = Map<Slot, i128>()
  _ = @minutes.all_changes(before.minutes, ((link, start), was, now) => {
    gain = i128(now?.total else 0) - (was?.total else 0)
    if now is none {
      hour_gains.get_or_insert((link, start.round_down(1h)), 0) += gain
    } else {
      minute_gains.push(gain)
    }

    true
  })

  _ = @hours.all_changes(before.hours, (slot, was, now) => {
    hour_gains.get_or_insert(slot, 0) += i128(now?.total else 0) - (was?.total else 0)
    true
  })

  minute_gains + hour_gains.values()
}

pub fn History.changed_only_for(self, before: History, is_own: fn(LinkId) -> Bool) -> Bool {
  @minutes.all_changes(before.minutes, ((link, _), _, _) => is_own(link))
    and @hours.all_changes(before.hours, ((link, _), _, _) => is_own(link))
}

pub fn History.stayed_small_since(self, before: History) -> Bool {
  most = promised.max_tree_nodes
  @minutes.all_new_values(before.minutes, tree => tree.nodes.size, size => size <= most)
    and @hours.all_new_values(before.hours, tree => tree.nodes.size, size => size <= most)
}

pub fn History.stayed_tight_since(self, before: History) -> Bool {
  @minutes.all_new_values(before.minutes, is_tight, holds => holds)
    and @hours.all_new_values(before.hours, is_tight, holds => holds)
}

// Whether no folded node has over 0.1% of the total, which is what keeps the bounds close.
fn is_tight(tree: Tree) -> Bool {
  most = tree.total / promised.folded_parts
  tree.nodes.all(node => node.block.is_address() or node.bytes <= most)
}
