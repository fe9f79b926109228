// Data that was saved before there were links has trees, but no loads. This works those out from
// the trees, once, before the server takes a post or merges an hour.
part of history

// The trees that `loads` doesn't count yet. It does count those up to and including `after`.
type Uncounted = minutes_and_hours(after: Slot?) | hours(after: Slot?) | no_trees

const trees_per_change = 200

pub fn History.is_upgraded(self) -> Bool { @uncounted is :no_trees }

// Adds some more trees to the loads. It saves its place with them, so a crash loses only time.
pub fn History.upgrade_some(edit self) {
  claim identical(@minutes, old @minutes) and identical(@hours, old @hours)
  claim if (old self).is_upgraded() { identical(self, old self) }

  // So a new store's loads stay empty.
  claim if every slot: Slot { @minutes.row(slot) is none and @hours.row(slot) is none } {
    identical(@loads, old @loads)
  }

  match @uncounted {
    :minutes_and_hours(after) => {
      totals = next_totals(@minutes, after)
      for ((link, start), total) in totals { @loads.add(link, start, total) }
      @uncounted = if totals.last() is some((last, _)) {
        :minutes_and_hours(last)
      } else {
        :hours(none)
      }
    }
    :hours(after) => {
      totals = next_totals(@hours, after)
      for ((link, start), total) in totals { @loads.add_unplaced(link, start, total) }
      @uncounted = if totals.last() is some((last, _)) { :hours(last) } else { :no_trees }
    }
    :no_trees => {}
  }
}

fn next_totals<By: store.Indexes<Slot, Tree>>(
  rows: Trees<By>,
  after: Slot?,
) -> List<(Slot, Bytes)> {
  claim every (slot, _) in result { rows.row(slot) is not none }

  rows.all().after(after).limit(trees_per_change).map(row => (row.key(), row.value().total))
}
