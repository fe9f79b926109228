// Data that was saved before there were links has trees, but no loads. This works those out from
// the trees, once, before the server takes a post or merges an hour.
part of history

// The trees that `loads` doesn't count yet. It does count those up to and including `after`.
type Uncounted = minutes_and_hours(after: Slot?) | hours(after: Slot?) | no_trees

const trees_per_change = 200

pub fn History.is_upgraded(self) -> Bool { @uncounted is :no_trees }

// Adds some more trees to the loads. It saves its place with them, so a crash loses only time.
pub fn History.upgrade_some(edit self) {
  match @uncounted {
    :minutes_and_hours(after) => {
      totals = next_totals(@minutes, after)
      for ((link, start), total) in totals { @loads.add(link, start, total) }
      @uncounted = if totals.last() is some((last, _)) {
        :minutes_and_hours(last)
      } else {
        :hours(none)
      }
    }
    :hours(after) => {
      totals = next_totals(@hours, after)
      for ((link, start), total) in totals { @loads.add_unplaced(link, start, total) }
      @uncounted = if totals.last() is some((last, _)) { :hours(last) } else { :no_trees }
    }
    :no_trees => {}
  }
}

fn next_totals<By: store.Indexes<Slot, Tree>>(
  rows: Trees<By>,
  after: Slot?,
) -> List<(Slot, Bytes)> {
  rows.all().after(after).limit(trees_per_change).map(row => (row.key(), row.value().total))
}
