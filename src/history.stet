// Each customer's stored traffic, as a tree for each minute. The tables are private, and every way
// to them takes its customer from the caller's key.
import error
import server/store
import ./access { Appliance, Operator }
import ./period { Period }
import ./traffic { Traffic }
import ./tree { Reading, Tree }

// A stored tree has at most 2,000 nodes.
pub const stored_resolution = 1_000

// This is 133 Tbit/s for one customer, and keeps an hour's total well within an Int.
const max_minute_total = 1_000_000_000_000_000

// A customer, and the time at which a stored tree's traffic starts.
type Slot = (Text, Moment)

pub type History { minutes: store.Table<Slot, Tree, store.OnDisk> = store.Table() }

pub History is store.Tables

pub fn History.empty() -> History { History {} }

// Adds traffic to the minute that `time` is in.
pub fn History.record(edit self, appliance: Appliance, time: Moment, added: Tree) {
  claim if succeeds {
    @minutes.sum_change(old @minutes, tree => tree.total) == added.total
  }

  if added.total == 0 { return }

  slot: Slot = (appliance.customer, time.round_down(1m))
  @minutes.put(slot, with_added(@minutes.get(slot) else Tree.empty(), added, max_minute_total))
}

fn with_added(take stored: Tree, added: Tree, max_total: Int) -> Tree {
  claim if succeeds { result.total == old stored.total + added.total }
  claim if succeeds {
    every before: List<Reading>, new: List<Reading> {
      if (old stored).summarizes(before) and added.summarizes(new) {
        result.summarizes(before + new)
      }
    }
  }

  if added.total > max_total - stored.total {
    fail error.new(422, "That's more traffic than fits in that time.", code: "too_many_bytes")
  }

  stored.merge(added)
  stored.fold(stored_resolution)
  stored
}

pub fn History.traffic(self, operator: Operator, period: Period) -> Traffic {
  var traffic = Traffic.new(period)
  customer = operator.customer
  for row in @minutes.all()
      .from((customer, period.from.round_down(1m)))
      .before((customer, period.to)) {
    traffic.add(Period.starting(row.key().1, 1m), row.value())
  }

  traffic
}

// These are for `State.rules`, and look only at the rows that changed.

pub fn History.bytes_added_since(self, before: History) -> i128 {
  @minutes.total_change(before.minutes, tree => tree.total)
}

pub fn History.changed_only_for(self, before: History, customer: Str) -> Bool {
  @minutes.all_changes(before.minutes, ((owner, _), _, _) => owner == customer)
}

pub fn History.stayed_small_since(self, before: History) -> Bool {
  @minutes.all_new_values(before.minutes, tree => tree.nodes.size, size => size <= 2_000)
}
