// Each link's stored traffic, as a tree for each recent minute and for each older hour. The
// tables are private, and a route can reach only the customer of its caller's key. This file has
// the tables, and each job on them has a part.
part history_record, history_merge, history_walk, history_rules, history_upgrade
part history_bounds, history_walk_proofs

import error
import server/store
import ./access { Appliance }
import ./exclusions { Exclusions }
import ./links { LinkId, Source, link_id }
import ./loads { Loads, post_is_in_the_loads }
import ./period { Period }
import ./posted {
  Posted, Question, Scope, answer_after_post, as_posted, readings_in, remaining, true_answer,
}
import ./promised
import ./region { Region }
import ./traffic { Traffic, too_many_bytes }
import ./tree { Bytes, Reading, Tree }

// A stored tree has at most twice this many nodes.
pub const stored_resolution = 1_000

// This is 133 Tbit/s for one link, and keeps an hour's total well within an Int.
const max_minute_total = 1_000_000_000_000_000
const max_hour_total = 60 * max_minute_total

// How long after an hour ends its minutes are merged.
const minutes_kept_for = 24h

// Arithmetic on times is clamped at the ends of their range, which are over twice as far off as
// these.
const first_minute = Moment.from_seconds(-(1 << 38))
const last_minute = Moment.from_seconds(1 << 38)

// A link, and the time at which a stored tree's traffic starts.
type Slot = (LinkId, Moment)

// How much time each row of a table covers.
type RowLength = Duration where it == 1m or it == 1h

type Trees<By: store.Indexes<(LinkId, Moment), Tree>> = store.Table<Slot, Tree, store.OnDisk, By>

// Each byte is in just one tree, which is either its minute's or its hour's. `loads` counts it too.
pub type History {
  minutes: Trees<MinuteIndexes> = store.Table(),
  hours: Trees<store.NoIndexes> = store.Table(),
  pub readonly loads: Loads = Loads.empty(),
  uncounted: Uncounted = :minutes_and_hours(none),
}

pub History is store.Tables

data MinuteIndexes { merges: store.Due }

MinuteIndexes is store.Indexes<Slot, Tree> {
  fn add_keys(edit self, slot: Slot, _tree: Tree) { @merges.add(merge_time(slot.1)) }
}

fn merge_time(time: Moment) -> Moment { time.round_down(1h) + 1h + minutes_kept_for }

pub fn History.empty() -> History { History {} }
