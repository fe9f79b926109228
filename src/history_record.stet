// Records a post.
part of history

// Adds a link's traffic to the minute that `time` is in, or to its hour if it's late.
pub fn History.record(
  edit self,
  appliance: Appliance,
  link_name: Str,
  time: Moment,
  added: Tree,
  now: Moment,
  max_late: Duration,
) {
  // A post's hour isn't yet due if it goes in a minute, so this puts that after `first_minute`.
  require now > first_minute + minutes_kept_for + 2h and time < last_minute

  // No route or job files traffic under a time that's far from the server's clock.
  proved require now - max_late <= time <= now + promised.max_post_lead
  spec own = link_id(appliance.customer, link_name)
  claim if fails { identical(self, old self) }
  claim if succeeds { @total() == (old self).total() + added.total }
  claim if succeeds { @follows(old self, own, time, added) }
  claim if succeeds {
    every log: List<Posted>, readings: List<Reading> {
      if (old self).accounts_for(log) and added.summarizes(readings) {
        @accounts_for(log + as_posted(own, time, readings))
      }
    }
  }

  claim if succeeds {
    @loads.follows(old @loads, own, time, added.total) and @uncounted == old @uncounted
  }

  claim if succeeds {
    every log: List<Posted>, readings: List<Reading> {
      if (old @loads).accounts_for(log) and added.summarizes(readings) {
        @loads.accounts_for(log + as_posted(own, time, readings))
      }
    }
  }

  // The bytes go in their own row, and are refused only if they don't fit there.
  spec is_late = now >= time.round_down(1h) + promised.merge_age
  spec minute = (own, time.round_down(1m))
  spec hour = (own, time.round_down(1h))
  spec in_minute = ((old @minutes).row(minute)?.total else 0) + added.total
  spec in_hour = ((old @hours).row(hour)?.total else 0) + added.total
  spec fits = if is_late {
    in_hour <= promised.max_hour_bytes
  } else {
    in_minute <= promised.max_minute_bytes
  }

  claim succeeds == (fits or added.total == 0)
  claim if succeeds and is_late { (@hours.row(hour)?.total else 0) == in_hour }
  claim if succeeds and not is_late { (@minutes.row(minute)?.total else 0) == in_minute }

  if added.total == 0 { return }

  link = link_id(appliance.customer, link_name)
  if now < merge_time(time) {
    add_to_row(edit @minutes, 1m, link, time, added, max_minute_total)
  } else {
    add_to_row(edit @hours, 1h, link, time, added, max_hour_total)
  }

  @loads.add(link, time, added.total)
}

// Adds traffic to the row that `time` is in, in a table whose rows each cover `length`.
fn add_to_row<By: store.Indexes<Slot, Tree>>(
  edit rows: Trees<By>,
  length: RowLength,
  link: LinkId,
  time: Moment,
  added: Tree,
  max_total: Int,
) {
  require time < last_minute
  spec changed = (link, time.round_down(length))
  claim if fails { identical(rows, old rows) }
  claim fails == (((old rows).row(changed)?.total else 0) + added.total > max_total)
  claim if succeeds {
    rows.differs_only_at(old rows, changed) and total_of(rows) == total_of(old rows) + added.total
  }

  claim if succeeds {
    rows.row(changed) is some(tree) and tree.nodes.size <= promised.max_tree_nodes
  }

  claim if succeeds {
    every question: Question {
      least_in(rows.entries(), length, question)
        <= least_in((old rows).entries(), length, question)
          + least_from(changed, added, length, question)
    }
  }

  claim if succeeds {
    every question: Question {
      most_in(rows.entries(), length, question)
        >= most_in((old rows).entries(), length, question)
          + most_from(changed, added, length, question)
    }
  }

  slot: Slot = (link, time.round_down(length))
  rows.put(slot, with_added(rows.get(slot) else Tree.empty(), added, max_total))
}

fn with_added(take stored: Tree, added: Tree, max_total: Int) -> Tree {
  claim fails == (old stored.total + added.total > max_total)
  claim if succeeds {
    result.covers(old stored, added) and result.nodes.size <= promised.max_tree_nodes
  }

  if added.total > max_total - stored.total {
    fail error.new(422, "That's more traffic than fits in that time.", code: "too_many_bytes")
  }

  stored.merge(added)
  stored.fold(stored_resolution)
  stored
}
