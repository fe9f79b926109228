// Just what a report gathers from a table, for the claims in history_walk.stet. It's worked out
// from the source's own rows, which gives both the bounds and that no other link's rows matter.
part of history

// Whether the source has the same rows in both.
pub spec fn History.is_same_for(self, other: History, source: Source) -> Bool {
  identical(own_rows(@minutes.entries(), source), own_rows(other.minutes.entries(), source))
    and identical(own_rows(@hours.entries(), source), own_rows(other.hours.entries(), source))
}

spec fn own_rows(rows: [(Slot, Tree)], source: Source) -> [(Slot, Tree)] {
  rows.filter(row => source.has(row.0.0))
}

// The rows that a report reads from one table, in order.
spec fn rows_read(
  rows: [(Slot, Tree)],
  source: Source,
  period: Period,
  length: RowLength,
) -> [(Slot, Tree)] {
  own_rows(rows, source).filter(row => period.from.round_down(length) <= row.0.1 < period.to)
}

// The rows that it doesn't read count for nothing.
proof fn reads_enough(rows: [(Slot, Tree)], source: Source, period: Period, length: RowLength) {
  spec read = rows_read(rows, source, period, length)
  claim every scope: Scope, excluded: Exclusions {
    question = Question { source, period, scope, excluded }
    least_in(read, length, question) == least_in(rows, length, question)
  }

  claim every scope: Scope, excluded: Exclusions {
    question = Question { source, period, scope, excluded }
    most_in(read, length, question) == most_in(rows, length, question)
  }
}

// The traffic that a report is made from, unless it's refused.
pub spec fn History.gathered(
  self,
  source: Source,
  period: Period,
  excluded: Exclusions,
) -> Traffic? {
  hours = rows_read(@hours.entries(), source, period, 1h)
  minutes = rows_read(@minutes.entries(), source, period, 1m)
  compacted(try with_rows(try with_rows(Traffic.new(period, excluded), hours, 1h), minutes, 1m))
}

fn compacted(traffic: Traffic) -> Traffic? {
  var small = copy traffic
  small.compact()
  small
}

pub proof fn others_change_no_traffic(
  one: History,
  other: History,
  source: Source,
  period: Period,
  excluded: Exclusions,
) {
  about one.is_same_for(other, source), one.gathered(source, period, excluded)

  require one.is_same_for(other, source)

  spec total = Question { source, period, scope: :everything, excluded }
  claim identical(one.gathered(source, period, excluded), other.gathered(source, period, excluded))
  claim one.most(total) == other.most(total)

  reads_enough(one.hours.entries(), source, period, 1h)
  reads_enough(other.hours.entries(), source, period, 1h)
  reads_enough(one.minutes.entries(), source, period, 1m)
  reads_enough(other.minutes.entries(), source, period, 1m)
}

// What comes of adding these rows one by one. It's none if one of them is refused.
spec fn with_rows(traffic: Traffic, rows: [(Slot, Tree)], length: RowLength) -> Traffic? {
  (slot, tree) = rows.last() else return traffic
  before = try with_rows(traffic, rows[..rows.size - 1], length)
  with_row(before, Period.starting(slot.1, length), tree)
}

fn with_row(traffic: Traffic, stored_for: Period, stored: Tree) -> Traffic? {
  var next = copy traffic
  next.add(stored_for, stored) catch _ { return none }
  next
}

// Whether `traffic` is `before` with these rows added. Its totals are exact, and its other bounds
// are no narrower than the rows'.
spec fn has_gathered(
  traffic: Traffic,
  before: Traffic,
  rows: [(Slot, Tree)],
  length: RowLength,
  source: Source,
) -> Bool {
  opaque

  claim if result {
    traffic.period == before.period and traffic.excluded == before.excluded
  }

  claim if result {
    total = Question {
      source,
      period: before.period,
      scope: :everything,
      excluded: before.excluded,
    }

    traffic.most(:everything) == before.most(:everything) + most_in(rows, length, total)
  }

  traffic.period == before.period and traffic.excluded == before.excluded and every scope: Scope {
    question = Question { source, period: before.period, scope, excluded: before.excluded }
    least = before.least(scope) + least_in(rows, length, question)
    most = before.most(scope) + most_in(rows, length, question)
    if scope is :everything {
      traffic.least(scope) == least and traffic.most(scope) == most
    } else {
      traffic.least(scope) <= least and traffic.most(scope) >= most
    }
  }
}

spec fn is_read(slot: Slot, length: RowLength, source: Source, period: Period) -> Bool {
  source.has(slot.0) and period.from.round_down(length) <= slot.1 < period.to
}

proof fn next_row_counts(rows: [(Slot, Tree)], done: Int, length: RowLength, total: Question) {
  require 0 <= done < rows.size, total.scope is :everything
  require is_read(rows[done].0, length, total.source, total.period)
  claim most_in(rows[..done], length, total) + rows[done].1.most(:everything, total.excluded)
    <= most_in(rows, length, total)
}

proof fn gathers_next_row(
  first: Traffic,
  was: Traffic,
  traffic: Traffic,
  rows: [(Slot, Tree)],
  done: Int,
  length: RowLength,
  source: Source,
) {
  require 0 <= done < rows.size, is_read(rows[done].0, length, source, first.period)
  require has_gathered(was, first, rows[..done], length, source)
  require identical(
    some(traffic),
    with_row(was, Period.starting(rows[done].0.1, length), rows[done].1),
  )
  claim has_gathered(traffic, first, rows[..done + 1], length, source)
}

// `rows_read` has just the rows in the range, in the order that walks give them.
proof fn rows_read_are_in_order<By: store.Indexes<Slot, Tree>>(
  rows: Trees<By>,
  source: Source,
  period: Period,
  length: RowLength,
) {
  spec own = rows_read(rows.entries(), source, period, length)
  claim is_in_order(own) by { filters_keep_order(rows.entries(), source, period, length) }
  claim every (slot, tree) in own {
    is_read(slot, length, source, period) and identical(rows.row(slot), some(tree))
  }

  claim every slot: Slot {
    if is_read(slot, length, source, period) and rows.row(slot) is not none {
      any i in 0..own.size { own[i].0 == slot }
    }
  }
}

spec fn is_in_order(rows: [(Slot, Tree)]) -> Bool {
  every i in 0..rows.size {
    every j in 0..i { rows[j].0 < rows[i].0 }
  }
}

proof fn filters_keep_order(
  rows: [(Slot, Tree)],
  source: Source,
  period: Period,
  length: RowLength,
) {
  require is_in_order(rows)
  claim is_in_order(rows_read(rows, source, period, length))

  prove is_in_order(own_rows(rows, source))
}
