// Each link's stored traffic, as a tree for each recent minute and for each older hour. The
// tables are private, and a route can reach only the customer of its caller's key.
part history_bounds, history_upgrade, history_walk

import error
import server/store
import ./access { Appliance }
import ./exclusions { Exclusions }
import ./links { LinkId, Source, link_id }
import ./loads { Loads, post_is_in_the_loads }
import ./period { Period }
import ./posted { Posted, Question, answer_after_post, as_posted, readings_in, true_answer }
import ./region { Region }
import ./traffic { Traffic, too_many_bytes }
import ./tree { Bytes, Reading, Scope, Tree, remaining, true_bytes_in }

// A stored tree has at most 2,000 nodes.
pub const stored_resolution = 1_000

// This is 133 Tbit/s for one link, and keeps an hour's total well within an Int.
const max_minute_total = 1_000_000_000_000_000

// How long after an hour ends its minutes are merged.
const minutes_kept_for = 24h

// Arithmetic on times is clamped at the ends of their range, which are over twice as far off as
// these.
const first_minute = Moment.from_seconds(-(1 << 38))
const last_minute = Moment.from_seconds(1 << 38)

// A link, and the time at which a stored tree's traffic starts.
type Slot = (LinkId, Moment)

// How much time each row of a table covers.
type RowLength = Duration where it == 1m or it == 1h

type Trees<By: store.Indexes<(LinkId, Moment), Tree>> = store.Table<Slot, Tree, store.OnDisk, By>

// Each byte is in just one tree, which is either its minute's or its hour's. `loads` counts it too.
pub type History {
  minutes: Trees<MinuteIndexes> = store.Table(),
  hours: Trees<store.NoIndexes> = store.Table(),
  pub readonly loads: Loads = Loads.empty(),
  uncounted: Uncounted = :minutes_and_hours(none),
}

pub History is store.Tables

data MinuteIndexes { merges: store.Due }

MinuteIndexes is store.Indexes<Slot, Tree> {
  fn add_keys(edit self, slot: Slot, _tree: Tree) { @merges.add(merge_time(slot.1)) }
}

fn merge_time(time: Moment) -> Moment { time.round_down(1h) + 1h + minutes_kept_for }

pub fn History.empty() -> History { History {} }

spec fn History.total(self) -> Int { total_of(@minutes) + total_of(@hours) }

spec fn total_of<By: store.Indexes<Slot, Tree>>(rows: Trees<By>) -> Int {
  rows.sum(tree => tree.total)
}

// Adds a link's traffic to the minute that `time` is in, or to its hour if it's late.
pub fn History.record(
  edit self,
  appliance: Appliance,
  link_name: Str,
  time: Moment,
  added: Tree,
  now: Moment,
  max_late: Duration,
) {
  require now > first_minute + 26h and time < last_minute

  // No route or job files traffic under a time that's far from the server's clock.
  proved require now - max_late <= time <= now + 1h
  spec own = link_id(appliance.customer, link_name)
  claim if fails { identical(self, old self) }
  claim if succeeds { @total() == (old self).total() + added.total }
  claim if succeeds { @follows(old self, own, time, added) }
  claim if succeeds {
    every log: List<Posted>, readings: List<Reading> {
      if (old self).accounts_for(log) and added.summarizes(readings) {
        @accounts_for(log + as_posted(own, time, readings))
      }
    }
  }

  claim if succeeds {
    @loads.follows(old @loads, own, time, added.total) and @uncounted == old @uncounted
  }

  claim if succeeds {
    every log: List<Posted>, readings: List<Reading> {
      if (old @loads).accounts_for(log) and added.summarizes(readings) {
        @loads.accounts_for(log + as_posted(own, time, readings))
      }
    }
  }

  // The bytes go in their own row, and are refused only if they don't fit there.
  spec is_late = now >= time.round_down(1h) + 25h
  spec minute = (own, time.round_down(1m))
  spec hour = (own, time.round_down(1h))
  spec in_minute = ((old @minutes).row(minute)?.total else 0) + added.total
  spec in_hour = ((old @hours).row(hour)?.total else 0) + added.total
  spec fits = if is_late { in_hour <= 60 * 10.power(15) } else { in_minute <= 10.power(15) }
  claim succeeds == (fits or added.total == 0)
  claim if succeeds and is_late { (@hours.row(hour)?.total else 0) == in_hour }
  claim if succeeds and not is_late { (@minutes.row(minute)?.total else 0) == in_minute }

  if added.total == 0 { return }

  link = link_id(appliance.customer, link_name)
  if now < merge_time(time) {
    add_to_row(edit @minutes, 1m, link, time, added, max_minute_total)
  } else {
    add_to_row(edit @hours, 1h, link, time, added, 60 * max_minute_total)
  }

  @loads.add(link, time, added.total)
}

// Adds traffic to the row that `time` is in, in a table whose rows each cover `length`.
fn add_to_row<By: store.Indexes<Slot, Tree>>(
  edit rows: Trees<By>,
  length: RowLength,
  link: LinkId,
  time: Moment,
  added: Tree,
  max_total: Int,
) {
  require time < last_minute
  spec changed = (link, time.round_down(length))
  claim if fails { identical(rows, old rows) }
  claim fails == (((old rows).row(changed)?.total else 0) + added.total > max_total)
  claim if succeeds {
    rows.differs_only_at(old rows, changed) and total_of(rows) == total_of(old rows) + added.total
  }

  claim if succeeds { rows.row(changed) is some(tree) and tree.nodes.size <= 2_000 }
  claim if succeeds {
    every question: Question {
      least_in(rows.entries(), length, question)
        <= least_in((old rows).entries(), length, question)
          + least_from(changed, added, length, question)
    }
  }

  claim if succeeds {
    every question: Question {
      most_in(rows.entries(), length, question)
        >= most_in((old rows).entries(), length, question)
          + most_from(changed, added, length, question)
    }
  }

  slot: Slot = (link, time.round_down(length))
  rows.put(slot, with_added(rows.get(slot) else Tree.empty(), added, max_total))
}

fn with_added(take stored: Tree, added: Tree, max_total: Int) -> Tree {
  claim fails == (old stored.total + added.total > max_total)
  claim if succeeds {
    result.covers(old stored, added) and result.nodes.size <= 2_000
  }

  claim if succeeds {
    every before: List<Reading>, new: List<Reading> {
      if (old stored).summarizes(before) and added.summarizes(new) {
        result.summarizes(before + new)
      }
    }
  }

  if added.total > max_total - stored.total {
    fail error.new(422, "That's more traffic than fits in that time.", code: "too_many_bytes")
  }

  stored.merge(added)
  stored.fold(stored_resolution)
  stored
}

pub fn History.merge_times(self) -> store.Times<Slot> { @minutes.times(it => it.merges) }

// Replaces all the minutes of this minute's hour with one tree.
pub fn History.merge_hour(edit self, minute: Slot) {
  require minute.1 >= first_minute
  claim @total() == (old self).total()
  claim identical(@loads, old @loads) and @uncounted == old @uncounted
  claim if (old self).is_aligned() { @loosens(old self) }
  claim every log: List<Posted> {
    if (old self).accounts_for(log) { @accounts_for(log) }
  }

  // That hour's minutes are all gone, and no others are touched.
  spec from = minute.1.round_down(1h)
  claim every slot: Slot {
    is_merged = slot.0 == minute.0 and from <= slot.1 < from + 1h
    identical(@minutes.row(slot), if is_merged { none } else { (old @minutes).row(slot) })
  }

  (link, start) = (minute.0, minute.1.round_down(1h))
  var hour = @hours.get((link, start)) else Tree.empty()
  spec total_before = hour.total + total_of(@minutes)
  spec first_hour = hour
  slots = @minutes.all().from((link, start)).before((link, start + 1h)).keys()
  prove every it: Slot {
    slots.has(it) == (it.0 == link and start <= it.1 < start + 1h and @minutes.row(it) is not none)
  }

  for done, slot in slots {
    invariant hour.total + total_of(@minutes) == total_before
    invariant every it: Slot {
      identical(@minutes.row(it), if slots[..done].has(it) { none } else { (old @minutes).row(it) })
    }

    invariant if (old self).is_aligned() {
      is_partly_merged((link, start), old @minutes, first_hour, @minutes, hour)
    }

    prove slot.0 == link and slot.1.round_down(1h) == start
    prove if (old self).is_aligned() { is_minute_of(slot, (link, start)) }
    move_minute(edit @minutes, slot, edit hour)
  }

  save_hour(edit @hours, (link, start), hour)
}

fn save_hour(edit hours: Trees<store.NoIndexes>, slot: Slot, take hour: Tree) {
  claim hours.differs_only_at(old hours, slot)
  claim hours.row(slot) is some(saved)
    and saved.total == old hour.total
    and saved.nodes.size <= 2_000
  claim total_of(hours)
    == total_of(old hours) - ((old hours).row(slot)?.total else 0) + old hour.total
  claim every question: Question {
    least_in(hours.entries(), 1h, question) + least_from(slot, (old hours).row(slot), 1h, question)
      <= least_in((old hours).entries(), 1h, question) + least_from(slot, old hour, 1h, question)
  }

  claim every question: Question {
    most_in(hours.entries(), 1h, question) + most_from(slot, (old hours).row(slot), 1h, question)
      >= most_in((old hours).entries(), 1h, question) + most_from(slot, old hour, 1h, question)
  }

  hour.fold(stored_resolution)
  hours.put(slot, hour)
}

fn move_minute(edit minutes: Trees<MinuteIndexes>, slot: Slot, edit hour: Tree) {
  claim minutes.differs_only_at(old minutes, slot) and minutes.row(slot) is none
  claim (old minutes).row(slot) is some(moved) and hour.covers(old hour, moved)
  claim hour.total + total_of(minutes) == old hour.total + total_of(old minutes)
  claim every hour_slot: Slot {
    if is_minute_of(slot, hour_slot) {
      is_partly_merged(hour_slot, old minutes, old hour, minutes, hour)
    }
  }

  hour.merge(minutes.get(slot) else panic("a row that was just listed is there"))
  minutes.remove(slot)
}

pub fn History.traffic(self, source: Source, period: Period, excluded: Exclusions) -> Traffic {
  claim if succeeds {
    every log: List<Posted> {
      readings = remaining(readings_in(log, source, period), excluded)
      if @accounts_for(log) { result.allows(readings) and result.allows_total(readings) }
    }
  }

  // The total, and whether it's too large, depend only on the links that were asked for.
  spec total = Question { source, period, scope: :everything, excluded }
  claim fails == (@most(total) > Int.max_value())
  claim if succeeds {
    result.period == period
      and result.least(:everything) == @least(total)
      and result.most(:everything) == @most(total)
  }

  claim if fails error.Error(refusal) { identical(refusal, too_many_bytes()) }
  claim if succeeds { identical(some(result), @gathered(source, period, excluded)) }

  proof reads_enough(@hours.entries(), source, period, 1h)
  proof reads_enough(@minutes.entries(), source, period, 1m)
  var traffic = Traffic.new(period, excluded)
  add_rows(edit traffic, @hours, source, 1h)
  add_rows(edit traffic, @minutes, source, 1m)
  traffic.compact()

  prove every log: List<Posted>, region: Region {
    if @accounts_for(log) {
      traffic.least(:within(region))
        <= true_answer(log, Question { ..total, scope: :within(region) })
        <= traffic.most(:within(region))
    }
  }

  traffic
}

// Adds the source's rows that overlap the period, from a table whose rows each cover `length`.
fn add_rows<By: store.Indexes<Slot, Tree>>(
  edit traffic: Traffic,
  rows: Trees<By>,
  source: Source,
  length: RowLength,
) {
  proved require traffic.most(:everything) <= Int.max_value()
  spec period = (old traffic).period
  spec total = Question { source, period, scope: :everything, excluded: (old traffic).excluded }
  spec own = rows_read(rows.entries(), source, period, length)
  claim fails == ((old traffic).most(:everything) + most_in(own, length, total) > Int.max_value())
  claim if fails error.Error(refusal) { identical(refusal, too_many_bytes()) }
  claim if succeeds {
    identical(some(traffic), with_rows(old traffic, own, length))
  }

  claim if succeeds { has_gathered(traffic, old traffic, own, length, source) }

  links = links_to_read(rows, source)
  proof rows_read_are_in_order(rows, source, period, length)
  spec var done = 0
  for at, link in links {
    invariant 0 <= done <= own.size and traffic.most(:everything) <= Int.max_value()
    invariant every i in 0..own.size {
      (i >= done) == (at < links.size and own[i].0.0 >= links[at])
    }

    invariant identical(some(traffic), with_rows(old traffic, own[..done], length))
    invariant has_gathered(traffic, old traffic, own[..done], length, source)

    first: Slot = (link, traffic.period.from.round_down(length))
    end: Slot = (link, traffic.period.to)
    walk = rows.all().from(first).before(end)
    spec on_link = walk.rows_left()
    prove source.has(link)
    prove every slot: Slot {
      is_walked = slot.0 == link and is_read(slot, length, source, period)
      identical(on_link.get(slot), if is_walked { rows.row(slot) } else { none })
    }

    prove every i in 0..own.size { on_link.has(own[i].0) == (own[i].0.0 == link) }
    prove every i in 0..own.size { (i >= done) == (own[i].0.0 >= link) }
    for row in walk {
      invariant 0 <= done <= own.size and traffic.most(:everything) <= Int.max_value()
      invariant every i in 0..own.size {
        (i >= done) == (_rest.rows_left().has(own[i].0) or own[i].0.0 > link)
      }

      invariant identical(some(traffic), with_rows(old traffic, own[..done], length))

      // The bounds so far are those of the rows so far.
      invariant has_gathered(traffic, old traffic, own[..done], length, source)

      prove on_link.has(row.key()) and row.key().0 == link
      prove any i in done..own.size { own[i].0 == row.key() }
      prove done < own.size and own[done].0 <= row.key()
      prove own[done].0 == row.key()
      prove identical(own[done].1, row.value())
      prove most_in(own[..done], length, total) + own[done].1.most(:everything, total.excluded)
          <= most_in(own, length, total) by {
        next_row_counts(own, done, length, total)
      }

      spec was = traffic
      traffic.add(Period.starting(row.key().1, length), row.value())
      proof gathers_next_row(old traffic, was, traffic, own, done, length, source)
      spec done += 1
    }
  }

  prove done == own.size
}

// Returns the source's links in order, leaving out none that has a row.
fn links_to_read<By: store.Indexes<Slot, Tree>>(rows: Trees<By>, source: Source) -> List<LinkId> {
  claim result.size > 0 and every link in result { source.has(link) }
  claim every i in 0..result.size {
    every j in 0..i { result[j] < result[i] }
  }

  claim every slot: Slot {
    if source.has(slot.0) and rows.row(slot) is not none { result.has(slot.0) }
  }

  var links: List<LinkId> = [source.link]
  (first, end) = source.others else return links
  var next = next_link(rows, first, end)
  while next is some(link) {
    invariant if next is some(found) {
      first < found < end and every it in links { it < found }
    }

    invariant every slot: Slot {
      if source.has(slot.0) and rows.row(slot) is not none {
        links.has(slot.0) or (next is some(found) and found <= slot.0)
      }
    }

    links.push(link)
    next = next_link(rows, link, end)
  }

  links
}

// Returns the first link with a row, of those that are between these two.
fn next_link<By: store.Indexes<Slot, Tree>>(
  rows: Trees<By>,
  after: LinkId,
  end: LinkId,
) -> LinkId? {
  claim if result is some(link) { after < link < end }
  claim every slot: Slot {
    if after < slot.0 < end and rows.row(slot) is not none {
      result is some(link) and link <= slot.0
    }
  }

  for row in rows.all().after(after).before(end) { return row.key().0 }
  none
}

// These are for `State.rules`, and look only at the rows that changed.

// Returns the bytes that each changed row has gained, which are negative if it lost some. A minute
// that's gone is charged to its own link's row for its own hour, so a merge gains just nothing.
pub fn History.gains_since(self, before: History) -> List<i128> {
  var minute_gains = List<i128>(), hour_gains = Map<Slot, i128>()
  _ = @minutes.all_changes(before.minutes, ((link, start), was, now) => {
    gain = i128(now?.total else 0) - (was?.total else 0)
    if now is none {
      hour_gains.get_or_insert((link, start.round_down(1h)), 0) += gain
    } else {
      minute_gains.push(gain)
    }

    true
  })

  _ = @hours.all_changes(before.hours, (slot, was, now) => {
    hour_gains.get_or_insert(slot, 0) += i128(now?.total else 0) - (was?.total else 0)
    true
  })

  minute_gains + hour_gains.values()
}

pub fn History.changed_only_for(self, before: History, is_own: fn(LinkId) -> Bool) -> Bool {
  @minutes.all_changes(before.minutes, ((link, _), _, _) => is_own(link))
    and @hours.all_changes(before.hours, ((link, _), _, _) => is_own(link))
}

pub fn History.stayed_small_since(self, before: History) -> Bool {
  @minutes.all_new_values(before.minutes, tree => tree.nodes.size, size => size <= 2_000)
    and @hours.all_new_values(before.hours, tree => tree.nodes.size, size => size <= 2_000)
}

pub fn History.stayed_tight_since(self, before: History) -> Bool {
  @minutes.all_new_values(before.minutes, is_tight, holds => holds)
    and @hours.all_new_values(before.hours, is_tight, holds => holds)
}

// Whether no folded node has over 0.1% of the total, which is what keeps the bounds close.
fn is_tight(tree: Tree) -> Bool {
  tree.nodes.all(node => node.block.is_address() or node.bytes <= tree.total / 1_000)
}
