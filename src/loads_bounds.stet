// What the loads say about a link's minutes, for the claims in loads.stet and history_record.stet.
part of loads

// The bytes that are known to be in this minute.
spec fn Loads.placed(self, link: LinkId, minute: Int) -> Int {
  load = @by_hour.row((link, minute.floor_div(60))) else return 0
  load.by_minute[minute.floor_mod(60)]
}

spec fn Loads.unplaced(self, link: LinkId, hour: Int) -> Int {
  @by_hour.row((link, hour))?.unplaced else 0
}

spec fn Loads.total(self, link: LinkId, hour: Int) -> Int {
  load = @by_hour.row((link, hour)) else return 0
  load.by_minute.sum() + load.unplaced
}

// Whether each link's hours have just what was posted, and no byte is placed in a wrong minute.
pub spec fn Loads.accounts_for(self, log: [Posted]) -> Bool {
  every link: LinkId, minute: Int {
    @placed(link, minute) <= bytes_during(log, link, minute, minute + 1)
  }
    and every link: LinkId, hour: Int {
      @total(link, hour) == bytes_during(log, link, 60 * hour, 60 * hour + 60)
    }
}

// Whether every byte that the link had in the hours of these minutes has a known minute.
pub spec fn Loads.is_placed(self, link: LinkId, first: Int, end: Int) -> Bool {
  every hour in first.floor_div(60)..end.ceil_div(60) { @unplaced(link, hour) == 0 }
}

pub proof fn empty_loads_are_true(link: LinkId, first: Int, end: Int) {
  claim Loads.empty().accounts_for([]) and Loads.empty().is_placed(link, first, end)
}

// Whether this is `before` with these bytes placed in that link's minute, and no other change.
pub spec fn Loads.follows(self, before: Loads, link: LinkId, time: Moment, bytes: Int) -> Bool {
  every it: LinkId, minute: Int {
    is_own = it == link and minute == minute_number(time)
    @placed(it, minute) == before.placed(it, minute) + (if is_own { bytes } else { 0 })
  }
    and every it: LinkId, hour: Int {
      is_own = it == link and hour == minute_number(time).floor_div(60)
      @total(it, hour) == before.total(it, hour) + (if is_own { bytes } else { 0 })
        and @unplaced(it, hour) == before.unplaced(it, hour)
    }
}

pub proof fn post_is_in_the_loads(
  before: Loads,
  after: Loads,
  log: [Posted],
  link: LinkId,
  time: Moment,
  added: Tree,
  readings: [Reading],
) {
  about before.accounts_for(log),
    added.summarizes(readings),
    after.follows(before, link, time, added.total)

  require before.accounts_for(log), added.summarizes(readings)
  require after.follows(before, link, time, added.total)

  claim after.accounts_for(log + as_posted(link, time, readings))

  spec longer = log + as_posted(link, time, readings)
  prove every it: LinkId, minute: Int {
    after.placed(it, minute) <= bytes_during(longer, it, minute, minute + 1)
  }
}

// Minutes of hours that have no row had no traffic, so skipping them leaves a Usage true.
proof fn gap_is_quiet(
  loads: Loads,
  usage: Usage,
  log: [Posted],
  link: LinkId,
  first: Int,
  done: Int,
  next: Int,
) {
  require loads.accounts_for(log), first <= done <= next, usage.is_true_of(log, link, first, done)
  require every hour: Int {
    if done < next and done < 60 * hour + 60 and 60 * hour < next {
      loads.by_hour.row((link, hour)) is none
    }
  }

  decreases next - done
  claim usage.is_true_of(log, link, first, next)

  if done < next {
    spec hour = done.floor_div(60)
    prove loads.total(link, hour) == 0
    bytes_add_up(log, link, 60 * hour, done, 60 * hour + 60)
    bytes_add_up(log, link, done, done + 1, 60 * hour + 60)
    bytes_add_up(log, link, first, done, done + 1)
    prove usage.is_true_of(log, link, first, done + 1)
    gap_is_quiet(loads, usage, log, link, first, done + 1, next)
  }
}

proof fn placed_bytes_were_posted(
  loads: Loads,
  load: Load,
  log: [Posted],
  link: LinkId,
  hour: Int,
  from: Int,
  to: Int,
) {
  require loads.accounts_for(log), identical(loads.by_hour.row((link, hour)), some(load))
  require 0 <= from <= to <= 60
  decreases to - from
  claim load.by_minute[from..to].sum() <= bytes_during(log, link, 60 * hour + from, 60 * hour + to)

  if from < to {
    placed_bytes_were_posted(loads, load, log, link, hour, from, to - 1)
    prove loads.placed(link, 60 * hour + to - 1) == load.by_minute[to - 1]
    bytes_add_up(log, link, 60 * hour + from, 60 * hour + to - 1, 60 * hour + to)
  }
}

// Some minutes of an hour had their placed bytes, and no more than the unplaced ones besides.
proof fn part_is_bounded(
  loads: Loads,
  load: Load,
  log: [Posted],
  link: LinkId,
  hour: Int,
  from: Int,
  to: Int,
) {
  require loads.accounts_for(log), identical(loads.by_hour.row((link, hour)), some(load))
  require 0 <= from <= to <= 60

  spec placed = load.by_minute[from..to].sum()
  spec posted = bytes_during(log, link, 60 * hour + from, 60 * hour + to)
  claim placed <= posted <= placed + load.unplaced
  claim if to - from == 60 { posted == placed + load.unplaced }

  placed_bytes_were_posted(loads, load, log, link, hour, 0, from)
  placed_bytes_were_posted(loads, load, log, link, hour, from, to)
  placed_bytes_were_posted(loads, load, log, link, hour, to, 60)
  bytes_add_up(log, link, 60 * hour, 60 * hour + from, 60 * hour + to)
  bytes_add_up(log, link, 60 * hour, 60 * hour + to, 60 * hour + 60)
}

proof fn part_is_true(
  loads: Loads,
  load: Load,
  log: [Posted],
  link: LinkId,
  hour: Int,
  from: Int,
  to: Int,
) {
  require loads.accounts_for(log), identical(loads.by_hour.row((link, hour)), some(load))
  require 0 <= from <= to <= 60
  claim are_true_minutes(60 * hour + from, load.by_minute[from..to], load.unplaced, log, link)

  part_is_bounded(loads, load, log, link, hour, from, to)
  prove every i in 0..to - from {
    bytes = bytes_during(log, link, 60 * hour + from + i, 60 * hour + from + i + 1)
    load.by_minute[from + i] <= bytes <= load.by_minute[from + i] + load.unplaced
  } by {
    part_is_bounded(loads, load, log, link, hour, from + i, from + i + 1)
  }
}
