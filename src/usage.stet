// How busy one link was in one period, summed up minute by minute.
import ./links { LinkId, Speed }
import ./posted { Posted, bytes_add_up, bytes_during, true_full_minutes, true_peak }
import ./traffic { too_many_bytes }
import ./tree { Bounds, Bytes }

// The minutes from the one numbered `first` until just before `end`.
pub data Run { first: Int, end: Int }

const max_listed_runs = 10

pub type Usage {
  // No minute is full if the link has no speed.
  pub readonly speed: Speed?,
  pub readonly bytes: Bounds,
  pub readonly peak: Bounds,
  // The number of the first minute that surely had `peak.at_least` bytes, unless that's 0.
  pub readonly peak_at: Int?,
  pub readonly full_minutes: Bounds,
  // The longest runs of surely full minutes, and then the latest one, which may still grow.
  runs: List<Run>,
}

pub spec fn Usage.is_true_of(self, log: [Posted], link: LinkId, first: Int, end: Int) -> Bool {
  @bytes.has(bytes_during(log, link, first, end)) and @has_true_minutes(log, link, first, end)
}

spec fn Usage.has_true_minutes(self, log: [Posted], link: LinkId, first: Int, end: Int) -> Bool {
  @peak.has(true_peak(log, link, first, end))
    and (if @speed is some(speed) {
      @full_minutes.has(true_full_minutes(log, link, first, end, speed))
    } else {
      true
    })
}

pub spec fn Usage.is_exact(self) -> Bool {
  @bytes.is_exact() and @peak.is_exact() and @full_minutes.is_exact()
}

// Whether what's given to `add_minutes` is true of the log.
pub spec fn are_true_minutes(
  first: Int,
  by_minute: [Bytes],
  unplaced: Bytes,
  log: [Posted],
  link: LinkId,
) -> Bool {
  posted = bytes_during(log, link, first, first + by_minute.size)
  by_minute.sum() <= posted <= by_minute.sum() + unplaced
    and (by_minute.size != 60 or posted == by_minute.sum() + unplaced)
    and every i in 0..by_minute.size {
      by_minute[i] <= bytes_during(log, link, first + i, first + i + 1) <= by_minute[i] + unplaced
    }
}

pub fn Usage.new(speed: Speed?) -> Usage {
  zero = Bounds { at_least: 0, at_most: 0 }
  Usage { speed, bytes: zero, peak: zero, peak_at: none, full_minutes: zero, runs: [] }
}

// Adds some or all of one hour's minutes, from the one numbered `first`. They come after all that
// were added before. The hour also had `unplaced` bytes, in minutes that aren't known.
pub fn Usage.add_minutes(edit self, first: Int, by_minute: [Bytes], unplaced: Bytes = 0) {
  claim @speed == old @speed
  claim if succeeds and (old self).is_exact() and unplaced == 0 { @is_exact() }
  claim if succeeds {
    every log: List<Posted>, link: LinkId, from: Int {
      if from <= first
          and (old self).is_true_of(log, link, from, first)
          and are_true_minutes(first, by_minute, unplaced, log, link) {
        @is_true_of(log, link, from, first + by_minute.size)
      }
    }
  }

  placed = by_minute.sum()
  if placed + unplaced > Int.max_value() - @bytes.at_most { fail too_many_bytes() }
  @bytes.at_least += if by_minute.size == 60 { placed + unplaced } else { placed }
  @bytes.at_most += placed + unplaced
  for i, bytes in by_minute {
    invariant every log: List<Posted>, link: LinkId, from: Int {
      if from <= first
          and (old self).is_true_of(log, link, from, first)
          and are_true_minutes(first, by_minute, unplaced, log, link) {
        @has_true_minutes(log, link, from, first + i)
      }
    }

    @add_minute(first + i, Bounds { at_least: bytes, at_most: bytes + unplaced })
  }

  prove every log: List<Posted>, link: LinkId, from: Int {
    if from <= first
        and (old self).is_true_of(log, link, from, first)
        and are_true_minutes(first, by_minute, unplaced, log, link) {
      @bytes.has(bytes_during(log, link, from, first + by_minute.size))
    }
  } by {
    if from <= first { bytes_add_up(log, link, from, first, first + by_minute.size) }
  }
}

fn Usage.add_minute(edit self, minute: Int, bytes: Bounds) {
  claim @bytes == old @bytes and @speed == old @speed
  claim if (old self).is_exact() and bytes.is_exact() { @is_exact() }
  claim every log: List<Posted>, link: LinkId, from: Int {
    if from <= minute
        and (old self).has_true_minutes(log, link, from, minute)
        and bytes.has(bytes_during(log, link, minute, minute + 1)) {
      @has_true_minutes(log, link, from, minute + 1)
    }
  }

  if bytes.at_least > @peak.at_least {
    @peak.at_least = bytes.at_least
    @peak_at = minute
  }

  @peak.at_most = max(@peak.at_most, bytes.at_most)

  speed = @speed else return
  if bytes.at_most >= fewest_bytes_to_fill(speed) { @full_minutes.at_most += 1 }
  if bytes.at_least >= fewest_bytes_to_fill(speed) {
    @full_minutes.at_least += 1
    add_to_runs(edit @runs, minute)
  }
}

// That's 90% of what the link carries in 60 seconds.
fn fewest_bytes_to_fill(speed: Speed) -> Int { (speed * 60 * 90).ceil_div(8 * 100) }

fn add_to_runs(edit runs: List<Run>, minute: Int) {
  if runs.last()?.end == minute {
    runs[runs.size - 1].end += 1
  } else {
    runs = longest(runs)
    runs.push(Run { first: minute, end: minute + 1 })
  }
}

// Returns the ten longest runs of surely full minutes, the longest first and the earliest on a tie.
pub fn Usage.longest_runs(self) -> List<Run> { longest(@runs) }

fn longest(runs: [Run]) -> List<Run> {
  var sorted = runs.sorted_by(run => (run.first - run.end, run.first))
  sorted.truncate(max_listed_runs)
  sorted
}
