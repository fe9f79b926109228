// How busy one link was in one period, summed up minute by minute.
import ./traffic { too_many_bytes }
import ./tree { Bounds, Bytes }

pub type Usage {
  pub readonly bytes: Bounds,
  pub readonly peak: Bounds,
  // The number of the first minute that surely had `peak.at_least` bytes, unless that's 0.
  pub readonly peak_at: Int?,
}

pub fn Usage.new() -> Usage {
  zero = Bounds { at_least: 0, at_most: 0 }
  Usage { bytes: zero, peak: zero, peak_at: none }
}

// Adds the minutes from the one numbered `first`, which come after all that were added before.
pub fn Usage.add_minutes(edit self, first: Int, by_minute: [Bytes]) {
  total = by_minute.sum()
  if total > Int.max_value() - @bytes.at_most { fail too_many_bytes() }
  @bytes.at_least += total
  @bytes.at_most += total
  for i, bytes in by_minute {
    @add_minute(first + i, Bounds { at_least: bytes, at_most: bytes })
  }
}

fn Usage.add_minute(edit self, minute: Int, bytes: Bounds) {
  if bytes.at_least > @peak.at_least {
    @peak.at_least = bytes.at_least
    @peak_at = minute
  }

  @peak.at_most = max(@peak.at_most, bytes.at_most)
}
