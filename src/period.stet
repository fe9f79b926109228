// Stretches of time.
import json { Json }

// It includes `from`, and ends just before `to`.
pub data Period is Json { from: Moment, to: Moment }

pub fn Period.starting(from: Moment, length: Duration) -> Period {
  Period { from, to: from + length }
}

pub fn Period.contains(self, other: Period) -> Bool { @from <= other.from and other.to <= @to }

// Returns the shortest period that contains both.
pub fn Period.spanning(self, other: Period) -> Period {
  Period { from: min(@from, other.from), to: max(@to, other.to) }
}

const micros_in_minute = 60_000_000

// Returns the number of the minute that `time` is in. The first minute of 1970 is 0.
pub fn minute_number(time: Moment) -> Int { time.micros().floor_div(micros_in_minute) }

pub fn minute_start(number: Int) -> Moment { Moment.from_seconds(60 * number) }

pub fn is_whole_minute(time: Moment) -> Bool { time.micros() % micros_in_minute == 0 }
