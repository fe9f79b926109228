// Stretches of time.
import json { Json }

// It includes `from`, and ends just before `to`.
pub data Period is Json { from: Moment, to: Moment }

pub fn Period.starting(from: Moment, length: Duration) -> Period {
  Period { from, to: from + length }
}

pub fn Period.contains(self, other: Period) -> Bool { @from <= other.from and other.to <= @to }

// Returns the shortest period that contains both.
pub fn Period.spanning(self, other: Period) -> Period {
  Period { from: min(@from, other.from), to: max(@to, other.to) }
}
