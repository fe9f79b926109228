import error
import random
import ./samples

test "a link whose total is too large for an Int is refused" {
  var usage = Usage.new(none)
  usage.add_minutes(0, [Int.max_value() - 1, 1])
  expect usage.add_minutes(60, [1]) fails error.Error { status: 422, .. }
}

test "a minute is full at 90% of what the link carries, and not a byte sooner" {
  (speed, fewest) = each((1, 7), (8_000, 54_000), (8_001, 54_007), (10.pow(14), 675 * 10.pow(12)))
  var usage = Usage.new(speed)
  usage.add_minutes(0, [fewest - 1, fewest])
  expect usage.longest_runs() == [Run { first: 1, end: 2 }]
}

test "the ten longest runs are listed, the earliest on a tie, however late a long one comes" {
  var usage = Usage.new(8_000)
  for hour, length in [1, 2, 1, 1, 3, 1, 1, 1, 2, 1, 1, 1, 1, 4] {
    usage.add_minutes(60 * hour, List.filled(length, 54_000))
  }

  expect usage.longest_runs().map(run => (run.first / 60, run.end - run.first))
    == [(13, 4), (4, 3), (1, 2), (8, 2), (0, 1), (2, 1), (3, 1), (5, 1), (6, 1), (7, 1)]
  expect usage.full_minutes == Bounds { at_least: 21, at_most: 21 }
}

test "on busy hours with gaps between them, the figures are the model's" (seed: u32) {
  var rng = random.new(Int(seed)), usage = Usage.new(8_000)
  var least = List<Int>(), most = List<Int>()
  for hour in 0..4 {
    is_stored = rng.below(4) > 0
    by_minute: List<Bytes> =
      List.filled_by(60, _ => if is_stored { 53_998 + rng.below(6) } else { 0 })
    unplaced = if is_stored { rng.below(3) } else { 0 }
    if is_stored { usage.add_minutes(60 * hour, by_minute, unplaced) }
    least.extend(by_minute.map(bytes => Int(bytes)))
    most.extend(by_minute.map(bytes => bytes + unplaced))
  }

  expect usage.peak.at_least == least.max() and usage.peak.at_most == most.max()
  expect usage.peak_at == least.find_where(bytes => bytes > 0 and bytes == least.max())
  expect usage.full_minutes.at_least == least.count(bytes => samples.is_full(bytes, 8_000))
  expect usage.full_minutes.at_most == most.count(bytes => samples.is_full(bytes, 8_000))
  expect usage.longest_runs().map(run => (run.first, run.end))
    == samples.longest_runs(least.map(bytes => samples.is_full(bytes, 8_000)), 0)
}
