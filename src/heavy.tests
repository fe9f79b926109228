import addr
import ./period { Period }
import ./samples { Sample, tree_of, tree_with, true_bytes }
import ./tree { Tree }

fn traffic_in(tree: Tree) -> Traffic {
  period = Period.starting(Moment.epoch(), 1h)
  var gathered = Traffic.new(period)
  gathered.add(period, tree)
  gathered
}

fn found_in(earlier: Tree, later: Tree, threshold: Int) -> List<addr.Net> {
  find_blocks(traffic_in(earlier), traffic_in(later), threshold).map(rest => rest.block.net())
}

fn heavy(counts: [(Str, Int)], threshold: Int) -> Text {
  "{found_in(Tree.empty(), tree_with(counts), threshold)}"
}

test "a parent is listed only if it qualifies without its listed children" {
  expect heavy([("10.0.0.1", 100), ("10.0.0.2", 5), ("10.0.0.130", 4)], 10) == "[10.0.0.1/32]"
  expect heavy([("10.0.0.1", 100), ("10.0.0.2", 5), ("10.0.0.130", 5)], 10)
    == "[10.0.0.1/32, 10.0.0.0/24]"
}

test "ties go in the order of their addresses, and the families are never added together" {
  expect heavy([("::1", 10), ("10.0.0.2", 10), ("10.0.0.1", 10)], 10)
    == "[10.0.0.1/32, 10.0.0.2/32, ::1/128]"
  expect heavy([("::1", 9), ("10.0.0.1", 9)], 10) == "[]"
  expect heavy([], 1) == "[]"
}

// Every prefix of every address, longest first.
fn all_prefixes(samples: [Sample]) -> List<addr.Net> {
  var prefixes = Set<addr.Net>()
  for length in reverse 0..=128 {
    for sample in samples {
      if addr.Net.new(sample.host.address(), length) is some(prefix) { prefixes.add(prefix) }
    }
  }

  prefixes.keys()
}

fn true_gain(before: [Sample], after: [Sample], block: addr.Net, listed: [addr.Net]) -> Int {
  children = listed.filter(other => other != block and block.contains_net(other))
  true_bytes(after, block, children) - true_bytes(before, block, children)
}

type Samples = List<Sample> where it.size <= 24
type Threshold = Int where 1 <= it <= 100_000
type Coarse = Int where 1 <= it <= 6

test "with nothing folded, the list is the one that the definition gives" (
  before: Samples,
  after: Samples,
  threshold: Threshold,
) {
  var expected = List<addr.Net>()
  for prefix in all_prefixes(after) {
    if true_gain(before, after, prefix, expected) >= threshold { expected.push(prefix) }
  }

  found = found_in(tree_of(before), tree_of(after), threshold)
  expect Set.of(found) == Set.of(expected) and found.size == expected.size
  expect found.map(block => -true_gain(before, after, block, found)).is_sorted()
}

test "after folding, each listed block truly qualifies, and none that surely does is left out" (
  before: Samples,
  after: Samples,
  threshold: Threshold,
  resolution: Coarse,
) {
  var earlier = tree_of(before), later = tree_of(after)
  earlier.fold(resolution)
  later.fold(resolution)
  found = found_in(earlier, later, threshold)
  expect found.all(block => true_gain(before, after, block, found) >= threshold)

  for prefix in all_prefixes(after) {
    if found.has(prefix) { continue }
    holes = found.filter(other => prefix.contains_net(other)).map(other => Block.of_net(other))
    rest = Region { block: Block.of_net(prefix), holes }
    expect growth(traffic_in(earlier), traffic_in(later), rest).at_least < threshold
  }
}

fn maybe_between(earlier: Traffic, later: Traffic, threshold: Int) -> List<Region> {
  find_maybe(earlier, later, threshold, find_blocks(earlier, later, threshold))
}

test "where all bounds are exact, no block is maybe heavy" (
  before: Samples,
  after: Samples,
  threshold: Threshold,
) {
  expect maybe_between(traffic_in(tree_of(before)), traffic_in(tree_of(after)), threshold)
    .is_empty()
}

// The period has all of the first tree's time, and half of the second's.
fn cut_traffic(whole: Tree, cut: Tree) -> Traffic {
  var gathered = Traffic.new(Period.starting(Moment.epoch(), 90m))
  gathered.add(Period.starting(Moment.epoch(), 1h), whole)
  gathered.add(Period.starting(Moment.epoch() + 1h, 1h), cut)
  gathered
}

fn maybe_heavy(whole: [(Str, Int)], cut: [(Str, Int)], threshold: Int) -> Text {
  later = cut_traffic(tree_with(whole), tree_with(cut))
  "{maybe_between(traffic_in(Tree.empty()), later, threshold).map(rest => rest.block.net())}"
}

test "maybe blocks go by their lower bounds, and ties in the order of their addresses" {
  whole = [("::1", 5), ("10.0.0.3", 6), ("10.0.0.2", 5), ("10.0.0.1", 5)]
  cut = [("::1", 50), ("10.0.0.3", 4), ("10.0.0.2", 20), ("10.0.0.1", 5)]
  expect maybe_heavy(whole, cut, 10) == "[10.0.0.3/32, 10.0.0.1/32, 10.0.0.2/32, ::1/128]"
}

test "a block may be heavy by a neighbor that's only in a tree that the period cuts through" {
  expect maybe_heavy([("10.0.0.1", 3)], [("10.0.0.2", 7)], 10) == "[10.0.0.0/30]"
}

test "a heavy block is subtracted whole from those above it, even if it has a maybe block inside" {
  whole = [("10.0.0.1", 6), ("10.0.0.2", 4), ("10.0.0.200", 1)]
  expect heavy(whole, 10) == "[10.0.0.0/30]"
  expect maybe_heavy(whole, [("10.0.0.1", 4), ("10.0.0.200", 6)], 10) == "[10.0.0.1/32]"
}

test "a lower bound that's too large to multiply by four is still compared" {
  half = Int.max_value() / 2
  expect maybe_heavy([("10.0.0.1", half)], [("10.0.0.1", half)], 2 * half) == "[10.0.0.1/32]"
}

// What was in a period's whole trees and in those that it cuts through, and how far they were
// folded.
data Drawn { whole: Samples, cut: Samples, resolution: Coarse }

fn Drawn.traffic(self) -> Traffic {
  var whole = tree_of(@whole), cut = tree_of(@cut)
  whole.fold(@resolution)
  cut.fold(@resolution)
  cut_traffic(whole, cut)
}

type Share = Int where 1 <= it <= 40

test "with folded and cut trees, both lists are the ones that their definitions give" (
  before: Drawn?,
  after: Drawn,
  share: Share,
) {
  (earlier, later) = (before?.traffic() else traffic_in(Tree.empty()), after.traffic())
  threshold = later.total().at_most * share / 100 + 1
  prefixes = all_prefixes(after.whole).map(prefix => Block.of_net(prefix))

  var blocks = List<Region>(), maybe = List<Region>()
  for block in prefixes {
    rest = Region { block, holes: blocks.map(it => it.block).filter(it => block.contains(it)) }
    if growth(earlier, later, rest).at_least >= threshold {
      blocks.push(rest)
      continue
    }

    holes = (blocks + maybe).map(it => it.block).filter(it => block.contains(it))
    gain = growth(earlier, later, Region { block, holes })
    if gain.at_most >= threshold and 4 * gain.at_least >= threshold {
      maybe.push(Region { block, holes })
    }
  }

  for (expected, found) in [
    (blocks, find_blocks(earlier, later, threshold)),
    (maybe, maybe_between(earlier, later, threshold)),
  ] {
    in_order =
      expected.sorted_by(rest => (-growth(earlier, later, rest).at_least, rest.block.tree_order()))
    expect found.map(rest => rest.block.net()) == in_order.map(rest => rest.block.net())
  }
}
