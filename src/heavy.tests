import addr
import ./period { Period }
import ./samples { Sample, tree_of, tree_with, true_bytes }
import ./tree { Tree }

fn traffic_in(tree: Tree) -> Traffic {
  period = Period.starting(Moment.epoch(), 1h)
  var gathered = Traffic.new(period)
  gathered.add(period, tree)
  gathered
}

fn found_in(earlier: Tree, later: Tree, threshold: Int) -> List<addr.Net> {
  listed_blocks(traffic_in(earlier), traffic_in(later), threshold).map(rest => rest.block.net())
}

fn heavy(counts: [(Str, Int)], threshold: Int) -> Text {
  "{found_in(Tree.empty(), tree_with(counts), threshold)}"
}

test "a parent is listed only if it qualifies without its listed children" {
  expect heavy([("10.0.0.1", 100), ("10.0.0.2", 5), ("10.0.0.130", 4)], 10) == "[10.0.0.1/32]"
  expect heavy([("10.0.0.1", 100), ("10.0.0.2", 5), ("10.0.0.130", 5)], 10)
    == "[10.0.0.1/32, 10.0.0.0/24]"
}

test "ties go in the order of their addresses, and the families are never added together" {
  expect heavy([("::1", 10), ("10.0.0.2", 10), ("10.0.0.1", 10)], 10)
    == "[10.0.0.1/32, 10.0.0.2/32, ::1/128]"
  expect heavy([("::1", 9), ("10.0.0.1", 9)], 10) == "[]"
  expect heavy([], 1) == "[]"
}

// Every prefix of every address, longest first.
fn all_prefixes(samples: [Sample]) -> List<addr.Net> {
  var prefixes = Set<addr.Net>()
  for length in reverse 0..=128 {
    for sample in samples {
      if addr.Net.new(sample.host.address(), length) is some(prefix) { prefixes.add(prefix) }
    }
  }

  prefixes.keys()
}

fn true_gain(before: [Sample], after: [Sample], block: addr.Net, listed: [addr.Net]) -> Int {
  children = listed.filter(other => other != block and block.contains_net(other))
  true_bytes(after, block, children) - true_bytes(before, block, children)
}

type Samples = List<Sample> where it.size <= 24
type Threshold = Int where 1 <= it <= 100_000
type Coarse = Int where 1 <= it <= 6

test "with nothing folded, the list is the one that the definition gives" (
  before: Samples,
  after: Samples,
  threshold: Threshold,
) {
  var expected = List<addr.Net>()
  for prefix in all_prefixes(after) {
    if true_gain(before, after, prefix, expected) >= threshold { expected.push(prefix) }
  }

  found = found_in(tree_of(before), tree_of(after), threshold)
  expect Set.of(found) == Set.of(expected) and found.size == expected.size
  expect found.map(block => -true_gain(before, after, block, found)).is_sorted()
}

test "after folding, each listed block truly qualifies, and none that surely does is left out" (
  before: Samples,
  after: Samples,
  threshold: Threshold,
  resolution: Coarse,
) {
  var earlier = tree_of(before), later = tree_of(after)
  earlier.fold(resolution)
  later.fold(resolution)
  found = found_in(earlier, later, threshold)
  expect found.all(block => true_gain(before, after, block, found) >= threshold)

  for prefix in all_prefixes(after) {
    if found.has(prefix) { continue }
    holes = found.filter(other => prefix.contains_net(other)).map(other => Block.of_net(other))
    rest = Region { block: Block.of_net(prefix), holes }
    expect growth(traffic_in(earlier), traffic_in(later), rest).at_least < threshold
  }
}
