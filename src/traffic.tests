import ./block { Block }
import ./samples { Prefix, Sample, block_at, net, tree_of, tree_with, true_bytes }

fn hour(number: Int) -> Period { Period.starting(Moment.epoch() + 1h * number, 1h) }

test "a long period is folded as it's gathered, and keeps its total and its bounds" {
  var gathered = Traffic.new(hour(0).spanning(hour(29)))
  for number in 0..30 {
    readings = List.filled_by(2_000, i => {
      Reading { address: Block.of_address(:v4(u32(i * 30 + number))), bytes: 1 }
    })

    gathered.add(hour(number), Tree.of(readings))
    expect gathered.sure.nodes.size <= max_unfolded_nodes
  }

  gathered.compact()
  expect gathered.total() == Bounds { at_least: 60_000, at_most: 60_000 }
  expect gathered.sure.nodes.all(node => node.bytes <= 60_000 / 1_000)
  bounds = gathered.bounds(Region { block: block_at("0.0.16.0/20") })
  expect 4_000 <= bounds.at_least <= 4_096 <= bounds.at_most <= 4_200
}

test "a period whose total is too large for an Int is refused" {
  var gathered = Traffic.new(hour(0).spanning(hour(1)))
  gathered.add(hour(0), tree_with([("192.0.2.1", Int.max_value())]))
  expect gathered.add(hour(1), tree_with([("192.0.2.1", 1)])) fails error.Error { status: 422, .. }
}

fn excluding(block: Str) -> Exclusions { Exclusions.of([block_at(block)]) }

// Has 9 bytes somewhere in 10.0.0.0/29, and 500 at one address beside that.
fn folded_tree() -> Tree {
  var tree = tree_with([("10.0.0.1", 4), ("10.0.0.2", 2), ("10.0.0.6", 3)])
  tree.fold(1)
  tree.merge(tree_with([("10.0.0.9", 500)]))
  tree
}

test "bytes that were folded around an excluded block count only toward upper bounds" {
  (excluded, at_least, at_most) = each(
    ("10.0.0.1", 500, 509),
    ("10.0.0.4/30", 500, 509),
    ("10.0.0.0/29", 500, 500),
    ("10.0.0.9", 9, 9),
    ("10.0.0.0/28", 0, 0),
    ("::/0", 509, 509),
  )

  var gathered = Traffic.new(hour(0), excluding(excluded))
  gathered.add(hour(0), folded_tree())
  expect gathered.total() == Bounds { at_least, at_most }
  expect gathered.bounds(Region { block: block_at("10.0.0.0/8") }) == gathered.total()
  expect gathered.uncut_period == hour(0)
}

type Coarse = Int where 1 <= it <= 8

test "the bounds are true of the remaining traffic, however the trees were folded" (
  batches: List<List<Sample>>,
  resolution: Coarse,
  excluded: List<Prefix>,
  prefix: Prefix,
) {
  nets = excluded.map(it => it.net())
  var gathered = Traffic.new(hour(0), Exclusions.of(nets.map(it => Block.of_net(it))))
  for batch in batches {
    var tree = tree_of(batch)
    tree.fold(resolution)
    gathered.add(hour(0), tree)
  }

  samples = batches.flat_map(it => it)
  total = true_bytes(samples, net("0.0.0.0/0"), nets) + true_bytes(samples, net("::/0"), nets)
  expect gathered.total().at_least <= total <= gathered.total().at_most

  bounds = gathered.bounds(Region { block: Block.of_net(prefix.net()) })
  expect bounds.at_least <= true_bytes(samples, prefix.net(), nets) <= bounds.at_most
}

// README.md's limit, at a resolution that's coarse enough for drawn traffic to reach it.
test "excluding widens bounds by one folded node at most, for each further bit of a prefix" (
  batches: List<List<Sample>>,
  resolution: Coarse,
  excluded: List<Prefix>,
  prefix: Prefix,
) {
  var tree = tree_of([])
  for batch in batches {
    tree.merge(tree_of(batch))
    tree.fold(resolution)
  }

  (block, nets) = (prefix.net(), excluded.map(it => it.net()))
  var gathered = Traffic.new(hour(0), Exclusions.of(nets.map(it => Block.of_net(it))))
  gathered.add(hour(0), tree)

  further_bits =
    nets.filter(it => block.contains_net(it)).sum(it => Int(it.prefix_length) - block.prefix_length)
  bounds = gathered.bounds(Region { block: Block.of_net(block) })
  expect bounds.at_most - bounds.at_least
    <= (further_bits + block.prefix_length) * (tree.total / resolution)
}

test "an excluded block's bytes don't blur the rest when a long period is folded" {
  var gathered = Traffic.new(hour(0).spanning(hour(29)), excluding("0.0.16.0/20"))
  for number in 0..30 {
    readings = List.filled_by(2_000, i => {
      host = i * 30 + number
      bytes = if 4_096 <= host < 8_192 { 1_000_000 } else { 1 }
      Reading { address: Block.of_address(:v4(u32(host))), bytes }
    })

    gathered.add(hour(number), Tree.of(readings))
  }

  gathered.compact()
  expect gathered.total() == Bounds { at_least: 55_904, at_most: 55_904 }
  bounds = gathered.bounds(Region { block: block_at("0.0.32.0/20") })
  expect 4_000 <= bounds.at_least <= 4_096 <= bounds.at_most <= 4_200
}

test "excluded bytes don't count toward the limit on a period's total" {
  var gathered = Traffic.new(hour(0).spanning(hour(2)), excluding("192.0.2.1"))
  for number in 0..2 {
    gathered.add(hour(number), tree_with([("192.0.2.1", Int.max_value())]))
  }

  gathered.add(hour(2), tree_with([("192.0.2.2", 1)]))
  expect gathered.total() == Bounds { at_least: 1, at_most: 1 }
}
