import random
import ./samples { Prefix, Sample, block_at, tree_of, tree_with, true_bytes }

fn region_of(prefix: Prefix, holes: [Prefix]) -> Region {
  Region { block: Block.of_net(prefix.net()), holes: holes.map(hole => Block.of_net(hole.net())) }
}

test "merged trees are exact until they're folded" (
  first: List<Sample>,
  second: List<Sample>,
  prefix: Prefix,
  holes: List<Prefix>,
) {
  var tree = tree_of(first)
  tree.merge(tree_of(second))
  truth = true_bytes(first + second, prefix.net(), holes.map(hole => hole.net()))
  expect tree.bounds(region_of(prefix, holes)) == Bounds { at_least: truth, at_most: truth }
}

test "bytes that are held above a block count only toward its upper bound" {
  var tree = tree_with([("10.0.0.1", 5), ("10.1.0.1", 70)])
  tree.merge(Tree { nodes: [Node { block: block_at("10.0.0.0/8"), bytes: 200 }], total: 200 })
  expect tree.bounds(Region { block: block_at("10.0.0.0/16") })
    == Bounds { at_least: 5, at_most: 205 }
  expect tree.bounds(Region { block: block_at("10.0.0.0/8") })
    == Bounds { at_least: 275, at_most: 275 }
  expect tree.bounds(Region { block: block_at("10.0.0.0/8"), holes: [block_at("10.0.0.0/16")] })
    == Bounds { at_least: 70, at_most: 270 }
  expect tree.bounds(Region { block: block_at("11.0.0.0/8") }) == Bounds { at_least: 0, at_most: 0 }
}

type Coarse = Int where 1 <= it <= 8

test "folding after each merge keeps the total, the bounds, the size and the error" (
  batches: List<List<Sample>>,
  resolution: Coarse,
  prefix: Prefix,
  holes: List<Prefix>,
) {
  var tree = Tree.empty(), seen = List<Sample>()
  for batch in batches {
    var added = tree_of(batch)
    if batch.size % 2 == 0 { added.fold(resolution) }
    tree.merge(added)
    tree.fold(resolution)
    seen.extend(batch)

    expect tree.total == seen.sum(sample => Int(sample.bytes))
    expect tree.nodes.size <= 2 * resolution
    expect tree.nodes.all(node => node.block.is_address() or node.bytes <= tree.total / resolution)

    bounds = tree.bounds(region_of(prefix, holes))
    truth = true_bytes(seen, prefix.net(), holes.map(hole => hole.net()))
    expect bounds.at_least <= truth <= bounds.at_most
  }
}

fn described(tree: Tree) -> List<Text> { tree.nodes.map(node => "{node.block.net()} {node.bytes}") }

test "light neighbors are folded into their parent, and a heavy address stays" {
  var tree = tree_with([
    ("10.0.0.1", 1),
    ("10.0.0.2", 2),
    ("10.0.0.200", 3),
    ("192.0.2.7", 500),
    ("2001:db8::1", 4),
    ("2001:db8::2", 5),
    ("192.0.2.7", 500),
  ])

  tree.fold(2)
  expect described(tree) == ["10.0.0.0/24 6", "192.0.2.7/32 1000", "2001:db8::/126 9"]
}

test "a tree that fits isn't folded" {
  var tree = tree_with([("10.0.0.2", 1), ("10.0.0.1", 1), ("10.0.0.3", 0), ("10.0.0.9", 900)])
  tree.fold(2)
  expect described(tree) == ["10.0.0.1/32 1", "10.0.0.2/32 1", "10.0.0.9/32 900"]
}

test "an address that trickles in among noise is still measured closely" {
  var rng = random.new(1), tree = Tree.empty()
  for _ in 0..100 {
    noise = List.filled_by(1_000, _ => {
      Reading { address: Block.of_address(:v4(u32(rng.below(1 << 32)))), bytes: 1_000 }
    })

    tree.merge(Tree.of(noise))
    tree.merge(tree_with([("198.51.100.7", 20_000)]))
    tree.fold(1_000)
  }

  bounds = tree.bounds(Region { block: block_at("198.51.100.7") })
  expect bounds.at_least <= 2_000_000 <= bounds.at_most
  expect bounds.at_most - bounds.at_least <= tree.total / 100
}
