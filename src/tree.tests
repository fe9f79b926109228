import ./samples { Prefix, Sample, block_at, tree_of, tree_with, true_bytes }

fn region_of(prefix: Prefix, holes: [Prefix]) -> Region {
  Region { block: Block.of_net(prefix.net()), holes: holes.map(hole => Block.of_net(hole.net())) }
}

test "merged trees are exact until they're folded" (
  first: List<Sample>,
  second: List<Sample>,
  prefix: Prefix,
  holes: List<Prefix>,
) {
  var tree = tree_of(first)
  tree.merge(tree_of(second))
  truth = true_bytes(first + second, prefix.net(), holes.map(hole => hole.net()))
  expect tree.bounds(region_of(prefix, holes)) == Bounds { at_least: truth, at_most: truth }
}

test "bytes that are held above a block count only toward its upper bound" {
  var tree = tree_with([("10.0.0.1", 5), ("10.1.0.1", 70)])
  tree.merge(Tree { nodes: [Node { block: block_at("10.0.0.0/8"), bytes: 200 }], total: 200 })
  expect tree.bounds(Region { block: block_at("10.0.0.0/16") })
    == Bounds { at_least: 5, at_most: 205 }
  expect tree.bounds(Region { block: block_at("10.0.0.0/8") })
    == Bounds { at_least: 275, at_most: 275 }
  expect tree.bounds(Region { block: block_at("10.0.0.0/8"), holes: [block_at("10.0.0.0/16")] })
    == Bounds { at_least: 70, at_most: 270 }
  expect tree.bounds(Region { block: block_at("11.0.0.0/8") }) == Bounds { at_least: 0, at_most: 0 }
}
