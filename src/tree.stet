// A summary of traffic, as a tree of address blocks. A node says that so many bytes came from
// somewhere in its block. So a block's traffic is at least that of the nodes inside it, and at most
// that plus the nodes above it.
part fold

import json { Json }
import server/store
import ./block { Block, common_parent }
import ./exclusions { Exclusions, no_exclusions }
import ./posted { Scope, remaining, true_bytes_in }
import ./region { Region }

pub type Bytes = Int where it >= 0

// What an appliance counted for one address.
pub data Reading { address: Block, bytes: Bytes } where address.is_address()

pub data Node { block: Block, bytes: Bytes }

pub data Bounds is Json { at_least: Int, at_most: Int }

pub spec fn Bounds.has(self, bytes: Int) -> Bool { @at_least <= bytes <= @at_most }

pub spec fn Bounds.is_exact(self) -> Bool { @at_least == @at_most }

pub type Tree { pub readonly nodes: List<Node>, pub readonly total: Bytes }
  claim @total == @nodes.sum(node => node.bytes)

pub Tree is store.Row

// Whether all of a node's bytes count toward a figure, wherever in its block they came from.
spec fn surely_counts(block: Block, scope: Scope, excluded: Exclusions) -> Bool {
  not excluded.overlaps(block) and if scope is :within(region) { region.contains(block) }
}

spec fn may_count(block: Block, scope: Scope, excluded: Exclusions) -> Bool {
  not excluded.contains(block) and if scope is :within(region) { region.may_overlap(block) }
}

pub spec fn surely_in(nodes: [Node], scope: Scope, excluded: Exclusions) -> Int {
  nodes.sum(node => if surely_counts(node.block, scope, excluded) { node.bytes } else { 0 })
}

pub spec fn possibly_in(nodes: [Node], scope: Scope, excluded: Exclusions) -> Int {
  nodes.sum(node => if may_count(node.block, scope, excluded) { node.bytes } else { 0 })
}

// Whether the tree has every byte of these readings, and its bounds hold for every region, whatever
// is excluded.
pub spec fn Tree.summarizes(self, readings: [Reading]) -> Bool {
  @total == readings.sum(reading => reading.bytes) and every scope: Scope, excluded: Exclusions {
    @least(scope, excluded)
      <= true_bytes_in(remaining(readings, excluded), scope)
      <= @most(scope, excluded)
  }
}

pub spec fn Tree.least(self, scope: Scope, excluded: Exclusions) -> Int {
  claim 0 <= result <= @total
  claim if scope is :everything and excluded.blocks.is_empty() { result == @total }

  surely_in(@nodes, scope, excluded)
}

pub spec fn Tree.most(self, scope: Scope, excluded: Exclusions) -> Int {
  claim result >= 0
  claim if scope is :everything and excluded.blocks.is_empty() { result == @total }

  possibly_in(@nodes, scope, excluded)
}

// Whether the tree has just the bytes of `first` and `second`, and bounds that are no narrower than
// the sums of theirs.
pub spec fn Tree.covers(self, first: Tree, second: Tree) -> Bool {
  @total == first.total + second.total and every scope: Scope, excluded: Exclusions {
    @least(scope, excluded) <= first.least(scope, excluded) + second.least(scope, excluded)
      and @most(scope, excluded) >= first.most(scope, excluded) + second.most(scope, excluded)
  }
}

pub fn Tree.empty() -> Tree {
  claim result.summarizes([]) and result.nodes.is_empty()

  Tree { nodes: [], total: 0 }
}

pub fn Tree.of(readings: [Reading]) -> Tree {
  claim result.summarizes(readings)

  Tree {
    nodes: readings.map(reading => Node { block: reading.address, bytes: reading.bytes }),
    total: readings.sum(reading => reading.bytes),
  }
}

// Adds another tree's traffic to this one's.
pub fn Tree.merge(edit self, other: Tree) {
  claim @total == old @total + other.total
  claim @nodes == old @nodes + other.nodes
  claim @covers(old self, other)

  @nodes.extend(other.nodes)
  @total += other.total
}

// What's left of a tree without some blocks. A node that's around one of those may have had its
// bytes from inside it, so it's kept apart, in `unsure`.
pub data Remainder { sure: Tree, unsure: Tree }

pub fn Tree.without(self, excluded: Exclusions) -> Remainder {
  claim every scope: Scope {
    result.sure.least(scope, no_exclusions) == @least(scope, excluded)
  }

  claim every scope: Scope {
    result.sure.most(scope, no_exclusions) + result.unsure.most(scope, no_exclusions)
      == @most(scope, excluded)
  }

  var sure = List<Node>(), unsure = List<Node>()
  for at, node in @nodes {
    invariant every scope: Scope {
      surely_in(sure, scope, no_exclusions) == surely_in(@nodes[..at], scope, excluded)
    }

    invariant every scope: Scope {
      possibly_in(sure, scope, no_exclusions) + possibly_in(unsure, scope, no_exclusions)
        == possibly_in(@nodes[..at], scope, excluded)
    }

    if not excluded.overlaps(node.block) {
      sure.push(node)
    } else if not excluded.contains(node.block) {
      unsure.push(node)
    }
  }

  Remainder { sure: tree_of_nodes(sure), unsure: tree_of_nodes(unsure) }
}

fn tree_of_nodes(take nodes: List<Node>) -> Tree {
  Tree { total: nodes.sum(node => node.bytes), nodes }
}

pub fn Tree.bounds(self, region: Region) -> Bounds {
  claim result.at_least == surely_in(@nodes, :within(region), no_exclusions)
  claim result.at_most == possibly_in(@nodes, :within(region), no_exclusions)

  // A report calls this for each block that it names, and most nodes are far from any one block.
  var at_least = 0, at_most = 0
  for at, node in @nodes {
    invariant at_least == surely_in(@nodes[..at], :within(region), no_exclusions)
    invariant at_most == possibly_in(@nodes[..at], :within(region), no_exclusions)

    if not region.may_overlap(node.block) { continue }
    at_most += node.bytes
    if region.contains(node.block) { at_least += node.bytes }
  }

  Bounds { at_least, at_most }
}
