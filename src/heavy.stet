// Finds the most specific blocks that are heavy, or that grew. A heavy block is one that grew from
// no traffic at all, so one search does both.
import ./block { Block, common_parent }
import ./posted { bytes_in }
import ./region { Region }
import ./traffic { Traffic, growth }
import ./tree { Bounds, Reading }

// Returns a report's `blocks`, which surely gained at least `threshold` bytes from `earlier` to
// `later`, even without the others inside them, which are their holes. The largest such gain comes
// first.
pub fn find_blocks(earlier: Traffic, later: Traffic, threshold: Int) -> List<Region> {
  require threshold > 0
  claim every before: List<Reading>, after: List<Reading> {
    if earlier.allows(before) and later.allows(after) {
      every rest in result { bytes_in(after, rest) - bytes_in(before, rest) >= threshold }
    }
  }

  claim holes_are_children(result, [])

  found = proposed(earlier, later, (_, gain) => gain.at_least >= threshold)
  blocks = found.map(block => without_children(block, found))

  // The search isn't proved, so its answer is checked against the bounds, which are.
  for rest in blocks {
    if growth(earlier, later, rest).at_least < threshold { panic("a listed block qualifies") }
  }

  blocks
}

// Returns its `maybe`, which are the other blocks that may have gained `threshold` bytes, in the
// same order. Their holes are the blocks of either list that are inside them.
pub fn find_maybe(
  earlier: Traffic,
  later: Traffic,
  threshold: Int,
  blocks: [Region],
) -> List<Region> {
  require threshold > 0
  claim every before: List<Reading>, after: List<Reading> {
    if earlier.allows(before) and later.allows(after) {
      every rest in result {
        4 * (bytes_in(after, rest) - bytes_in(before, rest)) >= threshold
      }
    }
  }

  claim holes_are_children(result, blocks)
  claim share_no_block(result, blocks)

  in_blocks = blocks.map(rest => rest.block)
  found = proposed(
    earlier,
    later,
    (block, gain) => in_blocks.has(block) or may_reach(gain, threshold),
  ).filter(block => not in_blocks.has(block))
  in_either = in_blocks + found
  maybe = found.map(block => without_children(block, in_either))
  prove every i, block in found { maybe[i].block == block }

  for rest in maybe {
    if not may_reach(growth(earlier, later, rest), threshold) { panic("a maybe block qualifies") }
  }

  maybe
}

// Any block under a node may have all of that node's bytes, so an upper bound alone says too
// little.
fn may_reach(gain: Bounds, threshold: Int) -> Bool {
  gain.at_most >= threshold and 4 * i128(gain.at_least) >= threshold
}

// Whether each region's holes are just the blocks of `list` and `others` that are inside its own.
pub spec fn holes_are_children(list: [Region], others: [Region]) -> Bool {
  every parent in list {
    every child in list + others {
      if is_below(child.block, parent.block) { parent.holes.has(child.block) }
    }
      and every hole in parent.holes {
        is_below(hole, parent.block) and (names(list, hole) or names(others, hole))
      }
  }
}

spec fn names(list: [Region], block: Block) -> Bool {
  any rest in list { rest.block == block }
}

pub spec fn share_no_block(list: [Region], others: [Region]) -> Bool {
  every rest in list { not names(others, rest.block) }
}

fn without_children(block: Block, named: [Block]) -> Region {
  Region { block, holes: named.filter(it => is_below(it, block)) }
}

fn is_below(child: Block, parent: Block) -> Bool { child != parent and parent.contains(child) }

// A node from either period. `inside` is what it adds to the gain of a region that has all of its
// block, and `straddling` to one that may have only a part.
data Change { block: Block, inside: Bounds, straddling: Bounds }

// Returns the nodes of both periods in tree order. An unsure node's bytes may be outside the
// period, or excluded, so they're no surer inside a region than straddling it.
fn changes_between(earlier: Traffic, later: Traffic) -> List<Change> {
  var changes = List<Change>()
  for (traffic, sign) in [(earlier, -1), (later, 1)] {
    for (tree, is_sure) in [(traffic.sure, true), (traffic.unsure, false)] {
      for node in tree.nodes {
        gain = sign * node.bytes
        all = Bounds { at_least: gain, at_most: gain }
        part = Bounds { at_least: min(gain, 0), at_most: max(gain, 0) }
        changes.push(Change {
          block: node.block,
          inside: if is_sure { all } else { part },
          straddling: part,
        })
      }
    }
  }

  changes.sort_by(change => change.block.tree_order())
  changes
}

data Found { block: Block, gain: Int }

// Returns the blocks that `qualifies` accepts, given their gain without the accepted blocks inside
// them. The largest sure gain comes first.
fn proposed(earlier: Traffic, later: Traffic, qualifies: fn(Block, Bounds) -> Bool) -> List<Block> {
  changes = changes_between(earlier, later)
  var found = List<Found>()
  for family in changes.chunks_by(change => change.block.family) {
    _ = search(family, no_gain, edit found, qualifies)
  }

  found.sort_by(it => (-it.gain, it.block.tree_order()))
  found.map(it => it.block)
}

const no_gain = Bounds { at_least: 0, at_most: 0 }

fn plus(a: Bounds, b: Bounds) -> Bounds {
  Bounds { at_least: a.at_least + b.at_least, at_most: a.at_most + b.at_most }
}

// What a branch passes up: the net gain of its nodes that no found block accounts for.
data Leftover { gain: Bounds = no_gain, has_found_block: Bool = false }

// Searches a branch from its leaves up. `above` is the gain of the nodes above it, any of which may
// be this branch's. It tries only the blocks that have a node or a fork, since any other has the
// same bounds as a block inside it, or no sure gain.
fn search(
  changes: [Change],
  above: Bounds,
  edit found: List<Found>,
  qualifies: fn(Block, Bounds) -> Bool,
) -> Leftover {
  if changes.is_empty() { return Leftover {} }

  block = common_parent(changes[0].block, changes[changes.size - 1].block)
  own = changes[..changes.partition_point(change => change.block == block)]
  below = changes[own.size..]
  var inside = no_gain, straddling = no_gain
  for change in own {
    inside = plus(inside, change.inside)
    straddling = plus(straddling, change.straddling)
  }

  middle = below.partition_point(change => block.lower_half().contains(change.block))

  // allow(may-not-terminate): each call goes at least one bit down, and an address has 128 at most
  left = search(below[..middle], plus(above, straddling), edit found, qualifies)
  right = search(below[middle..], plus(above, straddling), edit found, qualifies)

  // Bytes that were folded into this node may be a found child's.
  has_found_block = left.has_found_block or right.has_found_block
  gain = plus(plus(left.gain, right.gain), if has_found_block { straddling } else { inside })
  bounds = plus(gain, above)
  if not qualifies(block, bounds) { return Leftover { gain, has_found_block } }

  found.push(Found { block, gain: bounds.at_least })
  Leftover { has_found_block: true }
}
