// Finds the most specific blocks that are heavy, or that grew. A heavy block is one that grew from
// no traffic at all, so one search does both.
import ./block { Block, common_parent }
import ./region { Region }
import ./traffic { Traffic, growth }
import ./tree { Reading, bytes_in }

// Returns the blocks that surely gained at least `threshold` bytes from `earlier` to `later`, even
// without the listed blocks inside them, which are their holes. The largest such gain comes first.
pub fn listed_blocks(earlier: Traffic, later: Traffic, threshold: Int) -> List<Region> {
  require threshold > 0
  claim every before: List<Reading>, after: List<Reading> {
    if earlier.allows(before) and later.allows(after) {
      every rest in result { bytes_in(after, rest) - bytes_in(before, rest) >= threshold }
    }
  }

  claim holes_are_children(result)

  blocks = proposed(earlier, later, threshold)
  listed = blocks.map(block => Region { block, holes: blocks.filter(it => is_below(it, block)) })

  // The search isn't proved, so its answer is checked against the bounds, which are.
  for rest in listed {
    if growth(earlier, later, rest).at_least < threshold { panic("a listed block qualifies") }
  }

  listed
}

// Whether each region's holes are just the listed blocks that are inside its own.
pub spec fn holes_are_children(listed: [Region]) -> Bool {
  every parent in listed {
    every child in listed {
      if is_below(child.block, parent.block) { parent.holes.has(child.block) }
    }
      and every hole in parent.holes {
        is_below(hole, parent.block) and any child in listed { child.block == hole }
      }
  }
}

fn is_below(child: Block, parent: Block) -> Bool { child != parent and parent.contains(child) }

// A node from either period. `gain` was surely in the later one, and `loss` possibly in the
// earlier.
data Change { block: Block, gain: Int = 0, loss: Int = 0 }

data Found { block: Block, gain: Int }

fn proposed(earlier: Traffic, later: Traffic, threshold: Int) -> List<Block> {
  var changes = later.whole.nodes.map(node => Change { block: node.block, gain: node.bytes })
  for node in earlier.whole.nodes + earlier.partial.nodes {
    changes.push(Change { block: node.block, loss: node.bytes })
  }

  changes.sort_by(change => change.block.tree_order())
  var found = List<Found>()
  for family in changes.chunks_by(change => change.block.family) {
    _ = search(family, 0, threshold, edit found)
  }

  found.sort_by(it => (-it.gain, it.block.tree_order()))
  found.map(it => it.block)
}

// What a branch passes up: the net gain of its nodes that no listed block accounts for.
data Unlisted { gain: Int = 0, has_listed_block: Bool = false }

// Searches a branch from its leaves up. `loss_above` is the earlier traffic in the nodes above it,
// all of which may have been this branch's.
fn search(changes: [Change], loss_above: Int, threshold: Int, edit found: List<Found>) -> Unlisted {
  if changes.is_empty() { return Unlisted {} }

  block = common_parent(changes[0].block, changes[changes.size - 1].block)
  own = changes[..changes.partition_point(change => change.block == block)]
  below = changes[own.size..]
  own_loss = own.sum(change => change.loss)
  middle = below.partition_point(change => block.lower_half().contains(change.block))

  // allow(may-not-terminate): each call goes at least one bit down, and an address has 128 at most
  left = search(below[..middle], loss_above + own_loss, threshold, edit found)
  right = search(below[middle..], loss_above + own_loss, threshold, edit found)

  // Bytes that were folded into this node may be a listed child's, so then they don't count.
  has_listed_block = left.has_listed_block or right.has_listed_block
  own_gain = if has_listed_block { 0 } else { own.sum(change => change.gain) }
  gain = left.gain + right.gain + own_gain - own_loss
  if gain - loss_above < threshold { return Unlisted { gain, has_listed_block } }

  found.push(Found { block, gain: gain - loss_above })
  Unlisted { has_listed_block: true }
}
