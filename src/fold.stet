// Keeps a tree small, by folding light branches into their parents.
part of tree

// A tree that's folded at some resolution has at most twice that many nodes, and folding puts at
// most one part in that many of its total in any one node.
pub type Resolution = Int where 1 <= it <= 1_000_000

// Leaves one node for each block, in tree order, and folds the tree if that's still too many.
pub fn Tree.fold(edit self, resolution: Resolution) {
  claim @total == old @total
  claim loosens(@nodes, old @nodes)
  claim @nodes.size <= 2 * resolution

  nodes = combined(@nodes)
  if nodes.size <= 2 * resolution {
    @nodes = nodes
    return
  }

  limit = @total / resolution
  first_v6 = nodes.partition_point(node => node.block.family is :v4)
  @nodes = combined(fold_family(nodes[..first_v6], limit) + fold_family(nodes[first_v6..], limit))
}

// Whether `folded` has the same bytes as `nodes`, and bounds that are at least as wide.
pub spec fn loosens(folded: [Node], nodes: [Node]) -> Bool {
  weight(folded) == weight(nodes) and every scope: Scope, excluded: Exclusions {
    surely_in(folded, scope, excluded) <= surely_in(nodes, scope, excluded)
      and possibly_in(folded, scope, excluded) >= possibly_in(nodes, scope, excluded)
  }
}

spec fn weight(nodes: [Node]) -> Int { nodes.sum(node => node.bytes) }

// Sorts the nodes into tree order, and adds up those of the same block.
fn combined(nodes: [Node]) -> List<Node> {
  claim loosens(result, nodes)
  claim result.size <= nodes.size

  sorted = nodes.sorted_by(node => node.block.tree_order())
  var distinct = List<Node>()
  for at, node in sorted {
    invariant loosens(distinct, sorted[..at]) and distinct.size <= at

    if distinct.last()?.block == node.block {
      distinct[distinct.size - 1].bytes += node.bytes
    } else if node.bytes > 0 {
      distinct.push(node)
    }
  }

  distinct
}

fn fold_family(nodes: [Node], limit: Bytes) -> List<Node> {
  claim loosens(result, nodes)
  claim result.size <= 2 * (weight(nodes) / (limit + 1)) + 1

  if nodes.is_empty() { return [] }

  var settled = List<Node>()
  if fold_branch(nodes, limit, edit settled) is some(loose) { settled.push(loose) }
  settled
}

// Folds a branch from its leaves up. Two neighbors become one node, at their common parent, if they
// weigh no more than `limit` together. Otherwise both are settled where they are, so every two
// settled nodes use up more than `limit` of the total, which is what bounds their number.
//
// Returns the one node that's still free to join a neighbor further up, if there is one. A node is
// never moved up unless that saves a node.
fn fold_branch(nodes: [Node], limit: Bytes, edit settled: List<Node>) -> Node? {
  require not nodes.is_empty()
  claim terminates
  claim weight(settled) + weight(as_list(result)) == weight(old settled) + weight(nodes)
  claim every scope: Scope, excluded: Exclusions {
    surely_in(settled, scope, excluded) + surely_in(as_list(result), scope, excluded)
      <= surely_in(old settled, scope, excluded) + surely_in(nodes, scope, excluded)
  }

  claim every scope: Scope, excluded: Exclusions {
    possibly_in(settled, scope, excluded) + possibly_in(as_list(result), scope, excluded)
      >= possibly_in(old settled, scope, excluded) + possibly_in(nodes, scope, excluded)
  }

  claim (settled.size - (old settled).size) % 2 == 0
  claim (settled.size - (old settled).size) * (limit + 1)
    <= 2 * (weight(settled) - weight(old settled))

  if nodes.size == 1 { return nodes[0] }

  middle = fork(nodes)

  // allow(deep-input): every two calls go at least one bit down, and an address has 128 at most
  from_left = fold_branch(nodes[..middle], limit, edit settled)
  from_right = fold_branch(nodes[middle..], limit, edit settled)
  left = from_left else return from_right
  right = from_right else return left
  if left.bytes + right.bytes <= limit { return joined(left, right) }

  settled.push(left)
  settled.push(right)
  none
}

fn joined(a: Node, b: Node) -> Node {
  claim result.bytes == a.bytes + b.bytes
  claim every scope: Scope, excluded: Exclusions {
    if surely_counts(result.block, scope, excluded) {
      surely_counts(a.block, scope, excluded) and surely_counts(b.block, scope, excluded)
    }
  }

  claim every scope: Scope, excluded: Exclusions {
    if may_count(a.block, scope, excluded) or may_count(b.block, scope, excluded) {
      may_count(result.block, scope, excluded)
    }
  }

  Node { block: common_parent(a.block, b.block), bytes: a.bytes + b.bytes }
}

spec fn as_list(node: Node?) -> [Node] {
  if node is some(found) { [found] } else { [] }
}

// Returns where to split a branch of two or more nodes: before its upper half, or if that's empty,
// after its top node. The top node thus meets its children one at a time. If they were joined
// first, they'd land in its block whatever it already held, and that could grow without limit.
fn fork(nodes: [Node]) -> Int {
  require nodes.size >= 2
  claim 0 < result < nodes.size

  lower = common_parent(nodes[0].block, nodes[nodes.size - 1].block).lower_half()
  upper_start = 1 + nodes[1..].partition_point(node => lower.contains(node.block))
  if upper_start == nodes.size { 1 } else { upper_start }
}
