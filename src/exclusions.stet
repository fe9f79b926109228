// The blocks that an operator leaves out of a report, as a query gives them in `exclude`.
import addr
import ./block { Block, mapped_v4, whole_of }

const max_entries = 20

// `blocks` are the widest that the entries cover, so they're the same however the addresses were
// written. `entries` are as given, and are private so that no figure can depend on them. Both are
// empty only if `exclude` wasn't sent.
pub type Exclusions { pub readonly blocks: List<Block>, entries: List<Block> }

pub const no_exclusions = Exclusions { blocks: [], entries: [] }

pub fn Exclusions.of(entries: [Block]) -> Exclusions {
  // All that's inside an entry is excluded, and no other address is.
  claim every block: Block {
    if has_inside(entries, block) and not mapped_v4.contains(block) { result.contains(block) }
  }

  claim every address: Block {
    if address.is_address() and result.contains(address) and not mapped_v4.contains(address) {
      has_inside(entries, address)
    }
  }

  // The entries needn't cover `mapped_v4` to cover an IPv6 block around it.
  var blocks = widest_blocks(entries + [mapped_v4])
  blocks.retain(block => block != mapped_v4)
  Exclusions { blocks, entries }
}

spec fn has_inside(blocks: [Block], block: Block) -> Bool {
  any it in blocks { it.contains(block) }
}

// Whether each of `given` is inside one of `widest`, and they have the same addresses.
spec fn stands_for(widest: [Block], given: [Block]) -> Bool {
  (every block in given { has_inside(widest, block) }) and every address: Block {
    if address.is_address() and has_inside(widest, address) { has_inside(given, address) }
  }
}

// Returns the fewest blocks that have just these blocks' addresses, in order.
fn widest_blocks(given: [Block]) -> List<Block> {
  claim stands_for(result, given)

  sorted = given.sorted_by(block => block.tree_order())
  var widest = List<Block>()
  for at, block in sorted {
    invariant stands_for(widest, sorted[..at])

    if widest.last() is some(last) and last.contains(block) { continue }

    widest.push(block)
    while widest is [.., lower, upper] and whole_of(lower, upper) is some(whole) {
      invariant stands_for(widest, sorted[..at + 1])

      widest.truncate(widest.size - 2)
      widest.push(whole)
    }
  }

  widest
}

// Returns whether this block is one of them, or is inside one.
pub fn Exclusions.contains(self, block: Block) -> Bool { @blocks.any(it => it.contains(block)) }

pub fn Exclusions.overlaps(self, block: Block) -> Bool { @blocks.any(it => it.overlaps(block)) }

// Whether one address's traffic remains.
pub spec fn Exclusions.leaves(self, address: Block) -> Bool {
  every block in @blocks { not block.contains(address) }
}

pub Exclusions is FromText {
  misfit = "must be 1 to {max_entries} blocks or addresses, separated by commas"

  fn read(text: Str) -> Exclusions? {
    var entries = List<Block>()
    for entry in text.split(',') {
      if entries.size == max_entries { return none }
      entries.push(Block.of_net(try addr.parse_net(entry)))
    }

    Exclusions.of(entries)
  }
}

pub Exclusions is Shown {
  fn text(self) -> Text { @entries.map(block => "{block.net()}").join(",") }
}

// Returns a reply's `excluded`.
pub fn Exclusions.nets(self) -> List<addr.Net>? {
  if @entries.is_empty() { none } else { @entries.map(block => block.net()) }
}
