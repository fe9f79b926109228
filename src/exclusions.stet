// The blocks that an operator leaves out of a report, as a query gives them in `exclude`.
import addr
import ./block { Block }

const max_entries = 20

// They're in the order given, and may repeat or overlap. It's empty only if `exclude` wasn't sent.
pub data Exclusions { blocks: List<Block> }

pub const no_exclusions = Exclusions { blocks: [] }

// Returns whether this block is one of them, or is inside one.
pub fn Exclusions.contains(self, block: Block) -> Bool { @blocks.any(it => it.contains(block)) }

pub fn Exclusions.overlaps(self, block: Block) -> Bool { @blocks.any(it => it.overlaps(block)) }

// Whether one address's traffic remains.
pub spec fn Exclusions.leaves(self, address: Block) -> Bool {
  every block in @blocks { not block.contains(address) }
}

pub Exclusions is FromText {
  misfit = "must be 1 to 20 blocks or addresses, separated by commas"

  fn read(text: Str) -> Exclusions? {
    var blocks = List<Block>()
    for entry in text.split(',') {
      if blocks.size == max_entries { return none }
      blocks.push(Block.of_net(try addr.parse_net(entry)))
    }

    Exclusions { blocks }
  }
}

pub Exclusions is Shown {
  fn text(self) -> Text { @blocks.map(block => "{block.net()}").join(",") }
}

// Returns a reply's `excluded`.
pub fn Exclusions.nets(self) -> List<addr.Net>? {
  if @blocks.is_empty() { none } else { @blocks.map(block => block.net()) }
}
