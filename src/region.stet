// The addresses that a question is about: a block, less some blocks that are cut out of it.
import ./block { Block }

pub data Region { block: Block, holes: List<Block> = [] }

// Returns true only if every address of `other` is in the region.
pub fn Region.contains(self, other: Block) -> Bool {
  @block.contains(other) and not @holes.any(hole => hole.overlaps(other))
}

// Returns false only if no address of `other` is in the region.
pub fn Region.may_overlap(self, other: Block) -> Bool {
  @block.overlaps(other) and not @holes.any(hole => hole.contains(other))
}

// Whether one address is in the region.
pub spec fn Region.has(self, address: Block) -> Bool {
  @block.contains(address) and every hole in @holes { not hole.contains(address) }
}
