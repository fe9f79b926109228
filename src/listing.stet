// The two lists that end a reply from /heavy or /growth, and what's claimed of them in both.
import addr
import json { Json }
import ./exclusions { Exclusions }
import ./heavy { find_blocks, find_maybe, holes_are_children, share_no_block }
import ./posted { bytes_in }
import ./region { Region }
import ./traffic { Traffic }
import ./tree { Reading }

// `behind` isn't sent, and is only for claims to name.
pub data Listing<Entry> {
  blocks: List<Entry>,
  maybe: List<Entry>,
  behind: ProofOnly<Behind> = proof_only(Behind { blocks: [], maybe: [] }),
}

pub Listing<Entry: Json> is Json { skip behind }

// What each entry is about, which is its block less its children.
pub data Behind { blocks: List<Region>, maybe: List<Region> }

// Lists the blocks that gained `threshold` bytes from `earlier` to `later`, or that may have.
pub fn listing_of<Entry: Owned>(
  earlier: Traffic,
  later: Traffic,
  threshold: Int,
  entry_for: pure fn(Region) -> Entry,
) -> Listing<Entry> {
  require threshold > 0

  blocks = find_blocks(earlier, later, threshold)
  maybe = find_maybe(earlier, later, threshold, blocks)
  Listing {
    blocks: blocks.map(rest => entry_for(rest)),
    maybe: maybe.map(rest => entry_for(rest)),
    behind: proof_only(Behind { blocks, maybe }),
  }
}

// Whether this holds of each entry in either list, and the region that it's about.
pub spec fn Listing.each_entry(self, holds: fn(Entry, Region) -> Bool) -> Bool {
  @blocks.size == @behind.blocks.size
    and @maybe.size == @behind.maybe.size
    and (every i, rest in @behind.blocks { holds(@blocks[i], rest) })
    and (every i, rest in @behind.maybe { holds(@maybe[i], rest) })
}

// Whether each entry names its own block, its children are the right ones, and no block is in both
// lists.
pub spec fn Listing.is_well_formed(self, block_of: fn(Entry) -> addr.Net) -> Bool {
  @each_entry((entry, rest) => block_of(entry) == rest.block.net())
    and holes_are_children(@behind.blocks, [])
    and holes_are_children(@behind.maybe, @behind.blocks)
    and share_no_block(@behind.maybe, @behind.blocks)
}

// Whether neither list has an excluded block, or a block inside one.
pub spec fn Listing.names_none_of(self, excluded: Exclusions) -> Bool {
  every rest in @behind.blocks + @behind.maybe {
    every block in excluded.blocks { not block.contains(rest.block) }
  }
}

// Whether each entry truly gained the threshold without its children, or in `maybe` a quarter of
// it.
pub spec fn Listing.qualifies(self, before: [Reading], after: [Reading], threshold: Int) -> Bool {
  (every rest in @behind.blocks { bytes_in(after, rest) - bytes_in(before, rest) >= threshold })
    and every rest in @behind.maybe {
      4 * (bytes_in(after, rest) - bytes_in(before, rest)) >= threshold
    }
}
