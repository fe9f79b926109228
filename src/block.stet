// Blocks of IPv4 or IPv6 addresses that share their leading bits. Any two blocks are either apart,
// or one is inside the other, so they form a binary tree for each family.
import addr
import server/store

pub type Family = v4 | v6

type FreeBits = Int where 0 <= it <= 128

// The block's first address is `high` and `low`, read as one 128-bit number, and its other
// addresses differ from that in the last `free_bits` bits. An IPv4 address is the last 32 bits.
pub type Block {
  pub readonly family: Family,
  high: u64,
  low: u64,
  pub readonly free_bits: FreeBits,
}

pub Block is store.Row

// Returns the block of just this address. A dual-stack appliance may write an IPv4 address as
// ::ffff:192.0.2.1, which is the same host as 192.0.2.1.
pub fn Block.of_address(address: addr.Addr) -> Block {
  claim result.is_address() and not mapped_v4.contains(result)

  match address.unmapped() {
    :v4(bits) => Block { family: :v4, high: 0, low: bits, free_bits: 0 }
    :v6(high, low) => Block { family: :v6, high, low, free_bits: 0 }
  }
}

// This is ::ffff:0:0/96 as an IPv6 block, which no address is in, since those count as IPv4.
pub const mapped_v4 = Block { family: :v6, high: 0, low: 0xffff_0000_0000, free_bits: 32 }

pub proof fn hosts_are_told_apart(a: addr.Addr, b: addr.Addr) {
  claim Block.of_address(a).contains(Block.of_address(b)) == (a.unmapped() == b.unmapped())
}

pub fn Block.of_net(net: addr.Net) -> Block {
  width = if net.first is :v4(_) { 32 } else { 128 }
  Block { ..Block.of_address(net.first), free_bits: width - net.prefix_length }
}

pub fn Block.net(self) -> addr.Net {
  net = match @family {
    :v4 => addr.Net.new(:v4(u32(@low)), 32 - @free_bits)
    :v6 => addr.Net.new(:v6(@high, @low), 128 - @free_bits)
  }

  net else panic("a block is no wider than its family")
}

pub fn Block.is_address(self) -> Bool { @free_bits == 0 }

// Returns whether every address of `other` is in this block.
pub fn Block.contains(self, other: Block) -> Bool {
  @family == other.family
    and is_at_most(@first(), other.first())
    and is_at_most(other.last(), @last())
}

// Returns whether the blocks have an address in common.
pub fn Block.overlaps(self, other: Block) -> Bool {
  @family == other.family
    and is_at_most(@first(), other.last())
    and is_at_most(other.first(), @last())
}

// Sorting by this puts each block just before the blocks inside it.
pub fn Block.tree_order(self) -> (Int, u64, u64, Int) { (Int(@family), @high, @low, -@free_bits) }

// Returns the smallest block that contains both.
pub fn common_parent(a: Block, b: Block) -> Block {
  require a.family == b.family
  claim result.contains(a) and result.contains(b)

  (in_high, in_low) = ((a.high ^ b.high).bit_width(), (a.low ^ b.low).bit_width())
  differing = if in_high > 0 { 64 + in_high } else { in_low }
  free_bits = max(differing, max(a.free_bits, b.free_bits))
  proof same_leading_bits(a.high, b.high, free_bits - 64)
  proof same_leading_bits(a.low, b.low, free_bits)
  prove b.widened(free_bits).contains(b)
  a.widened(free_bits)
}

// Returns the block whose halves these are, if there is one.
pub fn whole_of(lower: Block, upper: Block) -> Block? {
  claim if result is some(whole) {
    whole.contains(lower) and whole.contains(upper) and every address: Block {
      if address.is_address() and whole.contains(address) {
        lower.contains(address) or upper.contains(address)
      }
    }
  }

  if lower.family != upper.family or not is_just_before(lower.last(), upper.first()) { return none }

  whole = common_parent(lower, upper)
  if whole.first() == lower.first() and whole.last() == upper.last() { whole } else { none }
}

// Returns the block around this one that has so many free bits.
fn Block.widened(self, free_bits: FreeBits) -> Block {
  require free_bits >= @free_bits
  claim result.contains(self)

  // In each word, the first address can only go down, and the last only up.
  proof wider_mask_covers(@high, @free_bits - 64, free_bits - 64)
  proof wider_mask_covers(@low, @free_bits, free_bits)
  Block {
    family: @family,
    high: @high & ~low_ones(free_bits - 64),
    low: @low & ~low_ones(free_bits),
    free_bits,
  }
}

pub fn Block.lower_half(self) -> Block {
  require not @is_address()

  Block { ..self, free_bits: @free_bits - 1 }
}

// An address's high and low 64 bits.
type Bits = (u64, u64)

fn Block.first(self) -> Bits { (@high, @low) }

fn Block.last(self) -> Bits {
  (@high | low_ones(@free_bits - 64), @low | low_ones(@free_bits))
}

fn is_at_most(a: Bits, b: Bits) -> Bool { a.0 < b.0 or (a.0 == b.0 and a.1 <= b.1) }

fn is_just_before(a: Bits, b: Bits) -> Bool {
  if a.1 < u64.max_value() { b == (a.0, a.1 + 1) } else { a.0 < b.0 and b == (a.0 + 1, 0) }
}

// Returns a word whose last `count` bits are set, as far as it has them.
fn low_ones(count: Int) -> u64 {
  if count <= 0 { 0 } else if count >= 64 { u64.max_value() } else { (u64(1) << count) - 1 }
}

type MaskSize = Int where -64 <= it <= 128

proof fn same_leading_bits(a: u64, b: u64, count: MaskSize) {
  require (a ^ b).bit_width() <= max(count, 0)
  claim (a & ~low_ones(count)) == (b & ~low_ones(count)) by bits
}

proof fn wider_mask_covers(word: u64, narrow: MaskSize, wide: MaskSize) {
  require narrow <= wide
  claim (word & ~low_ones(wide)) <= word by bits
  claim (word | low_ones(narrow)) <= ((word & ~low_ones(wide)) | low_ones(wide)) by bits
}
