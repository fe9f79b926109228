// Helpers that the tests share.
import addr
import ./block { Block }
import ./tree { Reading, Tree }

pub fn net(text: Str) -> addr.Net { addr.parse_net(text) else panic("that's no network") }

pub fn block_at(text: Str) -> Block { Block.of_net(net(text)) }

type FewBits = u8 where it < 8

// One of a few addresses, so that generated ones often share a prefix. They differ in their first
// and last bits, and in IPv6 on both sides of the boundary between its two words.
pub data Host { is_v6: Bool, top: FewBits, middle: FewBits, bottom: FewBits }

pub fn Host.address(self) -> addr.Addr {
  if not @is_v6 {
    return :v4((u32(@top) << 29) | (u32(@middle) << 8) | u32(@bottom))
  }

  :v6((u64(@top) << 61) | u64(@middle >> 1), (u64(@middle & 1) << 63) | u64(@bottom))
}

pub data Prefix { host: Host, length: u8 }

pub fn Prefix.net(self) -> addr.Net {
  length = @length % if @host.is_v6 { 129 } else { 33 }
  addr.Net.new(@host.address(), length) else panic("the length is in range")
}

// A block of 16 equal cells. It's small enough that generated parts of it often make up a larger
// one.
pub table Window | block: Str {
  all_of_v4      | "0.0.0.0/0"
  backups        | "10.0.0.0/20"
  last_v4_hosts  | "255.255.255.240/28"
  all_of_v6      | "::/0"
  across_words   | "2001:db8::/62"
  first_v6_hosts | "::/124"
  around_mapped  | "::fff0:0:0/92"
}

pub type Cell = Int where 0 <= it < 16
pub type CellBits = Int where 0 <= it <= 4

// The part of a window that has this cell, and 2^free_bits cells in all.
pub data Part { cell: Cell, free_bits: CellBits }

pub fn Part.all() -> List<Part> {
  List.filled_by(16 * 5, i => Part { cell: i % 16, free_bits: i / 16 })
}

pub fn Part.cells(self) -> List<Int> {
  List.filled_by(1 << @free_bits, i => ((@cell >> @free_bits) << @free_bits) + i)
}

pub fn Window.net(self, part: Part) -> addr.Net {
  var block = net(@block)
  for bit in reverse part.free_bits..4 {
    inside = if ((part.cell >> bit) & 1) == 0 { block.first } else { block.last() }
    block = addr.Net.new(inside, block.prefix_length + 1) else panic("a cell has an address")
  }

  block
}

// The addresses in ::ffff:0:0/96 count as IPv4, so the IPv6 blocks around it have none there.
pub fn Window.has_addresses_in(self, cell: Int) -> Bool {
  not (self is :around_mapped and cell == 15)
}

pub data Sample { host: Host, bytes: u16 }

pub fn tree_of(samples: [Sample]) -> Tree {
  Tree.of(samples.map(sample => {
    Reading { address: Block.of_address(sample.host.address()), bytes: sample.bytes }
  }))
}

// Makes a tree from addresses and their bytes.
pub fn tree_with(counts: [(Str, Int)]) -> Tree {
  Tree.of(counts.map(((address, bytes)) => Reading { address: block_at(address), bytes }))
}

// The model: adds up the samples that are in a network and in none of its holes.
pub fn true_bytes(samples: [Sample], inside: addr.Net, holes: [addr.Net] = []) -> Int {
  var total = 0
  for sample in samples {
    address = sample.host.address()
    if inside.contains(address) and not holes.any(hole => hole.contains(address)) {
      total += sample.bytes
    }
  }

  total
}

// The model of a full minute, in bits.
pub fn is_full(bytes: Int, speed: Int) -> Bool { bytes * 8 * 100 >= speed * 60 * 90 }

// The model of `full_periods`, for minutes that are numbered from `first`. It tries every length,
// from the longest down, at every start.
pub fn longest_runs(are_full: [Bool], first: Int) -> List<(Int, Int)> {
  starts =
    List.filled_by(are_full.size, i => i).filter(i => are_full[i] and are_full.get(i - 1) != true)
  var runs = List<(Int, Int)>()
  for length in reverse 1..=are_full.size {
    for start in starts {
      end = start + length
      is_run =
        end <= are_full.size and are_full.get(end) != true and are_full[start..end].all(it => it)
      if is_run and runs.size < 10 { runs.push((first + start, first + end)) }
    }
  }

  runs
}
