// Helpers that the tests share.
import addr
import ./block { Block }

pub fn net(text: Str) -> addr.Net { addr.parse_net(text) else panic("that's no network") }

pub fn block_at(text: Str) -> Block { Block.of_net(net(text)) }

type FewBits = u8 where it < 8

// One of a few addresses, so that generated ones often share a prefix. They differ in their first
// and last bits, and in IPv6 on both sides of the boundary between its two words.
pub data Host { is_v6: Bool, top: FewBits, middle: FewBits, bottom: FewBits }

pub fn Host.address(self) -> addr.Addr {
  if not @is_v6 {
    return :v4((u32(@top) << 29) | (u32(@middle) << 8) | u32(@bottom))
  }

  :v6((u64(@top) << 61) | u64(@middle >> 1), (u64(@middle & 1) << 63) | u64(@bottom))
}

pub data Prefix { host: Host, length: u8 }

pub fn Prefix.net(self) -> addr.Net {
  length = @length % if @host.is_v6 { 129 } else { 33 }
  addr.Net.new(@host.address(), length) else panic("the length is in range")
}
