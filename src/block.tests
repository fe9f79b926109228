// Blocks are compared with std's networks, which share no code with them.
import ./samples { Prefix, block_at, net }

test "blocks nest and overlap as networks do" (a: Prefix, b: Prefix) {
  (first, second) = (Block.of_net(a.net()), Block.of_net(b.net()))
  expect first.net() == a.net()
  expect first.contains(second) == a.net().contains_net(b.net())
  expect first.overlaps(second) == a.net().overlaps(b.net())
  expect (first.tree_order() < second.tree_order()) == a.net().is_before(b.net())
}

test "the common parent is the longest prefix with both blocks in it" (a: Prefix, b: Prefix) {
  if a.host.is_v6 != b.host.is_v6 { return }

  var shared_nets = List<addr.Net>()
  for length in 0..=a.net().prefix_length {
    wider = addr.Net.new(a.net().first, length) else panic("the length is in range")
    if wider.contains_net(b.net()) { shared_nets.push(wider) }
  }

  expect common_parent(Block.of_net(a.net()), Block.of_net(b.net())).net() == shared_nets.last()
}

test "an IPv4 address is the same host in its IPv6 form" {
  expect block_at("::ffff:192.0.2.1") == block_at("192.0.2.1")
  expect block_at("::ffff:192.0.2.0/120") == block_at("192.0.2.0/24")
  expect block_at("::ffff:0:0/96") == block_at("0.0.0.0/0")
  expect not block_at("::/0").overlaps(block_at("::ffff:192.0.2.1"))
}

expect block_at("10.0.0.0/8").lower_half().net() == net("10.0.0.0/9")
expect block_at("2001:db8::/64").lower_half().net() == net("2001:db8::/65")
