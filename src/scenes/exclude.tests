// What `exclude` leaves out of a report, how it's written, and how far it widens bounds.
import addr
import json
import random
import server/scenarios { Reply, wait }
import ../main { with_server }
import ../samples
import ./helpers {
  Count, Site, add_site, add_site_with_links, at, between, blocks_in, bounds_at, evenly_spread,
  is_within, maybe_in, merged_day, scattered, seen, starting, tree_report_paths,
}

with scenarios

// Most of these scenes post to this hour's first minute.
const hour = between("06:00", "07:00")
const first_minute = between("06:00", "06:01")

// Returns a report's total and the blocks that it lists, where all its bounds should be exact.
fn exact_report(reply: Reply, period: Str = "period") -> (Int, List<Text>) {
  (at_least, at_most) = bounds_at(reply, "{period}.total")
  expect at_least == at_most and maybe_in(reply).is_empty()
  (at_least, blocks_in(reply))
}

fn add_site_with_backup() -> Site {
  site = add_site("acme")
  site.save(hour.from, [
    ("198.51.100.1", 5_000),
    ("198.51.100.2", 4_000),
    ("192.0.2.1", 880),
    ("192.0.2.2", 60),
    ("192.0.2.200", 60),
  ])

  site
}

test "the heavy blocks are those of the remaining traffic, however often a block is excluded" {
  (exclude, excluded) = each(
    ("198.51.100.0/24", `["198.51.100.0/24"]`),
    (
      "198.51.100.1,198.51.100.0/24,198.51.100.1,2001:DB8::/32",
      `["198.51.100.1/32","198.51.100.0/24","198.51.100.1/32","2001:db8::/32"]`,
    ),
    ("::ffff:198.51.100.0/120%2C::1", `["198.51.100.0/24","::1/128"]`),
  )

  with_server(() => {
    site = add_site_with_backup()
    reply = site.heavy(hour, "percent=10&exclude={exclude}")
    expect exact_report(reply) == (1_000, ["192.0.2.1/32", "192.0.2.0/24"])
    expect reply.int_at("threshold") == 100 and reply.json_at("excluded") == excluded
    expect bounds_at(reply, "blocks.0.bytes") == (880, 880)
    expect bounds_at(reply, "blocks.1.bytes") == (1_000, 1_000)
    expect bounds_at(reply, "blocks.1.without_children") == (120, 120)

    all = site.heavy(hour, "percent=10")
    expect exact_report(all) == (10_000, ["198.51.100.1/32", "198.51.100.2/32", "192.0.2.0/24"])
    expect all.int_at("threshold") == 1_000 and not all.body.contains("excluded")
  })
}

test "a block that contains an excluded one is listed with what remains of it" {
  with_server(() => {
    site = add_site_with_backup()
    exclude = "exclude=198.51.100.0/24,192.0.2.1"
    reply = site.heavy(hour, "percent=60&{exclude}")
    expect exact_report(reply) == (120, ["192.0.2.0/24"]) and reply.int_at("threshold") == 72
    expect bounds_at(reply, "blocks.0.bytes") == (120, 120)
    expect bounds_at(reply, "blocks.0.without_children") == (120, 120)

    block = site.traffic("192.0.2.0/24", hour, exclude)
    expect bounds_at(block, "period.total") == (120, 120)
    expect bounds_at(block, "bytes") == (120, 120)
    expect block.json_at("excluded") == `["198.51.100.0/24","192.0.2.1/32"]`
    expect site.bytes("198.51.100.1", hour, exclude) == (0, 0)
  })
}

test "an excluded block has no traffic, even if bytes were folded into a block around it" {
  with_server(() => {
    site = add_site("acme")
    site.save(hour.from, scattered(1, 10_000, 1_000))
    exclude = "exclude=158.55.121.0/24"
    for block in ["158.55.121.0/24", "158.55.121.177"] {
      expect site.bytes(block, hour).1 > 1_000 and site.bytes(block, hour, exclude) == (0, 0)
    }

    // That address had 1,000 bytes, but the tree no longer knows it.
    reply = site.traffic("0.0.0.0/0", hour, exclude)
    (at_least, at_most) = bounds_at(reply, "period.total")
    expect 9_900_000 <= at_least <= 9_999_000 and at_most == 10_000_000
    expect bounds_at(reply, "bytes") == (at_least, at_most) and not reply.contains("uncut")
  })
}

test "growth is that of the remaining traffic, in both periods" {
  with_server(() => {
    site = add_site("acme")
    (before, after) = (between("06:00", "06:01"), between("06:01", "06:02"))
    site.save(before.from, [("198.51.100.1", 1_000), ("203.0.113.7", 100)])
    site.save(after.from, [("198.51.100.1", 99_000), ("203.0.113.7", 700), ("192.0.2.1", 300)])
    expect exact_report(site.growth(before, after), "after") == (100_000, ["198.51.100.1/32"])

    reply = site.growth(before, after, "exclude=198.51.100.1")
    expect exact_report(reply, "after") == (1_000, ["203.0.113.7/32", "192.0.2.1/32"])
    expect bounds_at(reply, "before.total") == (100, 100) and reply.int_at("threshold") == 10
    expect bounds_at(reply, "blocks.0.growth") == (600, 600)
    expect bounds_at(reply, "blocks.1.growth") == (300, 300)
    expect reply.json_at("excluded") == `["198.51.100.1/32"]`
  })
}

test "excluding all of one family leaves the other" {
  with_server(() => {
    site = add_site("acme")
    site.save(hour.from, [("192.0.2.1", 700), ("2001:db8::1", 300)])
    for exclude in ["0.0.0.0/0", "::ffff:192.0.2.1"] {
      expect exact_report(site.heavy(hour, "exclude={exclude}")) == (300, ["2001:db8::1/128"])
    }

    expect exact_report(site.heavy(hour, "exclude=::/0")) == (700, ["192.0.2.1/32"])

    nothing = site.heavy(hour, "exclude=0.0.0.0/0,::/0")
    expect exact_report(nothing) == (0, []) and nothing.int_at("threshold") == 1
  })
}

test "excluding works on one link or all, before and after a merge, and /links pays it no heed" {
  with_server(() => {
    site = add_site_with_links("acme")
    site.save(hour.from, [("203.0.113.7", 900), ("192.0.2.1", 100)], link: "branch")
    site.save(hour.from, [("203.0.113.7", 5_000), ("192.0.2.1", 50)])
    for _ in 0..2 {
      expect exact_report(site.heavy(hour, "exclude=203.0.113.7")) == (150, ["192.0.2.1/32"])

      reply = site.heavy(hour, "exclude=203.0.113.7&link=branch")
      expect exact_report(reply) == (100, ["192.0.2.1/32"])
      expect reply.text_at("link") == "branch" and reply.json_at("excluded") == `["203.0.113.7/32"]`

      links = site.links(hour, "exclude=203.0.113.7")
      expect bounds_at(links, "links.0.bytes") == (1_000, 1_000)
      expect seen(links) == seen(site.links(hour))

      wait(48h)
      expect site.is_merged(hour, 6_050)
    }
  })
}

// Has 1,000,000 bytes for each of hosts 1 to 200 in each of 10.0.0.0/24 to 10.0.19.0/24.
fn twenty_backups() -> List<Count> {
  List.filled_by(4_000, i => ("10.0.{i / 200}.{i % 200 + 1}", 1_000_000))
}

fn apart_from_excluded(reply: Reply) -> Text {
  reply.body.replace(`"excluded":` + reply.json_at("excluded"), "")
}

test "20 excluded /24s give the same report as the two blocks that they make up, in any order" {
  with_server(() => {
    site = add_site_with_links("acme")
    site.save(hour.from, twenty_backups())
    hosts = List.filled_by(20, i => "192.0.2.{i + 1}")
    site.save(hour.from, hosts.map(host => (host, 50_000)), link: "branch")

    reply = site.heavy(first_minute, "exclude=10.0.0.0/20,10.0.16.0/22")
    expect exact_report(reply) == (1_000_000, hosts.map(host => "{host}/32"))
    expect reply.int_at("threshold") == 10_000
    for i in 0..20 {
      expect bounds_at(reply, "blocks.{i}.bytes") == (50_000, 50_000)
    }

    for step in [1, 7, 19] {
      entries = List.filled_by(20, i => "10.0.{i * step % 20}.0/24")
      in_parts = site.heavy(first_minute, "exclude={entries.join(",")}")
      expect apart_from_excluded(in_parts) == apart_from_excluded(reply)
      expect in_parts.json_at("excluded") == json.encode(entries)
    }
  })
}

test "a block that several entries cover between them has no traffic" {
  with_server(() => {
    site = add_site("acme")
    site.save(hour.from, twenty_backups())
    for exclude in [
      List.filled_by(16, i => "10.0.{i}.0/24").join(","),
      "10.0.12.0/22,10.0.0.0/21,10.0.9.0/24,10.0.8.0/23,10.0.10.0/23",
    ] {
      reply = site.traffic("10.0.0.0/20", first_minute, "exclude={exclude}")
      expect bounds_at(reply, "bytes") == (0, 0)
      expect bounds_at(reply, "period.total") == (800_000_000, 800_000_000)
    }
  })
}

type Parts = List<samples.Part> where 1 <= it.size <= 20

test "apart from `excluded`, each report is the same with its entries split into /24s" (
  parts: Parts,
) {
  set_time_limit(120s)
  window = samples.Window.backups
  cells = Set.of(parts.flat_map(part => part.cells())).keys()
  spellings = [parts, cells.map(cell => samples.Part { cell, free_bits: 0 })].map(
    entries => entries.map(part => "{window.net(part)}").join(",")
  )

  with_server(() => {
    site = add_site("acme")
    site.save(hour.from, twenty_backups())
    for path in tree_report_paths(first_minute, block: "{window.net(parts[0])}") {
      replies = spellings.map(exclude => site.operator.get("{path}&exclude={exclude}"))
      expect apart_from_excluded(replies[0]) == apart_from_excluded(replies[1])
    }
  })
}

test "neighbors that make no block exclude only themselves" {
  with_server(() => {
    site = add_site("acme")
    site.save(hour.from, [("10.0.1.5", 100), ("10.0.2.5", 200), ("10.0.0.5", 30), ("10.0.3.5", 4)])

    reply = site.traffic("10.0.0.0/22", first_minute, "exclude=10.0.1.0/24,10.0.2.0/24")
    expect bounds_at(reply, "bytes") == (34, 34) and bounds_at(reply, "period.total") == (34, 34)
  })
}

test "a report takes 1 to 20 excluded blocks, which have to be well formed" {
  with_server(() => {
    site = add_site("acme")
    for path in tree_report_paths(hour) {
      for bad in [
        "",
        ",",
        "192.0.2.1,",
        ",192.0.2.1",
        "192.0.2.1,,192.0.2.2",
        "192.0.2.1,%20192.0.2.2",
        "192.0.2.1/24",
        "192.0.2.1/33",
        "backup",
        "%FF",
        "192.0.2.1&exclude=192.0.2.2",
        List.filled(21, "192.0.2.1").join(","),
      ] {
        expect site.operator.get("{path}&exclude={bad}").status() == 400
      }

      most = site.operator.get("{path}&exclude={List.filled(20, "192.0.2.1").join(",")}")
      expect most.status() == 200 and most.int_at("excluded.size") == 20
    }
  })
}

// Forty servers have 90% of each minute, and four hosts have 1.25% each of the rest.
test "without a backup's block, the hosts that it hid are listed, and no other report changes" {
  set_time_limit(120s)
  with_server(() => {
    site = add_site("acme")
    hosts: List<Text> = ["192.0.2.1", "192.0.2.200", "198.51.101.1", "203.0.113.7"]
    backup: List<Count> = List.filled_by(40, i => ("198.51.100.{i}", 900_000))
    known = backup + hosts.map(host => (host, 50_000))
    for i in 0..10 {
      site.save(hour.from + 1m * i, known + scattered(1 + i * 3_800, 3_800, 1_000))
    }

    for _ in 0..2 {
      all = site.heavy(hour, "percent=1")
      expect not hosts.any(host => all.contains("\"{host}/32"))

      rest = site.heavy(hour, "exclude=198.51.100.0/24")
      expect is_within(40_000_000, bounds_at(rest, "period.total"))
      expect blocks_in(rest).filter(it => it.ends_with("/32")) == hosts.map(host => "{host}/32")
      expect seen(site.heavy(hour, "percent=1")) == seen(all)

      wait(26h)
      expect site.is_merged(hour, 400_000_000)
    }
  })
}

// README.md's limit on how far apart a block's bounds may be with `exclude`, where `total` includes
// the excluded traffic.
fn widest_gap(block: addr.Net, excluded: [addr.Net], total: Int) -> Int {
  further_bits = excluded
    .filter(it => block.contains_net(it))
    .sum(it => Int(it.prefix_length) - block.prefix_length)
  total * block.prefix_length / 800 + total * further_bits / 1_000
}

fn around(address: addr.Addr, length: Int) -> addr.Net {
  addr.Net.new(address, length) else panic("the length is in range")
}

// Each late post folds its hour's tree again, so nodes pile up above the excluded blocks. The hours
// together have enough nodes that a report folds them too.
test "a block that contains excluded ones has bounds no wider than README.md says" {
  set_time_limit(120s)
  (is_v6, excluded_count) = (each(false, true), each(1, 20))
  (width, root_block) = if is_v6 { (128, "::/0") } else { (32, "0.0.0.0/0") }
  with_server(() => {
    (site, first_hour) = (add_site("acme"), at("06:00", merged_day))
    var rng = random.new(5), posted = List<addr.Addr>()
    for hours_later in [0, 0, 0, 0, 0, 0, 1, 2, 3, 4, 5, 6] {
      batch = List.filled_by(2_500, _ => {
        bits = rng.below(1 << 32) >> (4 * rng.below(4))
        if is_v6 { addr.Addr.v6(u64(bits) << 32, 1) } else { addr.Addr.v4(u32(bits)) }
      })

      site.save(first_hour + 1h * hours_later, batch.map(address => ("{address}", 1_000)))
      posted.extend(batch)
    }

    excluded = List.filled_by(excluded_count, i => around(posted[i], width - i % 3 * 8))
    exclude = excluded.map(it => "{it}").join(",")
    for (hours, posts) in [(1, 6), (7, 12)] {
      (span, total) = (starting(first_hour, 1h * hours), posts * 2_500_000)
      for length in [0, 1, 4, 8, 16, 24, width - 1] {
        for block in [around(posted[0], length), around(posted[20], length)] {
          reply = site.traffic("{block}", span, "exclude={exclude}")
          (at_least, at_most) = bounds_at(reply, "bytes")
          expect at_most - at_least <= widest_gap(block, excluded, total)

          (least_total, most_total) = bounds_at(reply, "period.total")
          widest = widest_gap(samples.net(root_block), excluded, total)
          expect 0 < most_total - least_total <= widest
        }
      }
    }
  })
}

test "excluding 20 addresses from evenly spread traffic widens the bounds of 0.0.0.0/0 by 2%" {
  with_server(() => {
    site = add_site("acme")
    site.save(hour.from, evenly_spread())
    exclude = List.filled_by(20, i => "{1 + 12 * i}.0.0.0").join(",")
    expect site.bytes("0.0.0.0/0", first_minute, "exclude={exclude}") == (4_016_000, 4_096_000)
  })
}

// This is why README.md allows 0.125% for each bit. The truth is 40,985,000.
test "with exclude, a /1's bounds can be over 0.1% apart, though it contains no excluded block" {
  set_time_limit(120s)
  with_server(() => {
    (site, span) = (add_site("acme"), between("06:00", "06:11"))
    for m in 0..10 {
      crowd: List<Count> = List.filled_by(4_096, i => ("10.{m}.{i / 256}.{i % 256}", 1_000))
      site.save(span.from + 1m * m, crowd + [("100.0.0.1", 2_000), ("200.0.0.1", 2_000)])
    }

    site.save(at("06:10"), [("100.0.0.2", 5_000), ("200.0.0.2", 5_000)])

    all = site.traffic("0.0.0.0/1", span)
    expect bounds_at(all, "period.total") == (41_010_000, 41_010_000)
    expect bounds_at(all, "bytes") == (40_965_000, 41_005_000)

    rest = site.traffic("0.0.0.0/1", span, "exclude=250.0.0.1")
    expect bounds_at(rest, "period.total") == (40_970_000, 41_010_000)
    expect bounds_at(rest, "bytes") == (40_960_000, 41_010_000)
  })
}
