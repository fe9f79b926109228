// How close the bounds stay, and which hosts are still named, when there are too many addresses to
// keep.
import addr
import random
import server/scenarios { wait }
import ../main { with_server }
import ./helpers {
  Count, Span, add_site, at, between, blocks_in, bounds_at, evenly_spread, hour_of, is_within,
  maybe_in, merged_day, scattered,
}

with scenarios

fn random_v4(edit rng: random.Rng) -> Text { "{addr.Addr.v4(u32(rng.below(1 << 32)))}" }

// Each post has too many addresses to keep, and each minute, hour and late post is folded.
test "a random address's bounds stay within 1% of the total, before and after a merge" {
  set_time_limit(120s)
  with_server(() => {
    (site, late) = (add_site("acme"), at("08:00", merged_day))
    var rng = random.new(3), addresses = List<Text>()
    for time in [at("08:00"), at("08:00"), at("08:30"), at("09:00"), late] {
      batch = List.filled_by(3_000, _ => random_v4(edit rng))
      site.save(time, batch.map(address => (address, 1_000)))
      addresses.extend(batch[..4])
    }

    spans = [
      between("08:00", "09:00"),
      between("09:00", "10:00"),
      hour_of(late),
      Span { from: late, to: at("10:00") },
    ]

    for _ in 0..2 {
      for span in spans {
        for address in addresses {
          reply = site.traffic(address, span)
          (at_least, at_most) = bounds_at(reply, "bytes")
          expect (at_most - at_least) * 100 <= reply.int_at("period.total.at_least")
        }
      }

      wait(26h)
      expect site.is_merged(between("08:00", "09:00"), 9_000_000)
    }
  })
}

// README.md allows 3.2%. There are enough nodes that a report folds them as it gathers.
test "over 20 busy links together, an address's bounds are true and within 1% of the total" {
  set_time_limit(120s)
  with_server(() => {
    (site, hour) = (add_site("acme"), between("06:00", "07:00"))
    for i in 0..20 {
      link = if i == 0 { "default" } else { "link-{i}" }
      expect site.set_speed(link, 8_000).status() == 200
      for number in 0..2 {
        counts = scattered(1 + (2 * i + number) * 2_500, 2_500, 1 + i * i)
        site.save(hour.from + 1m * number, counts, link)
      }
    }

    for _ in 0..2 {
      links = site.links(hour)
      total = List.filled_by(20, i => links.int_at("links.{i}.bytes.at_least")).sum()
      for i in [0, 7, 19] {
        (address, _) = scattered(1 + i * 5_000, 1, 0)[0]
        reply = site.traffic(address, hour)
        (at_least, at_most) = bounds_at(reply, "bytes")
        expect bounds_at(reply, "period.total") == (total, total)
        expect at_least <= 1 + i * i <= at_most and (at_most - at_least) * 100 <= total
      }

      wait(26h)
      expect site.is_merged(hour, total)
    }
  })
}

test "a heavy host whose first bytes were folded away is named as maybe heavy" {
  set_time_limit(120s)
  with_server(() => {
    site = add_site("acme")
    site.save(at("08:58"), scattered(1, 10_000, 1_000))
    for i in 0..60 {
      site.save(at("08:58"), scattered(10_001 + i * 1_000, 1_000, 1) + [("203.0.113.7", 1_800)])
    }

    reply = site.heavy(between("08:58", "08:59"))
    expect bounds_at(reply, "period.total") == (10_168_000, 10_168_000)
    expect reply.int_at("threshold") == 101_680
    expect reply.contains("203.0.113.7/32")

    i = maybe_in(reply).find("203.0.113.7/32") else panic("the host is in the wrong list")
    expect is_within(108_000, bounds_at(reply, "maybe.{i}.bytes"))
    expect is_within(108_000, bounds_at(reply, "maybe.{i}.without_children"))
  })
}

// Steady hosts of many sizes, whose first posts are folded away after a burst. Nothing was posted
// before, so each one has grown by all of its bytes.
test "a truly heavy host is always named, unless its lower bound is under a quarter" {
  set_time_limit(120s)
  var rng = random.new(each(0..4))
  with_server(() => {
    (site, hour) = (add_site("acme"), between("09:00", "10:00"))
    hosts: List<Count> = List.filled_by(60, _ => (random_v4(edit rng), rng.below(8_000)))
    site.save(hour.from, scattered(1, 10_000, 1_000))
    for i in 0..12 {
      site.save(hour.from, hosts + scattered(10_001 + i * 1_000, 1_000, 1))
    }

    heavy = site.heavy(hour, "percent=0.5")
    grown = site.growth(between("08:00", "09:00"), hour, "percent=0.5")
    for reply in [heavy, grown] {
      threshold = reply.int_at("threshold")
      for (host, bytes) in hosts {
        if 12 * bytes < threshold { continue }
        expect reply.contains("\"{host}/32\"") or 4 * site.bytes(host, hour).0 < threshold
      }
    }
  })
}

test "/heavy finds a new host that /growth misses after a far larger period" {
  with_server(() => {
    site = add_site("acme")
    (before, after) = (between("06:00", "06:01"), between("06:01", "06:02"))
    site.save(before.from, evenly_spread() + [("198.51.100.1", 4_096_000_000)])
    site.save(after.from, evenly_spread() + [("203.0.113.7", 1_024_000)])

    grown = site.growth(before, after)
    expect blocks_in(grown).is_empty() and maybe_in(grown).is_empty()
    expect blocks_in(site.heavy(after))[0] == "203.0.113.7/32"
  })
}
