// The lists in /heavy and /growth: first `blocks`, and then `maybe`.
import server/scenarios { Reply }
import ../main { with_server }
import ./helpers {
  Count, Site, add_site, at, between, blocks_in, bounds_at, maybe_in, merged_day, starting,
}

with scenarios

test "the heavy blocks are listed with their bounds, the heaviest first" {
  with_server(() => {
    site = add_site("acme")
    site.save(at("09:00"), [("192.0.2.1", 600), ("192.0.2.2", 60)])
    site.save(at("09:01"), [("192.0.2.200", 41), ("2001:db8::1", 300)])

    hour = between("09:00", "10:00")
    reply = site.heavy(hour, "percent=10")
    expect reply.int_at("threshold") == 101 and bounds_at(reply, "period.total") == (1_001, 1_001)
    expect blocks_in(reply) == ["192.0.2.1/32", "2001:db8::1/128", "192.0.2.0/24"]
    expect bounds_at(reply, "blocks.2.bytes") == (701, 701)
    expect bounds_at(reply, "blocks.2.without_children") == (101, 101)

    expect blocks_in(site.heavy(hour, "percent=10.1")).size == 2
    expect blocks_in(site.heavy(hour)).size == 4
    expect blocks_in(site.heavy(between("07:00", "08:00"))).is_empty()
    for percent in ["0", "0.09", "100.01", "much"] {
      expect site.heavy(hour, "percent={percent}").status() == 400
    }
  })
}

test "percent goes from 0.1 to 100, with two places at most" {
  with_server(() => {
    (site, span) = (add_site("acme"), between("06:00", "06:01"))
    site.save(span.from, [("192.0.2.1", 999), ("198.51.100.1", 1)])
    for (percent, threshold, blocks) in [
      ("0.1", 1, "192.0.2.1/32 198.51.100.1/32"),
      ("99.9", 999, "192.0.2.1/32"),
      ("100", 1_000, "192.0.0.0/5"),
    ] {
      reply = site.heavy(span, "percent={percent}")
      expect reply.int_at("threshold") == threshold and blocks_in(reply).join(" ") == blocks
    }

    expect bounds_at(site.heavy(span, "percent=100"), "blocks.0.bytes") == (1_000, 1_000)
    expect site.heavy(span, "percent=0.125").status() == 400
  })
}

test "the threshold is 1% unless another is asked for" {
  with_server(() => {
    (site, hour) = (add_site("acme"), between("09:00", "10:00"))
    site.save(at("09:00"), [("192.0.2.1", 1_000_000)])
    expect site.heavy(hour).int_at("threshold") == 10_000
    expect site.growth(between("08:00", "09:00"), hour).int_at("threshold") == 10_000
  })
}

test "the blocks that grew most are listed, and not those that are just large" {
  with_server(() => {
    site = add_site("acme")
    site.save(at("08:00"), [("192.0.2.1", 550), ("198.51.100.1", 10)])
    site.save(at("09:00"), [
      ("192.0.2.1", 540),
      ("198.51.100.1", 310),
      ("198.51.100.2", 70),
      ("198.51.100.200", 80),
    ])

    reply = site.growth(between("08:00", "09:00"), between("09:00", "10:00"), "percent=10")
    expect blocks_in(reply) == ["198.51.100.1/32", "198.51.100.0/24"]
    expect bounds_at(reply, "blocks.1.before") == (10, 10)
    expect bounds_at(reply, "blocks.1.after") == (460, 460)
    expect bounds_at(reply, "blocks.1.growth") == (450, 450)
    expect bounds_at(reply, "blocks.1.growth_without_children") == (150, 150)
  })
}

test "the periods of /growth may come in either order, or overlap" {
  with_server(() => {
    site = add_site("acme")
    (first, second) = (between("06:00", "06:01"), between("06:01", "06:02"))
    site.save(first.from, [("192.0.2.1", 700)])
    site.save(second.from, [("192.0.2.1", 100), ("198.51.100.1", 300)])

    backward = site.growth(second, first)
    expect backward.int_at("threshold") == 7 and blocks_in(backward) == ["192.0.2.1/32"]
    expect bounds_at(backward, "blocks.0.growth") == (600, 600)

    overlapping = site.growth(first, between("06:00", "06:02"))
    expect overlapping.int_at("threshold") == 11
    expect blocks_in(overlapping) == ["198.51.100.1/32", "192.0.2.1/32"]
    expect bounds_at(overlapping, "blocks.0.growth") == (300, 300)
    expect bounds_at(overlapping, "blocks.1.growth") == (100, 100)
  })
}

test "a block hasn't grown if an hour that the earlier period cuts through may explain it" {
  with_server(() => {
    site = add_site("acme")
    site.save(at("08:10", merged_day), [("192.0.2.1", 500), ("::1", 100)])
    site.save(at("09:00"), [("192.0.2.1", 500), ("::1", 500)])
    reply = site.growth(between("08:00", "08:30", merged_day), between("09:00", "09:30"))
    expect blocks_in(reply) == ["::1/128"] and bounds_at(reply, "blocks.0.growth") == (400, 500)
  })
}

test "each figure for a grown block allows for the hours that the periods cut through" {
  with_server(() => {
    site = add_site("acme")
    (before, after) =
      (between("07:00", "08:30", merged_day), between("07:00", "08:30", "2027-02-02"))
    for (span, in_whole_hour, in_cut_hour) in [(before, 1, 20), (after, 4_000, 300)] {
      site.save(span.from + 10m, [("192.0.2.1", in_whole_hour)])
      site.save(span.from + 70m, [("192.0.2.1", in_cut_hour)])
    }

    reply = site.growth(before, after)
    expect bounds_at(reply, "before.total") == (1, 21)
    expect bounds_at(reply, "after.total") == (4_000, 4_300) and reply.int_at("threshold") == 43
    expect blocks_in(reply) == ["192.0.2.1/32"]
    expect bounds_at(reply, "blocks.0.before") == (1, 21)
    expect bounds_at(reply, "blocks.0.after") == (4_000, 4_300)
    expect bounds_at(reply, "blocks.0.growth") == (3_979, 4_299)
    expect bounds_at(reply, "blocks.0.growth_without_children") == (3_979, 4_299)
  })
}

// Posts to 08:58 and to 08:59, and asks for the blocks with a tenth of the first 90 seconds.
fn Site.heavy_when_cut(self, whole: [Count], cut: [Count]) -> Reply {
  @save(at("08:58"), whole)
  @save(at("08:59"), cut)
  @heavy(starting(at("08:58"), 90s), "percent=10")
}

test "a host that's heavy only with a minute that the period cuts through is maybe heavy" {
  with_server(() => {
    site = add_site("acme")
    cut = site.heavy_when_cut([("192.0.2.1", 900), ("198.51.100.1", 60)], [("198.51.100.1", 40)])
    expect cut.int_at("threshold") == 100 and blocks_in(cut) == ["192.0.2.1/32"]
    expect maybe_in(cut) == ["198.51.100.1/32"]
    expect bounds_at(cut, "maybe.0.bytes") == (60, 100)
    expect bounds_at(cut, "maybe.0.without_children") == (60, 100)

    uncut = site.heavy(between("08:58", "09:00"), "percent=10")
    expect blocks_in(uncut) == ["192.0.2.1/32", "198.51.100.1/32"] and maybe_in(uncut).is_empty()
  })
}

test "to be maybe heavy, a block may have the threshold and surely has a quarter of it" {
  (whole, cut, is_named) = each((25, 75, true), (24, 76, false), (60, 39, false))
  with_server(() => {
    reply = add_site("acme")
      .heavy_when_cut([("192.0.2.1", 900), ("198.51.100.1", whole)], [("198.51.100.1", cut)])
    expect reply.int_at("threshold") == 100
    expect maybe_in(reply).join(" ") == if is_named { "198.51.100.1/32" } else { "" }
  })
}

test "a parent is maybe heavy by what it has without its listed children" {
  with_server(() => {
    reply = add_site("acme").heavy_when_cut(
      [("192.0.2.1", 880), ("192.0.2.2", 15), ("192.0.2.200", 15)],
      [("192.0.2.2", 45), ("192.0.2.200", 45)],
    )

    expect blocks_in(reply) == ["192.0.2.1/32"] and maybe_in(reply) == ["192.0.2.0/24"]
    expect bounds_at(reply, "maybe.0.bytes") == (910, 1_000)
    expect bounds_at(reply, "maybe.0.without_children") == (30, 120)
  })
}

test "a block that may have grown by the threshold is named, with its bounds" {
  with_server(() => {
    site = add_site("acme")
    site.save(at("08:57"), [("198.51.100.1", 10)])
    site.save(at("08:58"), [("198.51.100.1", 70), ("192.0.2.1", 890)])
    site.save(at("08:59"), [("198.51.100.1", 40)])
    reply = site.growth(between("08:57", "08:58"), starting(at("08:58"), 90s), "percent=10")
    expect blocks_in(reply) == ["192.0.2.1/32"] and maybe_in(reply) == ["198.51.100.1/32"]
    expect bounds_at(reply, "maybe.0.before") == (10, 10)
    expect bounds_at(reply, "maybe.0.after") == (70, 110)
    expect bounds_at(reply, "maybe.0.growth") == (60, 100)
    expect bounds_at(reply, "maybe.0.growth_without_children") == (60, 100)
  })
}
