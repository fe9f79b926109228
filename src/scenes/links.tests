// What `link` does, in a post and in a report.
import server/scenarios { wait }
import ../main { with_server }
import ./helpers {
  Count, Site, add_site, add_site_with_links, at, between, blocks_in, bounds_at, is_refused,
  is_too_old, keyed, largest_counts, maybe_in, merged_day, post, report_paths, root, scattered,
  tree_report_paths,
}

with scenarios

fn add_site_with_three_used_links() -> Site {
  site = add_site_with_links("acme")
  site.save(at("06:00"), [("192.0.2.1", 1_000_000)], link: "head")
  site.save(at("06:00"), [("203.0.113.7", 900), ("192.0.2.1", 100)], link: "branch")
  site.save(at("06:00"), [("198.51.100.1", 50)])
  site
}

test "a report covers all of a customer's links together, before and after a merge" {
  with_server(() => {
    (site, hour) = (add_site_with_three_used_links(), between("06:00", "07:00"))
    for _ in 0..2 {
      reply = site.heavy(hour, "percent=10")
      expect bounds_at(reply, "period.total") == (1_001_050, 1_001_050)
      expect reply.int_at("threshold") == 100_105 and blocks_in(reply) == ["192.0.2.1/32"]
      expect bounds_at(reply, "blocks.0.bytes") == (1_000_100, 1_000_100)
      expect not reply.body.contains("link")

      wait(26h)
      expect site.is_merged(hour, 1_001_050)
    }
  })
}

test "a report on one link has just that link's traffic, and names it" {
  with_server(() => {
    (site, hour) = (add_site_with_three_used_links(), between("06:00", "07:00"))
    reply = site.heavy(hour, "percent=10&link=branch")
    expect reply.text_at("link") == "branch" and reply.int_at("threshold") == 100
    expect bounds_at(reply, "period.total") == (1_000, 1_000)
    expect blocks_in(reply) == ["203.0.113.7/32", "192.0.2.1/32"]
    expect bounds_at(reply, "blocks.0.bytes") == (900, 900)
    expect bounds_at(reply, "blocks.1.bytes") == (100, 100)

    expect bounds_at(site.heavy(hour, "percent=10&link=default"), "period.total") == (50, 50)
    expect site.bytes("192.0.2.1", hour, "link=branch") == (100, 100)
  })
}

test "a host can grow on one link while it shrinks on all of them together" {
  with_server(() => {
    site = add_site_with_links("acme")
    (before, after) = (between("06:00", "06:01"), between("06:01", "06:02"))
    for (span, on_branch, on_head) in [(before, 100, 5_000), (after, 700, 1_000)] {
      site.save(span.from, [("203.0.113.7", on_branch)], link: "branch")
      site.save(span.from, [("203.0.113.7", on_head)], link: "head")
    }

    together = site.growth(before, after)
    expect blocks_in(together).is_empty() and maybe_in(together).is_empty()

    reply = site.growth(before, after, "link=branch")
    expect reply.int_at("threshold") == 7 and blocks_in(reply) == ["203.0.113.7/32"]
    expect bounds_at(reply, "blocks.0.growth") == (600, 600)
  })
}

test "a busy link doesn't fold away a quiet one's hosts, before or after a merge" {
  with_server(() => {
    (site, hour) = (add_site_with_links("acme"), between("06:00", "07:00"))
    site.save(hour.from, scattered(1, 10_000, 1_000_000), link: "head")
    site.save(hour.from, [("203.0.113.7", 9), ("192.0.2.1", 1)], link: "branch")
    for _ in 0..2 {
      reply = site.heavy(hour, "link=branch")
      expect blocks_in(reply) == ["203.0.113.7/32", "192.0.2.1/32"] and maybe_in(reply).is_empty()
      expect bounds_at(reply, "blocks.0.bytes") == (9, 9)
      expect bounds_at(reply, "blocks.1.bytes") == (1, 1)

      wait(26h)
      expect site.is_merged(hour, 10, "link=branch")
    }
  })
}

test "a link's reports are those of a customer with only its posts, with the link added" {
  with_server(() => {
    (site, alone) = (add_site_with_links("acme"), add_site("alone"))
    for i, time in [at("09:00", merged_day), at("09:00"), at("09:01")] {
      counts: List<Count> = [("192.0.2.1", 100 << i), ("192.0.2.200", 30)]
      site.save(time, counts, link: "default")
      alone.save(time, counts)
      for link in ["branch", "head"] { site.save(time - 30m, [("192.0.2.200", 999)], link) }
    }

    for path in report_paths().filter(path => not path.starts_with("/links")) {
      (reply, expected) = (site.operator.get("{path}&link=default"), alone.operator.get(path))
      expect reply.status() == expected.status()
      expect reply.body
        == if reply.status() == 200 {
          `{"link":"default",` + expected.body[1..]
        } else {
          expected.body
        }
    }
  })
}

test "a report on a link that isn't the customer's is refused" {
  with_server(() => {
    (site, other) = (add_site_with_links("acme"), add_site("other"))
    _ = other.set_speed("depot", 8_000)
    for path in tree_report_paths(between("06:00", "07:00")) {
      for link in ["depot", "Branch", "", "a".repeat(9_000)] {
        expect is_refused(site.operator.get("{path}&link={link}"), 404, "unknown_link")
      }
    }
  })
}

test "a post goes only to one of its own customer's links, and its key is for just that link" {
  with_server(() => {
    (site, other) = (add_site_with_links("acme"), add_site("other"))
    _ = other.set_speed("depot", 8_000)
    (box, hour) = (keyed(site.appliance), between("06:00", "07:00"))
    counts: List<Count> = [("192.0.2.1", 7)]
    for link in ["depot", "Branch", "", "a".repeat(40_000)] {
      expect is_refused(post(box, hour.from, counts, link), 422, "unknown_link")
      expect is_refused(post(box, hour.from, [], link), 422, "unknown_link")
    }

    with_null = `{"time":"2027-03-01T09:00:00Z","link":null,"counts":[]}`
    expect box.post("/traffic", with_null).status() == 400

    expect post(box, hour.from, counts, link: "branch").status() == 200
    expect post(box, hour.from, counts, link: "head").status() == 409
    expect site.bytes("0.0.0.0/0", hour) == (7, 7)
    expect other.bytes("0.0.0.0/0", hour) == (0, 0)
  })
}

test "an unknown link is refused before a bad period, and after an unknown name or a post's time" {
  with_server(() => {
    (site, backward) = (add_site("acme"), between("06:01", "06:00"))
    expect is_refused(site.heavy(backward, "link=depot"), 404, "unknown_link")
    expect is_refused(site.heavy(backward, "link=depot&x=1"), 400, "unknown_name")
    expect is_refused(root().get("/customers/nobody/links?x=1"), 400, "unknown_name")
    expect is_too_old(post(site.appliance, Clock.now() - 31 * 24h, [("192.0.2.1", 1)], "depot"))
  })
}

test "each link has its own limit on a minute's bytes, and on an hour's" {
  (time, size) = each((at("06:00"), 100), (at("06:00", merged_day), 6_000))
  with_server(() => {
    site = add_site_with_links("acme")
    for link in ["head", "branch", "default"] {
      expect post(site.appliance, time, largest_counts(size), link).status() == 200
      expect is_refused(post(site.appliance, time, [("192.0.2.1", 1)], link), 422, "too_many_bytes")
    }
  })
}
