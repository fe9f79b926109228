// What /links says of how busy each link was.
import server/scenarios { power_loss, start, wait }
import ../main { with_server }
import ./helpers {
  Site, Span, add_key, add_site, add_site_with_links, at, between, bounds_at, full_periods,
  holder_of, is_refused, links_path, post, root, seen, starting,
}

with scenarios

// `branch` is full in six minutes, and all but full at 06:12.
fn add_site_with_full_branch() -> Site {
  site = add_site_with_links("acme")
  for (clock_time, bytes) in [
    ("06:10", 54_000),
    ("06:11", 30_000),
    ("06:12", 53_999),
    ("06:20", 60_000),
    ("06:59", 54_000),
    ("07:00", 55_000),
    ("07:01", 54_000),
  ] {
    site.save(at(clock_time), [("192.0.2.1", bytes)], link: "branch")
  }

  second_box = holder_of(add_key(site.id, "box-2", "appliance"))
  expect post(second_box, at("06:11") + 59s, [("192.0.2.2", 30_000)], link: "branch").status()
    == 200
  site
}

test "each link's total and its busiest minute are listed, by name" {
  with_server(() => {
    site = add_site_with_full_branch()
    reply = site.links(between("06:00", "08:00"))
    expect reply.text_at("from") == "{at("06:00")}" and reply.text_at("to") == "{at("08:00")}"
    expect List.filled_by(reply.int_at("links.size"), i => reply.text_at("links.{i}.name"))
      == ["branch", "default", "head"]
    expect bounds_at(reply, "links.0.bytes") == (390_999, 390_999)
    expect bounds_at(reply, "links.0.peak") == (60_000, 60_000)
    expect reply.text_at("links.0.peak_at") == "{at("06:11")}"
    expect reply.json_at("links.1")
      == `{"name":"default","bytes":{"at_least":0,"at_most":0},"peak":{"at_least":0,"at_most":0}}`
    expect bounds_at(site.links(between("06:11", "07:00")), "links.0.bytes") == (227_999, 227_999)
  })
}

test "a link's full minutes are counted, and their runs are listed, clipped to the period" {
  with_server(() => {
    site = add_site_with_full_branch()
    reply = site.links(between("06:00", "08:00"))
    expect reply.int_at("links.0.bits_per_second") == 8_000
    expect bounds_at(reply, "links.0.full_minutes") == (6, 6)
    expect full_periods(reply)
      == [between("06:59", "07:02"), between("06:10", "06:12"), between("06:20", "06:21")]
    expect bounds_at(reply, "links.2.full_minutes") == (0, 0) and full_periods(reply, 2).is_empty()

    clipped = site.links(between("06:11", "07:00"))
    expect bounds_at(clipped, "links.0.full_minutes") == (3, 3)
    expect full_periods(clipped)
      == [between("06:11", "06:12"), between("06:20", "06:21"), between("06:59", "07:00")]
  })
}

test "a link's figures stay exact after a merge and a restart, and for a late post" {
  with_server(() => {
    site = add_site_with_full_branch()
    spans = [between("06:00", "08:00"), between("06:11", "07:00")]
    before = spans.map(span => seen(site.links(span)))

    wait(48h)
    power_loss()
    start([])
    expect spans.map(span => seen(site.links(span))) == before
    cut = site.heavy(between("06:10", "06:12"), "link=branch")
    expect bounds_at(cut, "period.total") == (0, 281_999)

    site.save(at("06:12"), [("192.0.2.1", 1)], link: "branch")
    reply = site.links(between("06:00", "08:00"))
    expect bounds_at(reply, "links.0.full_minutes") == (7, 7)
    expect full_periods(reply)
      == [between("06:10", "06:13"), between("06:59", "07:02"), between("06:20", "06:21")]
  })
}

test "past minutes are judged by the link's present speed" {
  with_server(() => {
    site = add_site_with_full_branch()
    expect site.set_speed("branch", 8_001).status() == 200
    reply = site.links(between("06:00", "08:00"))
    expect bounds_at(reply, "links.0.full_minutes") == (3, 3)
    expect full_periods(reply)
      == [between("06:11", "06:12"), between("06:20", "06:21"), between("07:00", "07:01")]
    expect bounds_at(reply, "links.0.bytes") == (390_999, 390_999)
    expect bounds_at(reply, "links.0.peak") == (60_000, 60_000)
  })
}

test "only an operator lists the links, and only for whole minutes that are in order" {
  with_server(() => {
    site = add_site_with_links("acme")
    for (from, to) in [
      (at("06:00") + 30s, at("08:00")),
      (at("06:00"), at("08:00") + 1ms),
      (Moment.epoch() - 30s, at("06:00")),
      (at("06:01"), at("06:01")),
      (at("06:01"), at("06:00")),
    ] {
      expect is_refused(site.links(Span { from, to }), 400, "bad_period")
    }

    for client in [site.appliance, root()] {
      expect client.get(links_path(between("06:00", "06:01"))).status() == 403
    }

    site.save(at("06:00"), [("192.0.2.1", 7)], link: "head")
    ever = site.operator.get("/links?from=0001-01-01T00:00:00Z&to=9999-12-31T23:59:00Z")
    expect bounds_at(ever, "links.2.bytes") == (7, 7)
  })
}

test "a minute from before 1970 is told apart from its neighbors" {
  with_server(() => {
    (site, time) = (add_site("acme"), Moment.epoch() - 1h - 1m)
    start(["MAX_LATE_DAYS=36500"])
    for offset in [-1s, 0s, 59s, 60s] { site.save(time + offset, [("192.0.2.1", 500)]) }

    reply = site.links(starting(time, 2m))
    expect bounds_at(reply, "links.0.bytes") == (1_500, 1_500)
    expect bounds_at(reply, "links.0.peak") == (1_000, 1_000)
    expect reply.text_at("links.0.peak_at") == "{time}"
  })
}
