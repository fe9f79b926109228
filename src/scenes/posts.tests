// Which posts are saved, and which are refused for their counts, their bytes or their time.
import server/scenarios { anonymous, kill, start }
import ../main { with_server }
import ./helpers {
  Count, Span, add_site, at, between, blocks_in, bounds_at, hour_of, is_refused, is_too_old, keyed,
  largest_counts, maybe_in, merged_day, post, report_paths, root, seen, starting,
}

with scenarios

const one_count: List<Count> = [("192.0.2.1", 500)]

test "only an appliance posts, and only counts that make sense" {
  with_server(() => {
    site = add_site("acme")
    counts: List<Count> = [("192.0.2.1", 7), ("2001:db8::1", 5)]
    expect post(site.appliance, at("09:00"), counts).int_at("bytes") == 12
    expect post(site.appliance, at("09:00"), []).int_at("bytes") == 0

    expect post(site.operator, at("09:00"), counts).status() == 403
    expect post(root(), at("09:00"), counts).status() == 403
    expect post(anonymous(), at("09:00"), counts).status() == 401
    expect post(site.appliance, at("10:05"), counts).status() == 422
    expect post(site.appliance, Clock.now() + 1h - 1s, counts).status() == 200
    expect post(site.appliance, Clock.now() + 1h + 1s, counts).contains("time_in_future")
    expect post(site.appliance, "yesterday", counts).status() == 400
    for (address, bytes) in [
      ("192.0.2.0/24", 1),
      ("192.0.2.1", -1),
      ("192.0.2.1", 10_000_000_000_001),
    ] {
      expect post(site.appliance, at("09:00"), [(address, bytes)]).status() == 400
    }
  })
}

test "a post of no bytes leaves no tree for a period to cut through, and no peak" {
  with_server(() => {
    site = add_site("acme")
    receipt = post(site.appliance, at("06:00"), [("192.0.2.1", 0)])
    expect receipt.status() == 200 and receipt.int_at("bytes") == 0

    heavy = site.heavy(starting(at("06:00") + 30s, 30s))
    expect bounds_at(heavy, "period.total") == (0, 0) and heavy.int_at("threshold") == 1
    expect blocks_in(heavy).is_empty()
      and maybe_in(heavy).is_empty()
      and not heavy.contains("uncut")

    links = site.links(between("06:00", "06:01"))
    expect bounds_at(links, "links.0.peak") == (0, 0) and not links.contains("peak_at")
  })
}

test "a minute that's full refuses more, and the next one doesn't" {
  with_server(() => {
    site = add_site("acme")
    expect post(site.appliance, at("09:00"), largest_counts(100)).status() == 200
    expect post(site.appliance, at("09:00"), [("192.0.2.1", 1)]).status() == 422
    expect post(site.appliance, at("09:01"), [("192.0.2.1", 1)]).status() == 200
  })
}

test "a merged hour takes late posts up to 60 times a minute's limit, and no more" {
  with_server(() => {
    (site, late) = (add_site("acme"), at("08:10", merged_day))
    expect post(site.appliance, late, largest_counts(59 * 100)).status() == 200
    expect post(site.appliance, late, largest_counts(100)).status() == 200

    expect is_refused(post(site.appliance, late, [("192.0.2.1", 1)]), 422, "too_many_bytes")
    expect site.bytes("192.0.2.1", hour_of(late))
      == (60_000_000_000_000_000, 60_000_000_000_000_000)
  })
}

test "a post from long ago is refused, and a period may be of any length" {
  with_server(() => {
    site = add_site("acme")
    (first, last) =
      (Moment.epoch() - Duration.from_ms(1 << 60), Moment.epoch() + Duration.from_ms(1 << 60))
    for time in [first, Moment.epoch() - 1s, Moment.epoch()] {
      expect is_too_old(post(site.appliance, time, [("192.0.2.1", 1)]))
      expect is_too_old(post(site.appliance, time, []))
    }

    site.save(at("09:00"), [("192.0.2.1", 1)])
    expect site.bytes("192.0.2.1", Span { from: first, to: last }) == (1, 1)
  })
}

test "a post from a clock at 1970 is refused, and may be sent again under the same key" {
  with_server(() => {
    site = add_site("acme")
    expect is_too_old(post(keyed(site.appliance), Moment.epoch() + 5m, one_count))
    expect site.bytes("0.0.0.0/0", starting(Moment.epoch(), 365 * 24h)) == (0, 0)

    expect post(keyed(site.appliance), at("08:58"), one_count).status() == 200
    expect site.bytes("0.0.0.0/0", between("08:58", "08:59")) == (500, 500)
  })
}

test "a post may be exactly 30 days old, and no older" {
  with_server(() => {
    site = add_site("acme")
    expect post(site.appliance, Clock.now() - 30 * 24h, one_count).status() == 200
    expect is_too_old(post(site.appliance, Clock.now() - 30 * 24h - 1s, one_count))
  })
}

test "a post may be exactly MAX_LATE_DAYS old, and no older" {
  days = each(1, 400, 36_500)
  with_server(() => {
    site = add_site("acme")
    start(["MAX_LATE_DAYS={days}"])
    expect post(site.appliance, Clock.now() - days * 24h, one_count).status() == 200
    expect is_too_old(post(site.appliance, Clock.now() - days * 24h - 1s, one_count))
  })
}

test "MAX_LATE_DAYS lets old history in, and it's still reported once the setting is gone" {
  days = each(365, 36_499)
  with_server(() => {
    (site, time) = (add_site("acme"), Clock.now() - days * 24h)
    start(["MAX_LATE_DAYS={max(400, days + 1)}"])
    expect post(site.appliance, time, one_count).status() == 200

    start(["MAX_LATE_DAYS="])
    expect is_too_old(post(site.appliance, time, one_count))
    expect site.total(hour_of(time)) == (500, 500)
  })
}

test "with any other MAX_LATE_DAYS, the server names the setting and doesn't start" {
  value = each("0", "soon", "36501", "-1", "1.5", "30d")
  with_server(() => {
    kill()
    ended = scenarios.run_command("MAX_LATE_DAYS={value}")
    expect ended.exit_code == 2 and ended.stderr.contains("MAX_LATE_DAYS")
  })
}

test "a post that's refused changes no report, whatever it's refused for" {
  with_server(() => {
    site = add_site("acme")
    expect post(keyed(site.appliance), at("09:00"), largest_counts(99)).status() == 200
    before = report_paths().map(path => seen(site.operator.get(path)))

    one: List<Count> = [("192.0.2.2", 1)]
    statuses = [
      post(site.appliance, at("09:00", "2027-01-01"), one),
      post(site.appliance, at("11:00"), one),
      post(site.appliance, at("09:00"), one + largest_counts(1)),
      post(site.appliance, at("09:01"), one + [("nowhere", 1)]),
      post(site.operator, at("09:01"), one),
      post(keyed(site.appliance), at("09:01"), one),
      post(site.appliance, Clock.now(), one, link: "depot"),
    ].map(reply => reply.status())

    expect statuses == [422, 422, 422, 400, 403, 409, 422]
    expect report_paths().map(path => seen(site.operator.get(path))) == before
  })
}
