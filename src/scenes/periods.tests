// Which minutes and hours a report's period covers, before and after they're merged.
import json
import tasks
import server/scenarios { power_loss, start, wait }
import ../main { with_server }
import ./helpers {
  Count, Span, add_site, at, between, bounds_at, keyed, merged_day, post, root, traffic_path,
}

with scenarios

test "an operator gets a block's traffic, for their own customer and just that period" {
  with_server(() => {
    (site, other) = (add_site("acme"), add_site("other"))
    site.save(at("08:59"), [("192.0.2.1", 1)])
    site.save(at("09:00"), [("192.0.2.1", 10), ("2001:db8::1", 20)])
    in_taiwan = "2027-03-01T17:00:59+08:00"
    expect post(site.appliance, in_taiwan, [("::ffff:192.0.2.9", 100)]).status() == 200
    site.save(at("09:01"), [("192.0.2.1", 1_000)])
    other.save(at("09:00"), [("192.0.2.1", 10_000)])

    power_loss()
    start([])
    span = between("09:00", "09:01")
    expect site.bytes("192.0.2.0/24", span) == (110, 110)
    expect site.bytes("::/0", span) == (20, 20)
    expect site.bytes("192.0.2.1", between("08:00", "10:00")) == (1_011, 1_011)
    expect other.bytes("0.0.0.0/0", span) == (10_000, 10_000)

    expect site.appliance.get(traffic_path("::/0", span)).status() == 403
    expect root().get(traffic_path("::/0", span)).status() == 403
    expect site.traffic("192.0.2.1/24", span).status() == 400
    expect site.traffic("::/0", between("09:00", "09:00")).status() == 400
  })
}

test "a minute that the period cuts through counts only toward upper bounds" {
  with_server(() => {
    site = add_site("acme")
    site.save(at("09:00"), [("192.0.2.1", 10)])
    site.save(at("09:01"), [("192.0.2.1", 100)])
    span = Span { from: at("09:00") + 30s, to: at("09:02") }
    reply = site.traffic("192.0.2.1", span)
    expect bounds_at(reply, "bytes") == (100, 110)
    expect bounds_at(reply, "period.total") == (100, 110)
    expect reply.text_at("period.uncut.from") == "2027-03-01T09:00:00.000Z"

    rest = site.heavy(span, "exclude=192.0.2.1")
    expect bounds_at(rest, "period.total") == (0, 0)
    expect rest.json_at("period.uncut") == reply.json_at("period.uncut")
  })
}

test "a period that cuts through trees names one that doesn't, and that has an exact total" {
  with_server(() => {
    site = add_site("acme")
    site.save(at("08:10", merged_day), [("192.0.2.1", 10)])
    site.save(at("09:00"), [("192.0.2.1", 100)])
    cut = site.heavy(Span { from: at("08:30", merged_day), to: at("09:00") + 30s })
    expect cut.text_at("period.uncut.from") == "2027-02-01T08:00:00.000Z"
    expect cut.text_at("period.uncut.to") == "2027-03-01T09:01:00.000Z"

    uncut = site.heavy(json.decode<Span>(cut.json_at("period.uncut")))
    expect bounds_at(uncut, "period.total") == (110, 110) and not uncut.contains("uncut")
  })
}

test "a day after an hour ends, its minutes are merged and late posts go straight into it" {
  with_server(() => {
    site = add_site("acme")
    site.save(at("08:10"), [("192.0.2.1", 1)])
    site.save(at("08:50"), [("192.0.2.1", 10)])
    site.save(at("09:00"), [("192.0.2.1", 100)])

    wait(23h + 58m)
    expect site.bytes("192.0.2.1", between("08:00", "08:30")) == (1, 1)

    wait(4m)
    expect site.bytes("192.0.2.1", between("08:00", "08:30")) == (0, 11)
    expect site.bytes("192.0.2.1", between("08:00", "09:00")) == (11, 11)
    expect site.bytes("192.0.2.1", between("08:30", "09:01")) == (100, 111)

    site.save(at("08:20"), [("192.0.2.1", 1_000)])
    expect site.bytes("192.0.2.1", between("08:00", "08:30")) == (0, 1_011)
    expect site.bytes("192.0.2.1", between("08:00", "10:00")) == (1_111, 1_111)
  })
}

test "whatever fails during a merge, and whoever posts or reads then, the total is kept" {
  set_time_limit(120s)
  with_server(() => {
    (site, hour) = (add_site("acme"), between("09:00", "10:00"))
    site.save(at("09:10"), [("192.0.2.1", 10)])
    site.save(at("09:50"), [("192.0.2.1", 100)])
    wait(hour.to + 24h - 1s - Clock.now())

    // This also puts the minutes in the cache. If the disk can't read them, the store stops the
    // merge and tries it again later, but a scene takes that stop for a panic.
    expect site.bytes("0.0.0.0/0", hour) == (110, 110)

    one_more: List<Count> = [("192.0.2.0", 1)]
    simulate(() => {
      wait(1s)
      replies = tasks.map_index(2, i => {
        if i == 0 { return post(keyed(site.appliance), hour.from, one_more) }
        site.traffic("0.0.0.0/0", hour)
      })

      if replies[1].end is :status(200) {
        expect bounds_at(replies[1], "bytes") is (110, 110) | (111, 111)
      }

      wait(2s)
    })

    expect post(keyed(site.appliance), hour.from, one_more).status() == 200
    wait(2m)
    expect site.bytes("0.0.0.0/0", hour) == (111, 111)
    expect site.bytes("0.0.0.0/0", between("09:00", "09:30")) == (0, 111)
    expect bounds_at(site.links(between("09:00", "09:30")), "links.0.bytes") == (11, 11)
  })
}
