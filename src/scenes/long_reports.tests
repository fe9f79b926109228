// A scene's reports take no time, so a slow disk makes these long. slow/long_reports.stet has
// reports that really are.
import server/scenarios { move_clock, wait }
import ../main { with_server }
import ./helpers {
  add_site, at, between, heavy_path, keyed, links_path, merged_day, post, scattered, seen, starting,
  tree_report_paths,
}

with scenarios

test "a report that's running when the store compacts its files gets its answer" {
  set_time_limit(120s)
  hour = between("06:00", "07:00", merged_day)
  path = each(tree_report_paths(hour) + [links_path(hour)])
  with_server(() => {
    site = add_site("acme")
    expect post(keyed(site.appliance), hour.from, [("192.0.2.1", 8)]).status() == 200
    expected = site.operator.get(path)
    expect expected.contains(`"at_least":8,"at_most":8`)

    // The first compaction moves the rows to a file. The store looks each minute for whether
    // another is due, which takes a change and eight hours.
    wait(2m)
    site.save(at("06:00"), [("192.0.2.1", 1)])
    wait(55s)
    move_clock(8h)

    since = scenarios.checkpoint()
    reply = simulate(replay: "slow(Disk.read_at_yielding, 1, 25s)", () => site.operator.get(path))
    expect seen(reply) == seen(expected)
    expect scenarios.becomes_true(5s, () => since.was_logged("a compaction ended it"))
  })
}

test "a report that can't finish gets 504 once its two minutes are up" {
  set_time_limit(120s)
  with_server(() => {
    (site, from) = (add_site("acme"), at("06:00", merged_day))
    for hour in 0..12 {
      site.save(from + 1h * hour, scattered(hour * 2_000, 2_000, 1))
    }

    wait(2m)  // The first compaction moves the rows to a file.
    asked_at = Clock.now()
    slow_reads = List.filled_by(5, i => "slow(Disk.read_at_yielding, {i + 1}, 25s)").join(", ")
    reply = simulate(
      replay: slow_reads,
      () => site.operator.with_timeout(3m).get(heavy_path(starting(from, 12h))),
    )
    expect reply.status() == 504 and Clock.now() - asked_at >= 2m
  })
}
