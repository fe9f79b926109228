// Data that was saved before there were links.
import server/scenarios { Reply, move_clock, start, wait }
import ../main { with_saved_files }
import ./helpers {
  Site, Span, at, between, bounds_at, full_periods, keyed, post, starting, with_token,
}

with scenarios

// The last build without links saved this folder, at 06:12:56 on 2027-01-09. Its one customer had
// posted 100,000 bytes to `old_hour`, which was merged, and 500 to `old_minute` under the key `k`.
// The files of spare room, and the zeros that padded the journal, are left out.
const data_before_links = embed "../../test/before_links/"

const old_hour = between("03:00", "04:00", "2027-01-06")
const old_minute = between("03:00", "03:01", "2027-01-09")

// The scene is given that customer, soon after the save, and starts the server itself.
fn with_old_data(scene: fn(Site)) {
  with_saved_files(data_before_links, () => {
    move_clock(at("06:30", "2027-01-09") - Clock.now())
    scene(Site {
      id: "06649cf6a5dd8858744f3bdea3597f77",
      appliance: with_token("box", "34788d514941311989ab824b982fe6ee"),
      operator: with_token("ann", "3847807d28a8fea1d981a918d17e1819"),
    })
  })
}

test "what was saved before there were links is still reported, merged and known to a retry" {
  with_old_data(site => {
    start([])

    // A retry has to have the same body, down to how its time is written.
    retry = post(keyed(site.appliance), "2027-01-09T03:00:00Z", [("192.0.2.1", 500)])
    expect retry.int_at("bytes") == 500
    expect site.total(old_hour) == (100_000, 100_000)
    expect site.bytes("192.0.2.1", old_minute, "link=default") == (500, 500)

    wait(26h)
    expect site.bytes("192.0.2.1", old_minute) == (0, 500)
  })
}

// Returns the bounds on the first link's `bytes`, `peak` and `full_minutes`.
fn figures(reply: Reply) -> List<(Int, Int)> {
  ["bytes", "peak", "full_minutes"].map(field => bounds_at(reply, "links.0.{field}"))
}

test "an old minute stays exact, and any minute of an old merged hour may have all of its bytes" {
  with_old_data(site => {
    start([])
    expect site.set_speed("default", 8_000).status() == 200
    for _ in 0..2 {
      expect figures(site.links(old_minute)) == [(500, 500), (500, 500), (0, 0)]

      whole = site.links(old_hour)
      expect figures(whole) == [(100_000, 100_000), (0, 100_000), (0, 60)]
      expect not whole.contains("peak_at") and full_periods(whole).is_empty()
      expect figures(site.links(starting(old_hour.from, 30m)))
        == [(0, 100_000), (0, 100_000), (0, 30)]

      wait(26h)
      start([])
    }
  })
}

test "a late post to an old merged hour counts in its own minute" {
  with_old_data(site => {
    start([])
    late = starting(old_hour.from + 5m, 1m)
    site.save(late.from, [("192.0.2.1", 60_000)])

    expect site.set_speed("default", 8_000).status() == 200
    half = site.links(starting(old_hour.from, 30m))
    expect figures(half) == [(60_000, 160_000), (60_000, 160_000), (1, 30)]
    expect half.text_at("links.0.peak_at") == "{late.from}"
    expect half.text_at("links.0.full_periods.0.to") == "{late.to}"

    // A minute is now full at 135,000 bytes, which only that one may have.
    expect site.set_speed("default", 20_000).status() == 200
    expect figures(site.links(old_hour)) == [(160_000, 160_000), (60_000, 160_000), (0, 1)]
    after_it = Span { from: late.to, to: old_hour.to }
    expect figures(site.links(after_it)) == [(0, 100_000), (0, 100_000), (0, 0)]
  })
}

test "whatever fails during the first start on old data, each byte is counted once" {
  set_time_limit(120s)
  with_old_data(site => {
    wait(26h)  // so that the old minute is due to be merged at once
    simulate(() => start([]))
    start([])
    reply = site.links(Span { from: old_hour.from, to: old_minute.to })
    expect bounds_at(reply, "links.0.bytes") == (100_500, 100_500)
    expect bounds_at(reply, "links.0.peak") == (500, 100_000)
  })
}
