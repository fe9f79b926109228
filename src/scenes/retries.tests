// A post that's sent again under its idempotency key is counted once.
import tasks
import server/scenarios { Reply, move_clock, power_loss, start, wait }
import ../main { with_server }
import ./helpers {
  Count, Site, add_key, add_site, at, between, bounds_at, holder_of, hour_of, is_too_old, keyed,
  post, seen,
}

with scenarios

const eight_bytes: List<Count> = [("192.0.2.1", 8)]

// Sends three posts at once, each under its own key. Host n of 192.0.2.0/24 gets 2^n bytes.
fn send_three_at_once(site: Site) -> List<Reply> {
  tasks.map_index(3, n => {
    post(keyed(site.appliance, "post-{n}"), at("09:00"), [("192.0.2.{n}", 1 << n)])
  })
}

test "whatever fails, posts that are sent together and then retried are each counted once" {
  with_server(() => {
    (site, span) = (add_site("acme"), between("09:00", "09:01"))
    replies = simulate(() => send_three_at_once(site))
    for n, reply in replies {
      if reply.end is :status(200) { expect site.bytes("192.0.2.{n}", span).0 == 1 << n }
    }

    expect send_three_at_once(site).all(reply => reply.status() == 200)
    expect site.bytes("0.0.0.0/0", span) == (7, 7)
    expect bounds_at(site.links(span), "links.0.peak") == (7, 7)
  })
}

test "appliances that happen to use the same idempotency key are each counted" {
  with_server(() => {
    (site, other) = (add_site("acme"), add_site("other"))
    second_box = holder_of(add_key(site.id, "box-2", "appliance"))
    for box in [site.appliance, second_box, other.appliance] {
      expect post(keyed(box), at("09:00"), eight_bytes).status() == 200
    }

    expect site.bytes("0.0.0.0/0", between("09:00", "10:00")) == (16, 16)
    expect other.bytes("0.0.0.0/0", between("09:00", "10:00")) == (8, 8)
  })
}

test "a retry is counted once for seven days, even after a merge and a power failure" {
  with_server(() => {
    site = add_site("acme")
    expect post(keyed(site.appliance), at("09:00"), eight_bytes).int_at("bytes") == 8

    wait(7 * 24h - 1m)
    power_loss()
    start([])
    expect post(keyed(site.appliance), at("09:00"), eight_bytes).int_at("bytes") == 8
    expect site.bytes("0.0.0.0/0", between("09:00", "10:00")) == (8, 8)
  })
}

test "a retry gets its receipt, even if its time has since become too old" {
  with_server(() => {
    (site, time) = (add_site("acme"), Clock.now() - 29 * 24h)
    receipt = post(keyed(site.appliance), time, eight_bytes)
    expect receipt.int_at("bytes") == 8

    wait(48h)
    expect seen(post(keyed(site.appliance), time, eight_bytes)) == seen(receipt)
    expect is_too_old(post(site.appliance, time, eight_bytes))
    expect site.total(hour_of(time)) == (8, 8)
  })
}

test "a retry gets its receipt for as long as its time is accepted, and never adds to the total" {
  with_server(() => {
    (site, posted_at) = (add_site("acme"), Clock.now())
    time = posted_at.round_down(1h) + 59m
    for age in [0s, 8 * 24h, 30 * 24h + 30m, 40 * 24h] {
      wait(posted_at + age - Clock.now())
      reply = post(keyed(site.appliance), time, eight_bytes)
      expect (age == 40 * 24h and is_too_old(reply)) or reply.int_at("bytes") == 8
      expect site.total(hour_of(time)) == (8, 8)
    }
  })
}

test "a retry gets its receipt for as long as MAX_LATE_DAYS allows, or for a week if that's more" {
  (max_late_days, days) = each((400, 399), (1, 6))
  with_server(() => {
    (site, time) = (add_site("acme"), Clock.now().round_down(1h) + 59m)
    start(["MAX_LATE_DAYS={max_late_days}"])
    expect post(keyed(site.appliance), time, eight_bytes).int_at("bytes") == 8

    wait(days * 24h)
    expect post(keyed(site.appliance), time, eight_bytes).int_at("bytes") == 8
    expect site.total(hour_of(time)) == (8, 8)
  })
}

// The store drops the keys that it takes to have expired meanwhile.
fn run_clock_ahead(by: Duration) {
  move_clock(by)
  wait(1m)
  move_clock(-by)
  wait(10s)
}

test "a retry is counted once after the server's clock has been eight days ahead for a minute" {
  with_server(() => {
    (site, time) = (add_site("acme"), Clock.now())
    expect post(keyed(site.appliance), time, eight_bytes).int_at("bytes") == 8

    run_clock_ahead(8 * 24h)
    expect post(keyed(site.appliance), time, eight_bytes).int_at("bytes") == 8
    expect site.total(hour_of(time)) == (8, 8)
  })
}

type LateDays = Int where 1 <= it <= 36_500
type DaysAhead = Int where 1 <= it <= 8
type Dated = oldest | present | furthest_ahead

// What happens before a retry. Time passes until the post is about to be a week old, or its time is
// about to be too old, or until some days after that.
type Delay = week_ends | acceptance_ends | days_pass(u8) | clock_ahead(DaysAhead) | restart
type Delays = List<Delay> where it.size <= 4

fn check_retries(late_days: LateDays, dated: Dated, delays: [Delay]) {
  with_server(() => {
    site = add_site("acme")
    start(["MAX_LATE_DAYS={late_days}"])
    posted_at = Clock.now().round_down(1ms)  // as the store reads its clock
    time = match dated {
      :oldest => posted_at - late_days * 24h + 1s  // It may take some of that second to arrive.
      :present => posted_at
      :furthest_ahead => posted_at + 1h
    }

    receipt = post(keyed(site.appliance), time, eight_bytes)
    expect receipt.int_at("bytes") == 8

    (week_end, acceptance_end) = (posted_at + 7 * 24h, time + late_days * 24h)
    promise_end = posted_at + 31 * 365 * 24h  // README.md's limit on any key
    for delay in delays {
      match delay {
        :week_ends => move_clock(max(week_end - 80s - Clock.now(), 0s))
        :acceptance_ends =>
          move_clock(max(min(acceptance_end, promise_end) - 80s - Clock.now(), 0s))
        :days_pass(days) => move_clock(Int(days) * 24h)
        :clock_ahead(days) => run_clock_ahead(days * 24h)
        :restart => start([])
      }

      if Clock.now() > promise_end { break }

      retry = post(keyed(site.appliance), time, eight_bytes)
      may_be_forgotten = Clock.now() > max(week_end, acceptance_end)
      expect seen(retry) == seen(receipt) or (may_be_forgotten and is_too_old(retry))
      expect site.total(hour_of(time)) == (8, 8)
    }
  })
}

test "whenever a retry comes, it adds nothing, and it gets its receipt for as long as is promised" (
  late_days: LateDays,
  dated: Dated,
  delays: Delays,
) {
  set_time_limit(120s)
  check_retries(late_days, dated, delays)
}

test "a retry gets its receipt at the last moment, just after the clock was eight days ahead" {
  set_time_limit(120s)
  check_retries(each(1, 7, 30, 36_500), each(Dated.all), [
    each(Delay.week_ends, Delay.acceptance_ends),
    :clock_ahead(8),
    :days_pass(9),
  ])
}
