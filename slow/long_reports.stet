// Gives the built server a year of 20 busy links, and asks for reports on all of it just after a
// start. That takes about ten minutes and 4 GB of disk, so the gate doesn't run it. AGENTS.md says
// how to.
import addr
import error
import exec
import json { Json }
import random
import tasks
import web
import ../test/built_server { Bounds, Count, Post, add_customer, days_ago, exactly, send, start }

data Totaled is Json { total: Bounds }
data Report is Json { period: Totaled?, before: Totaled?, after: Totaled? }

const hours_in_a_year = 8_760

// Returns the bytes that were posted.
fn post_year(appliance: web.Client, links: [Text], from: Moment) -> Int {
  bytes_by_hour = tasks.map_index(hours_in_a_year, max_tasks: 8, hour => {
    var rng = random.new(hour), bytes = 0
    for link in links {
      counts = List.filled_by(2_000, _ => {
        Count { address: "{addr.Addr.v4(u32(rng.below(1 << 32)))}", bytes: 1 + rng.below(1_000) }
      })

      bytes += counts.sum(count => count.bytes)
      send(appliance, Post { time: from + 1h * hour, counts, link })
    }

    bytes
  })

  bytes_by_hour.sum()
}

// Posts one count to the present minute, and returns whether that took a second at most.
fn post_is_prompt(appliance: web.Client) -> Bool {
  began = Clock.monotonic()
  send(appliance, Post { time: Clock.now(), counts: [Count { address: "192.0.2.1", bytes: 1 }] })
  Clock.monotonic() - began <= 1s
}

// Returns whether the report has this total for each period, or got 504 after its two minutes.
fn is_answered(operator: web.Client, path: Url, total: Int) -> Bool {
  began = Clock.monotonic()
  report = web.Client { ..operator, timeout: 3m }.get_json<Report>(path) catch error.Error(e) {
    Console.print("{Str(path).cut('?').0} got {e.code} after {Clock.monotonic() - began}")
    return e.code == "504" and Clock.monotonic() - began >= 2m
  }

  Console.print("{Str(path).cut('?').0} got 200 after {Clock.monotonic() - began}")
  totals = [report.period, report.before, report.after].filter_map(it => it?.total)
  not totals.is_empty() and totals.all(it => it == exactly(total))
}

fn keep_posting(appliance: web.Client) {
  while tasks.sleep(5s) is :woke {
    is_prompt = tasks.uncanceled(10s, () => post_is_prompt(appliance) catch _ { false })
    if not is_prompt { panic("a post wasn't saved within a second") }
  }
}

fn main() {
  var server = start(max_late_days: "400")
  var links = List.filled_by(19, i => "link-{i}")
  links.push("default")
  (appliance, operator) = add_customer(links)
  (from, to) = (days_ago(365), days_ago(0))
  total = post_year(appliance, links, from)

  paths: List<Url> = [
    "/heavy?from={from}&to={to}",
    "/growth?before_from={from}&before_to={to}&after_from={from}&after_to={to}",
  ]

  var failures = 0
  for has_posts in [false, true] {
    _ = exec.stop(server, :term, 10s)
    server = start(max_late_days: "400")
    if not post_is_prompt(appliance) { panic("the first post was slow") }
    _ = tasks.sleep(30s)
    failures += tasks.cancel_when(
      () => paths.count(path => not is_answered(operator, path, total)),
      () => if has_posts { keep_posting(appliance) } else { _ = tasks.sleep(forever) },
    )
  }

  _ = exec.stop(server, :term, 10s)
  if failures > 0 { panic("a report failed early, or had the wrong total") }
}
