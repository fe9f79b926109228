// Sends the built server the largest post that it allows, kills it, and asks for the longest
// reports. Then it fills 20 links, and sends a busy appliance's week of posts, which are more than
// a scene may send. Tests of behavior, races and failures are in src/scenes.
import error
import exec
import json { Json }
import random
import tasks
import web
import ./built_server { Bounds, Count, Post, Receipt, add_customer, days_ago, exactly, send, start }

data Listed is Json { block: Text }
data Report is Json { blocks: List<Listed>, maybe: List<Listed> }
data BlockReport is Json { bytes: Bounds }
data LinkUsage is Json { bytes: Bounds, peak: Bounds, full_minutes: Bounds? }
data LinksReport is Json { links: List<LinkUsage> }

const most_counts = 100_000
const most_body_bytes = 10 << 20
const most_bytes = 10_000_000_000_000

const earliest = "0001-01-01T00:00:00Z"
const latest = "9999-01-01T00:00:00Z"

fn main() {
  var server = start()
  (appliance, operator) = add_customer()
  largest = Post { time: days_ago(3), counts: largest_counts() }
  check_largest_post(appliance, largest)

  _ = exec.stop(server, :kill, 0s)
  server = start()
  check_longest_reports(operator, largest)
  check_most_maybe(appliance, operator, largest)
  check_most_links(largest.counts)
  check_busy_week()

  if exec.stop(server, :term, 10s) is not :exited(0) { panic("the server didn't stop cleanly") }
}

// One address with the most bytes, among others that are as long and as scattered as they can be.
fn largest_counts() -> List<Count> {
  var rng = random.new(1), counts: List<Count> = [Count { address: "192.0.2.1", bytes: most_bytes }]
  while counts.size < most_counts {
    address = List.filled_by(8, _ => (0x1000 + rng.below(0xf000)).hex(4)).join(":")
    counts.push(Count { address, bytes: rng.below(2_000_000_000) })
  }

  counts
}

// Returns whether the server refuses the call with this status.
pub fn is_refused_with(status: Str, call: fn() fails error.Error) -> Bool {
  call() catch refusal { return refusal.code == status }
  false
}

fn check_largest_post(appliance: web.Client, largest: Post) {
  receipt = appliance.post_json<Receipt>("/traffic", json.encode(largest).pad_end(most_body_bytes))
  if receipt.bytes != largest.counts.sum(count => count.bytes) { panic("the receipt is wrong") }

  too_many = Post { ..largest, counts: largest.counts + largest.counts[..1] }
  if not is_refused_with("400", () => send(appliance, too_many)) {
    panic("one count too many got in")
  }
}

// The customer has only this post.
fn check_longest_reports(operator: web.Client, saved: Post) {
  (from, total) = (saved.time, saved.counts.sum(count => count.bytes))
  in_v6 = operator.get_json<BlockReport>("/traffic?block=::/0&from={from}&to={latest}").bytes
  if in_v6 != exactly(total - most_bytes) { panic("bytes were lost") }

  heavy = operator.get_json<Report>("/heavy?percent=0.1&from={from}&to={latest}").blocks
  if heavy.size < 400 or heavy[0].block != "192.0.2.1/32" { panic("the heavy blocks are wrong") }

  grown = operator.get_json<Report>(
    "/growth?percent=0.1&before_from={earliest}&before_to={from}&after_from={from}&after_to={latest}"
  )

  if grown.blocks != heavy { panic("growth from nothing should list the heavy blocks") }
}

// The same post in a next hour that the period cuts through doubles each upper bound, and so the
// threshold, but no lower bound.
fn check_most_maybe(appliance: web.Client, operator: web.Client, saved: Post) {
  send(appliance, Post { ..saved, time: saved.time + 1h })
  cut = operator.get_json<Report>("/heavy?percent=0.1&from={saved.time}&to={saved.time + 90m}")
  if cut.maybe.size < 400 or cut.maybe.any(it => cut.blocks.has(it)) {
    panic("the blocks that may be heavy are wrong")
  }
}

// Sends the largest post to each of 20 links, and then fills one until its total is too large.
fn check_most_links(counts: List<Count>) {
  var names = List.filled_by(19, i => "{i.zero_pad(40)}")
  names.push("default")
  (appliance, operator) = add_customer(names)
  total = counts.sum(count => count.bytes)
  var post = Post { time: days_ago(3), counts }
  for link in names {
    post.link = link
    send(appliance, post)
  }

  expected = LinkUsage { bytes: exactly(total), peak: exactly(total), full_minutes: exactly(0) }
  if operator.get_json<LinksReport>("/links?from={earliest}&to={latest}").links
      != List.filled(20, expected) {
    panic("a link's figures are wrong")
  }

  together = operator.get_json<BlockReport>("/traffic?block=::/0&from={earliest}&to={latest}").bytes
  heavy = operator.get_json<Report>("/heavy?percent=0.1&from={earliest}&to={latest}").blocks
  if together != exactly(20 * (total - most_bytes)) or heavy[0].block != "192.0.2.1/32" {
    panic("the links don't add up")
  }

  // An hour holds 6,000 of the largest counts, and 154 such hours have over 2^63 bytes.
  post.link = "default"
  post.counts = List.filled(6_000, Count { address: "192.0.2.1", bytes: most_bytes })
  first = days_ago(20)
  for hour in 0..154 {
    post.time = first + 1h * hour
    send(appliance, post)
  }

  most = operator.get_json<LinksReport>("/links?from={first}&to={first + 153h}").links[19]
  if most.bytes != exactly(153 * 6_000 * most_bytes) or most.full_minutes != exactly(153) {
    panic("the fullest link's figures are wrong")
  }

  if not is_refused_with("422", () => _ = operator.get("/links?from={earliest}&to={latest}")) {
    panic("a total overflowed")
  }

  on_another: Url = "/heavy?link={names[0]}&from={earliest}&to={latest}"
  if is_refused_with("422", () => _ = operator.get(on_another)) {
    panic("one link's traffic stopped a report on another")
  }

  check_most_excluded(operator, counts)
}

// Leaves out 19 scattered hosts, and the address whose bytes are too many to add up.
fn check_most_excluded(operator: web.Client, counts: [Count]) {
  exclude = counts[..20].map(count => count.address).join(",")
  rest = 20 * counts[20..].sum(count => count.bytes)
  all = operator.get_json<BlockReport>(
    "/traffic?block=::/0&exclude={exclude}&from={earliest}&to={latest}"
  ).bytes
  if rest < all.at_least or rest > all.at_most or all.at_least < rest / 10 * 9 {
    panic("the remaining traffic is wrong")
  }

  heavy =
    operator.get_json<Report>("/heavy?percent=0.1&exclude={exclude}&from={earliest}&to={latest}")
  if heavy.blocks.size < 400 or (heavy.blocks + heavy.maybe).has(Listed { block: "192.0.2.1/32" }) {
    panic("the remaining heavy blocks are wrong")
  }

  grown = operator.get_json<Report>(
    "/growth?percent=0.1&exclude={exclude}&before_from={earliest}&before_to={days_ago(4)}&after_from={earliest}&after_to={latest}"
  )

  if grown != heavy {
    panic("growth from only excluded traffic should list the heavy blocks")
  }
}

// One post every five seconds. The server holds an idempotency key for each of them at once.
const posts_in_a_week = 7 * 24 * 60 * 12

// Posts one byte, at a time in the week that begins at `from`.
fn post_with_key(appliance: web.Client, from: Moment, number: Int) {
  post = Post { time: from + 5s * number, counts: [Count { address: "192.0.2.2", bytes: 1 }] }
  _ = appliance.request("/traffic", web.Request {
    method: "POST",
    headers: [("idempotency-key", "post-{number}")],
    body: :bytes("application/json", json.encode(post)),
  })
}

fn check_busy_week() {
  (appliance, operator) = add_customer()
  from = days_ago(10)
  _ = tasks.map_index(posts_in_a_week, max_tasks: 64, n => post_with_key(appliance, from, n))
  for retried in [0, posts_in_a_week - 1] { post_with_key(appliance, from, retried) }

  path: Url = "/traffic?block=192.0.2.2&from={from}&to={from + 7 * 24h}"
  if operator.get_json<BlockReport>(path).bytes != exactly(posts_in_a_week) {
    panic("a post was lost or counted twice")
  }
}
