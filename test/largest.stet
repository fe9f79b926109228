// Sends the built server the largest post that it allows, kills it, and asks for the longest
// reports. Then it fills 20 links, and sends a busy appliance's week of posts, which are more than
// a scene may send.
// Tests of behavior, races and failures are in src/main.tests.
import error
import exec
import json { Json }
import random
import settings
import tasks
import web

data Created is Json { id: Text, token: Text = "" }
pub data Count is Json { address: Text, bytes: Int }
pub data Post is Json { time: Text, counts: List<Count>, link: Text? = none }
pub data Receipt is Json { bytes: Int }
pub data Bounds is Json { at_least: Int, at_most: Int }
data Listed is Json { block: Text }
data Report is Json { blocks: List<Listed>, maybe: List<Listed> }
data BlockReport is Json { bytes: Bounds }
data LinkUsage is Json { bytes: Bounds, peak: Bounds, full_minutes: Bounds? }
data LinksReport is Json { links: List<LinkUsage> }

const admin_token = "a-long-token-for-the-script"
const most_counts = 100_000
const most_body_bytes = 10 << 20
const most_bytes = 10_000_000_000_000

// Starts the server, and waits until it says that it's ready.
pub fn start(max_late_days: Literal = "30") -> exec.Child {
  program = settings.program("PROGRAM") else panic("PROGRAM isn't set")
  options = exec.Start {
    output: :pipe,
    error: :inherit,
    settings: [
      exec.EnvVar { name: "ADMIN_TOKENS", value: "root:a-long-token-for-the-script" },
      exec.EnvVar { name: "MAX_LATE_DAYS", value: "{max_late_days}" },
    ],
    overrides: exec.any_environment(),
  }

  :started(server) = exec.start(program, options) else panic("the server didn't start")
  if Exec.stream(server, :output)?.next() is none { panic("the server didn't start") }
  server
}

fn client_with(token: Str) -> web.Client {
  url = settings.url("URL") else panic("URL isn't set")
  web.Client { site: web.site(url), auth: web.bearer_from_secret(token, url) }
}

fn client_for(customer: Str, role: Str) -> web.Client {
  body = json.object().put("name", role).put("role", role).finish()
  client_with(client_with(admin_token).post_json<Created>("/customers/{customer}/keys", body).token)
}

// Returns the new customer's appliance and operator. Its links are as fast as a link may be.
pub fn add_customer(links: [Text] = []) -> (web.Client, web.Client) {
  admin = client_with(admin_token)
  customer = admin.post_json<Created>("/customers", `{"name":"Acme"}`).id
  for link in links {
    _ = admin.request("/customers/{customer}/links/{link}", web.Request {
      method: "PUT",
      body: :bytes("application/json", `{"bits_per_second":100000000000000}`),
    })
  }

  (client_for(customer, "appliance"), client_for(customer, "operator"))
}

// One address with the most bytes, among others that are as long and as scattered as they can be.
fn largest_counts() -> List<Count> {
  var rng = random.new(1), counts: List<Count> = [Count { address: "192.0.2.1", bytes: most_bytes }]
  while counts.size < most_counts {
    address = List.filled_by(8, _ => (0x1000 + rng.below(0xf000)).hex(4)).join(":")
    counts.push(Count { address, bytes: rng.below(2_000_000_000) })
  }

  counts
}

fn is_bad_request(appliance: web.Client, post: Str) -> Bool {
  _ = appliance.post_json<Receipt>("/traffic", post) catch error.Error(e) { return e.code == "400" }
  false
}

pub fn days_ago(days: Int) -> Moment { Clock.now().round_down(1h) - days * 24h }

// A week is how long a post's idempotency key is kept. This is one post every five seconds of it.
const posts_in_a_week = 7 * 24 * 60 * 12

// Posts one byte, at a time in the week that begins at `from`.
fn post_with_key(appliance: web.Client, from: Moment, number: Int) {
  time = from + 5s * number
  post = json.encode(Post { time: "{time}", counts: [Count { address: "192.0.2.2", bytes: 1 }] })
  _ = appliance.request("/traffic", web.Request {
    method: "POST",
    headers: [("idempotency-key", "post-{number}")],
    body: :bytes("application/json", post),
  })
}

fn check_busy_week() {
  (appliance, operator) = add_customer()
  from = days_ago(10)
  _ = tasks.map_index(posts_in_a_week, max_tasks: 64, n => post_with_key(appliance, from, n))
  for retried in [0, posts_in_a_week - 1] { post_with_key(appliance, from, retried) }

  path: Url = "/traffic?block=192.0.2.2&from={from}&to={from + 7 * 24h}"
  counted = operator.get_json<BlockReport>(path).bytes
  if counted != Bounds { at_least: posts_in_a_week, at_most: posts_in_a_week } {
    panic("a post was lost or counted twice")
  }
}

pub fn exactly(bytes: Int) -> Bounds { Bounds { at_least: bytes, at_most: bytes } }

const earliest = "0001-01-01T00:00:00Z"
const latest = "9999-01-01T00:00:00Z"

fn is_too_many_bytes(operator: web.Client, path: Url) -> Bool {
  _ = operator.get(path) catch error.Error(e) { return e.code == "422" }
  false
}

// Leaves out 19 scattered hosts, and the address whose bytes are too many to add up.
fn check_most_excluded(operator: web.Client, counts: [Count]) {
  exclude = counts[..20].map(count => count.address).join(",")
  rest = 20 * counts[20..].sum(count => count.bytes)
  all = operator.get_json<BlockReport>(
    "/traffic?block=::/0&exclude={exclude}&from={earliest}&to={latest}"
  ).bytes
  if rest < all.at_least or rest > all.at_most or all.at_least < rest / 10 * 9 {
    panic("the remaining traffic is wrong")
  }

  heavy =
    operator.get_json<Report>("/heavy?percent=0.1&exclude={exclude}&from={earliest}&to={latest}")
  if heavy.blocks.size < 400 or (heavy.blocks + heavy.maybe).has(Listed { block: "192.0.2.1/32" }) {
    panic("the remaining heavy blocks are wrong")
  }

  grown = operator.get_json<Report>(
    "/growth?percent=0.1&exclude={exclude}&before_from={earliest}&before_to={days_ago(4)}&after_from={earliest}&after_to={latest}"
  )

  if grown != heavy {
    panic("growth from only excluded traffic should list the heavy blocks")
  }
}

// Sends the largest post to each of 20 links, and then fills one until its total is too large.
fn check_most_links(counts: List<Count>) {
  var names = List.filled_by(19, i => "{i.zero_pad(40)}")
  names.push("default")
  (appliance, operator) = add_customer(names)
  total = counts.sum(count => count.bytes)
  var post = Post { time: "{days_ago(3)}", counts }
  for link in names {
    post.link = link
    _ = appliance.post_json<Receipt>("/traffic", json.encode(post))
  }

  expected = LinkUsage { bytes: exactly(total), peak: exactly(total), full_minutes: exactly(0) }
  if operator.get_json<LinksReport>("/links?from={earliest}&to={latest}").links
      != List.filled(20, expected) {
    panic("a link's figures are wrong")
  }

  together = operator.get_json<BlockReport>("/traffic?block=::/0&from={earliest}&to={latest}").bytes
  heavy = operator.get_json<Report>("/heavy?percent=0.1&from={earliest}&to={latest}").blocks
  if together != exactly(20 * (total - most_bytes)) or heavy[0].block != "192.0.2.1/32" {
    panic("the links don't add up")
  }

  // An hour holds 6,000 of the largest counts, and 154 such hours have over 2^63 bytes.
  post.link = "default"
  post.counts = List.filled(6_000, Count { address: "192.0.2.1", bytes: most_bytes })
  first = days_ago(20)
  for hour in 0..154 {
    post.time = "{first + 1h * hour}"
    _ = appliance.post_json<Receipt>("/traffic", json.encode(post))
  }

  most = operator.get_json<LinksReport>("/links?from={first}&to={first + 153h}").links[19]
  if most.bytes != exactly(153 * 6_000 * most_bytes) or most.full_minutes != exactly(153) {
    panic("the fullest link's figures are wrong")
  }

  if not is_too_many_bytes(operator, "/links?from={earliest}&to={latest}") {
    panic("a total overflowed")
  }

  if is_too_many_bytes(operator, "/heavy?link={names[0]}&from={earliest}&to={latest}") {
    panic("one link's traffic stopped a report on another")
  }

  check_most_excluded(operator, counts)
}

fn main() {
  var server = start()
  (appliance, operator) = add_customer()

  hour = days_ago(3)
  (from, to) = ("{hour}", "9999-01-01T00:00:00Z")
  counts = largest_counts()
  total = counts.sum(count => count.bytes)
  post = json.encode(Post { time: from, counts }).pad_end(most_body_bytes)
  if appliance.post_json<Receipt>("/traffic", post).bytes != total { panic("the receipt is wrong") }

  too_many = Post { time: from, counts: counts + counts[..1] }
  if not is_bad_request(appliance, json.encode(too_many)) { panic("one count too many got in") }

  _ = exec.stop(server, :kill, 0s)
  server = start()

  in_v6 = operator.get_json<BlockReport>("/traffic?block=::/0&from={from}&to={to}").bytes
  if in_v6 != Bounds { at_least: total - most_bytes, at_most: total - most_bytes } {
    panic("bytes were lost")
  }

  heavy = operator.get_json<Report>("/heavy?percent=0.1&from={from}&to={to}").blocks
  if heavy.size < 400 or heavy[0].block != "192.0.2.1/32" { panic("the heavy blocks are wrong") }

  first = "0001-01-01T00:00:00Z"
  grown = operator.get_json<Report>(
    "/growth?percent=0.1&before_from={first}&before_to={from}&after_from={from}&after_to={to}"
  )

  if grown.blocks != heavy { panic("growth from nothing should list the heavy blocks") }

  // Half of the next hour doubles each upper bound, and so the threshold, but no lower bound.
  _ = appliance.post_json<Receipt>("/traffic", json.encode(Post { time: "{hour + 1h}", counts }))
  cut = operator.get_json<Report>("/heavy?percent=0.1&from={from}&to={hour + 90m}")
  if cut.maybe.size < 400 or cut.maybe.any(it => cut.blocks.has(it)) {
    panic("the blocks that may be heavy are wrong")
  }

  check_most_links(counts)
  check_busy_week()

  if exec.stop(server, :term, 10s) is not :exited(0) { panic("the server didn't stop cleanly") }
}
