// What the scenes in this folder share. A helper that only one file needs is in that file.
import addr
import json { Json }
import time
import server/scenarios { Reply, TestClient, as_user }
import ../main { admin_token }
import ../samples

// Times. A scene starts just after 09:00 on `first_day`.

const first_day = "2027-03-01"

// A post to this day is accepted, and is late enough to go straight into its hour.
pub const merged_day = "2027-02-01"

// Takes a time such as "09:00", in UTC.
pub fn at(clock_time: Str, day: Str = first_day) -> Moment {
  time.parse("{day}T{clock_time}:00Z") else panic("that's no time")
}

// A period to ask for. It includes `from`, and ends just before `to`.
pub data Span is Json { from: Moment, to: Moment }

pub fn between(from: Str, to: Str, day: Str = first_day) -> Span {
  Span { from: at(from, day), to: at(to, day) }
}

pub fn starting(from: Moment, length: Duration) -> Span { Span { from, to: from + length } }

pub fn hour_of(moment: Moment) -> Span { starting(moment.round_down(1h), 1h) }

// Callers.

pub fn with_token(name: Str, token: Str) -> TestClient {
  as_user(name).with_header("authorization", "Bearer {token}")
}

pub fn root() -> TestClient { with_token("root", admin_token) }

pub fn holder_of(key: Reply) -> TestClient { as_user(key.text_at("name")).with_login(key) }

// Returns a client that sends this `Idempotency-Key` with every request.
pub fn keyed(client: TestClient, key: Str = "k") -> TestClient {
  client.with_header("idempotency-key", key)
}

// Customers.

pub fn add_customer(name: Str) -> Text {
  root().post("/customers", json.object().put("name", name).finish()).text_at("id")
}

pub fn add_key(customer: Str, name: Str, role: Str) -> Reply {
  body = json.object().put("name", name).put("role", role).finish()
  root().post("/customers/{customer}/keys", body)
}

pub fn key_path(customer: Str, key: Reply) -> Text {
  "/customers/{customer}/keys/{key.text_at("id")}"
}

// A customer, with a client for each role.
pub data Site { id: Text, appliance: TestClient, operator: TestClient }

pub fn add_site(name: Str) -> Site {
  id = add_customer(name)
  appliance = holder_of(add_key(id, "{name}-box", "appliance"))
  Site { id, appliance, operator: holder_of(add_key(id, "{name}-ann", "operator")) }
}

// A minute of `branch` is full at 54,000 bytes.
pub fn add_site_with_links(name: Str) -> Site {
  site = add_site(name)
  expect site.set_speed("head", 800_000).status() == 200
  expect site.set_speed("branch", 8_000).status() == 200
  site
}

pub fn Site.set_speed(self, link: Str, speed: Int) -> Reply {
  root().put("/customers/{@id}/links/{link}", json.object().put("bits_per_second", speed).finish())
}

// Posts.

// An address, and its bytes.
pub type Count = (Text, Int)

data CountInJson is Json { address: Text, bytes: Int }

// `when` is a Moment, or the exact text to send.
pub fn post_body<T: Shown>(when: T, counts: [Count], link: Text? = none) -> Text {
  var body = json.object().put("time", "{when}")
  if link is some(name) { body = body.put("link", name) }
  body.put("counts", counts.map(((address, bytes)) => CountInJson { address, bytes })).finish()
}

pub fn post<T: Shown>(client: TestClient, when: T, counts: [Count], link: Text? = none) -> Reply {
  client.post("/traffic", post_body(when, counts, link))
}

// Sets a scene up, with a post that has to succeed.
pub fn Site.save(self, when: Moment, counts: [Count], link: Text? = none) {
  expect post(@appliance, when, counts, link).status() == 200
}

// Has 1,000 bytes for each of 0.0.0.0, 0.16.0.0, 0.32.0.0 and so on.
pub fn evenly_spread() -> List<Count> {
  List.filled_by(4_096, i => ("{addr.Addr.v4(u32(i << 20))}", 1_000))
}

// Returns counts that each have the most bytes allowed. A hundred of them fill a minute.
pub fn largest_counts(size: Int) -> List<Count> {
  List.filled(size, ("192.0.2.1", 10_000_000_000_000))
}

// Returns counts for `size` addresses, from the one numbered `first`, that are spread over all of
// IPv4.
pub fn scattered(first: Int, size: Int, bytes: Int) -> List<Count> {
  List.filled_by(size, i => ("{addr.Addr.v4(u32.wrap((first + i) * 2_654_435_761))}", bytes))
}

// Reports. `options` is the rest of the query, such as "percent=10&link=branch".

pub fn traffic_path(block: Str, span: Span, options: Str = "") -> Text {
  with_options("/traffic?block={block}&{query_for(span)}", options)
}

pub fn heavy_path(span: Span, options: Str = "") -> Text {
  with_options("/heavy?{query_for(span)}", options)
}

pub fn growth_path(before: Span, after: Span, options: Str = "") -> Text {
  with_options("/growth?{query_for(before, "before_")}&{query_for(after, "after_")}", options)
}

pub fn links_path(span: Span, options: Str = "") -> Text {
  with_options("/links?{query_for(span)}", options)
}

fn query_for(span: Span, prefix: Str = "") -> Text {
  "{prefix}from={span.from}&{prefix}to={span.to}".replace("+", "%2B")
}

fn with_options(path: Str, options: Str) -> Text {
  if options.is_empty() { path } else { "{path}&{options}" }
}

pub fn Site.traffic(self, block: Str, span: Span, options: Str = "") -> Reply {
  @operator.get(traffic_path(block, span, options))
}

pub fn Site.heavy(self, span: Span, options: Str = "") -> Reply {
  @operator.get(heavy_path(span, options))
}

pub fn Site.growth(self, before: Span, after: Span, options: Str = "") -> Reply {
  @operator.get(growth_path(before, after, options))
}

pub fn Site.links(self, span: Span, options: Str = "") -> Reply {
  @operator.get(links_path(span, options))
}

// Returns a block's bounds.
pub fn Site.bytes(self, block: Str, span: Span, options: Str = "") -> (Int, Int) {
  bounds_at(@traffic(block, span, options), "bytes")
}

pub fn Site.total(self, span: Span) -> (Int, Int) { bounds_at(@heavy(span), "period.total") }

// Returns whether this hour's IPv4 traffic has these bytes, and is all in the hour's own tree. A
// period that leaves out the last minute then cuts through that tree, so it surely has none of
// them. It's worth asking, since a merge that the store refuses is only logged.
pub fn Site.is_merged(self, hour: Span, bytes: Int, options: Str = "") -> Bool {
  @bytes("0.0.0.0/0", starting(hour.from, 59m), options) == (0, bytes)
}

// Every report, on periods that are whole, cut through, empty, backward and as long as can be.
pub fn report_paths() -> List<Text> {
  times = [
    at("00:00", "0001-01-01"),
    at("09:00", merged_day),
    at("09:30", merged_day),
    at("09:00") + 30s,
    at("09:01") + 30s,
    at("00:00", "9999-01-01"),
  ]

  var paths = List<Text>()
  for from in times {
    for to in times {
      span = Span { from, to }
      paths.push(traffic_path("192.0.2.0/24", span))
      paths.push(heavy_path(span))
      paths.push(heavy_path(span, "exclude=192.0.2.200"))
      paths.push(links_path(span))
      paths.push(growth_path(Span { from: times[0], to: from }, span))
    }
  }

  paths
}

// One of each report that reads the trees, and so takes `link` and `exclude`. /growth compares the
// period with the one before it.
pub fn tree_report_paths(span: Span, block: Str = "0.0.0.0/0") -> List<Text> {
  before = Span { from: span.from - (span.to - span.from), to: span.from }
  [traffic_path(block, span), heavy_path(span), growth_path(before, span)]
}

// Replies.

pub fn bounds_at(reply: Reply, path: Str) -> (Int, Int) {
  (reply.int_at("{path}.at_least"), reply.int_at("{path}.at_most"))
}

pub fn is_refused(reply: Reply, status: Int, code: Str) -> Bool {
  reply.status() == status and reply.contains(code)
}

pub fn is_too_old(reply: Reply) -> Bool { is_refused(reply, 422, "time_too_old") }

// Returns what two replies have to share to count as the same.
pub fn seen(reply: Reply) -> (Int, List<u8>) { (reply.status(), reply.bytes()) }

pub fn is_within(bytes: Int, bounds: (Int, Int)) -> Bool { bounds.0 <= bytes <= bounds.1 }

pub fn blocks_in(reply: Reply, list: Str = "blocks") -> List<Text> {
  List.filled_by(reply.int_at("{list}.size"), i => reply.text_at("{list}.{i}.block"))
}

pub fn maybe_in(reply: Reply) -> List<Text> { blocks_in(reply, "maybe") }

// Returns `full_periods` for the link at this position in a reply from /links.
pub fn full_periods(reply: Reply, link: Int = 0) -> List<Span> {
  json.decode<List<Span>>(reply.json_at("links.{link}.full_periods"))
}

pub fn nets_in(reply: Reply, list: Str) -> List<addr.Net> {
  blocks_in(reply, list).map(text => samples.net(text))
}

// Each of a report's lists, with the blocks that count as its entries' children.
pub fn subtracted_by_list(reply: Reply) -> List<(Text, List<addr.Net>)> {
  blocks = nets_in(reply, "blocks")
  [("blocks", blocks), ("maybe", blocks + nets_in(reply, "maybe"))]
}
