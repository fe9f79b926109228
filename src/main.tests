// These tests run the real server on a simulated network, disk and clock.
import addr
import json
import tasks
import server/scenarios {
  Reply, kill, move_clock, power_loss, set_disk_fault, start, wait, TestClient, anonymous, as_user,
}
import ./period { Period }
import ./samples

with scenarios

pub const admin_token = "a-long-token-for-the-tests"

// Runs a scene against a new server, on a simulated network, disk and clock.
pub fn with_server(scene: fn()) {
  scenarios.run(main, settings: ["ADMIN_TOKENS=root:{admin_token}"], scene)
}

// The same, on a disk that has these files. The scene starts the server itself.
pub fn with_saved_files(files: [(Str, [u8])], scene: fn()) {
  scenarios.run(
    main,
    autostart: false,
    settings: ["ADMIN_TOKENS=root:{admin_token}"],
    files: files,
    scene,
  )
}

fn with_token(name: Str, token: Str) -> TestClient {
  as_user(name).with_header("authorization", "Bearer {token}")
}

fn root() -> TestClient { with_token("root", admin_token) }

fn add_customer(name: Str) -> Text {
  root().post("/customers", `{"name":"` + name + `"}`).text_at("id")
}

fn add_key(customer: Str, name: Str, role: Str) -> Reply {
  body = json.object().put("name", name).put("role", role).finish()
  root().post("/customers/{customer}/keys", body)
}

fn holder_of(key: Reply) -> TestClient { as_user(key.text_at("name")).with_login(key) }

// A customer, with a client for each role.
type Site { id: Text, appliance: TestClient, operator: TestClient }

fn add_site(name: Str) -> Site {
  id = add_customer(name)
  appliance = holder_of(add_key(id, "{name}-box", "appliance"))
  Site { id, appliance, operator: holder_of(add_key(id, "{name}-ann", "operator")) }
}

data SentCount is json.Json { address: Text, bytes: Int }

fn bounds_at(reply: Reply, path: Str) -> (Int, Int) {
  (reply.int_at("{path}.at_least"), reply.int_at("{path}.at_most"))
}

fn Site.bytes(self, block: Str, period: Str) -> (Int, Int) {
  bounds_at(@operator.get("/traffic?block={block}&{period}"), "bytes")
}

fn blocks_in(reply: Reply, list: Str = "blocks") -> List<Text> {
  List.filled_by(reply.int_at("{list}.size"), i => reply.text_at("{list}.{i}.block"))
}

fn Site.set_speed(self, link: Str, speed: Int) -> Reply {
  root().put("/customers/{@id}/links/{link}", json.object().put("bits_per_second", speed).finish())
}

// A minute of `branch` is full at 54,000 bytes.
fn add_site_with_links(name: Str) -> Site {
  site = add_site(name)
  expect site.set_speed("head", 800_000).status() == 200
  expect site.set_speed("branch", 8_000).status() == 200
  site
}

// Minute 0 starts the hour that began three to four hours before a scene does.
fn minute(number: Int) -> Moment { Moment.from_seconds(1_803_880_800) + 1m * number }

fn post_to(client: TestClient, link: Str, time: Moment, counts: [(Str, Int)]) -> Reply {
  sent = counts.map(((address, bytes)) => SentCount { address, bytes })
  body = json.object().put("time", "{time}").put("link", link).put("counts", sent)
  client.post("/traffic", body.finish())
}

fn Site.post(self, link: Str, number: Int, counts: [(Str, Int)]) {
  expect post_to(@appliance, link, minute(number), counts).status() == 200
}

// Returns one link's `full_periods`, each with the numbers of its first minute and its end.
fn full_periods(reply: Reply, link: Int = 0) -> List<(Int, Int)> {
  periods = json.decode<List<Period>>(reply.json_at("links.{link}.full_periods"))
  periods.map(it => ((it.from - minute(0)).seconds() / 60, (it.to - minute(0)).seconds() / 60))
}

fn nets_in(reply: Reply, list: Str) -> List<addr.Net> {
  blocks_in(reply, list).map(text => samples.net(text))
}

// Each of a report's lists, with the blocks that count as its entries' children.
fn subtracted_by_list(reply: Reply) -> List<(Text, List<addr.Net>)> {
  listed = nets_in(reply, "blocks")
  [("blocks", listed), ("maybe", listed + nets_in(reply, "maybe"))]
}

// A model of the whole server, which works out each figure exactly. That takes so few addresses
// that nothing is folded, and times that are so few that posts and periods often meet.
type Tick = Int where 0 <= it <= 9

fn time_of(tick: Tick) -> Moment {
  after_seven = [0s, 30s, 1m, 30m, 59m + 59s, 1h, 1h + 30s, 1h + 59m, 2h, 2h + 1m]
  Moment.from_seconds(1_803_884_400) + after_seven[tick]  // from 07:00 on the scene's first day
}

type Party = acme | other
type Line = branch | default | head
type Speaker = Int where 0 <= it <= 3

data Sent { party: Party, line: Line, tick: Tick, speaker: Speaker, bytes: u16 }
data Span { start: Tick, end: Tick }

// After `next_day`, hour 07 is merged and hour 08 has half an hour to go.
type Action = post(Sent) | set_speed(Line, u16) | next_day | next_hour | clock_set_back | power_cut
type Actions = List<Action> where it.size <= 14

// `kept_for` is the length of the minute or hour that it's stored in.
data Stored { sent: Sent, kept_for: Duration = 1m }

fn address_of(speaker: Speaker) -> Text {
  ["192.0.2.1", "192.0.2.2", "192.0.2.200", "::1"][speaker]
}

fn Span.first(self) -> Moment { time_of(min(@start, @end)) }

fn Span.last(self) -> Moment {
  if @start == @end { @first() + 1h } else { time_of(max(@start, @end)) }
}

fn Span.query(self, prefix: Str) -> Text { "{prefix}from={@first()}&{prefix}to={@last()}" }

fn expected_bounds(stored: [Stored], span: Span, counts: fn(addr.Addr) -> Bool) -> (Int, Int) {
  var at_least = 0, at_most = 0
  for it in stored {
    if not counts(samples.net(address_of(it.sent.speaker)).first) { continue }
    start = time_of(it.sent.tick).round_down(it.kept_for)
    if span.first() <= start and start + it.kept_for <= span.last() { at_least += it.sent.bytes }
    if span.first() < start + it.kept_for and start < span.last() { at_most += it.sent.bytes }
  }

  (at_least, at_most)
}

fn is_in_rest(address: addr.Addr, block: addr.Net, listed: [addr.Net]) -> Bool {
  block.contains(address)
    and not listed.any(it => it != block and block.contains_net(it) and it.contains(address))
}

fn difference(after: (Int, Int), before: (Int, Int)) -> (Int, Int) {
  (after.0 - before.1, after.1 - before.0)
}

// Every block that the model's addresses could make the most specific one, longest first.
const candidates: List<Text> = [
  "::1", "192.0.2.1", "192.0.2.2", "192.0.2.200", "192.0.2.0/30", "192.0.2.0/24",
]

fn expected_blocks(threshold: Int, gain: fn(addr.Net, [addr.Net]) -> Int) -> Set<addr.Net> {
  var listed = List<addr.Net>()
  for block in candidates.map(text => samples.net(text)) {
    if gain(block, listed) >= threshold { listed.push(block) }
  }

  Set.of(listed)
}

fn expected_maybe(
  threshold: Int,
  listed: [addr.Net],
  gain: fn(addr.Net, [addr.Net]) -> (Int, Int),
) -> Set<addr.Net> {
  var maybe = List<addr.Net>()
  for block in candidates.map(text => samples.net(text)) {
    (at_least, at_most) = gain(block, listed + maybe)
    if not listed.has(block) and at_most >= threshold and 4 * at_least >= threshold {
      maybe.push(block)
    }
  }

  Set.of(maybe)
}

// `filters` is the end of a query, with any `link` and `exclude`, and `stored` is what they leave.
fn check_heavy(site: Site, stored: [Stored], span: Span, filters: Str) {
  reply = site.operator.get("/heavy?{span.query("")}&percent=25{filters}")
  total = expected_bounds(stored, span, _ => true)
  threshold = max(total.1.ceil_div(4), 1)
  expect bounds_at(reply, "period.total") == total and reply.int_at("threshold") == threshold

  (listed, maybe) = (nets_in(reply, "blocks"), nets_in(reply, "maybe"))
  expect Set.of(listed) == expected_blocks(threshold, (block, others) => {
    expected_bounds(stored, span, it => is_in_rest(it, block, others)).0
  })

  expect Set.of(maybe) == expected_maybe(threshold, listed, (block, others) => {
    expected_bounds(stored, span, it => is_in_rest(it, block, others))
  })

  for (list, subtracted) in subtracted_by_list(reply) {
    for i, block in nets_in(reply, list) {
      bytes = expected_bounds(stored, span, it => block.contains(it))
      expect bounds_at(reply, "{list}.{i}.bytes") == bytes
        and site.bytes("{block}", span.query("") + filters) == bytes
      expect bounds_at(reply, "{list}.{i}.without_children")
        == expected_bounds(stored, span, it => is_in_rest(it, block, subtracted))
    }
  }
}

fn expected_growth(
  stored: [Stored],
  before: Span,
  after: Span,
  block: addr.Net,
  listed: [addr.Net],
) -> (Int, Int) {
  difference(
    expected_bounds(stored, after, it => is_in_rest(it, block, listed)),
    expected_bounds(stored, before, it => is_in_rest(it, block, listed)),
  )
}

fn check_growth(site: Site, stored: [Stored], before: Span, after: Span, filters: Str) {
  reply = site.operator.get(
    "/growth?{before.query("before_")}&{after.query("after_")}&percent=25{filters}"
  )
  total = expected_bounds(stored, after, _ => true)
  threshold = max(total.1.ceil_div(4), 1)
  expect bounds_at(reply, "after.total") == total and reply.int_at("threshold") == threshold
  expect bounds_at(reply, "before.total") == expected_bounds(stored, before, _ => true)

  (listed, maybe) = (nets_in(reply, "blocks"), nets_in(reply, "maybe"))
  expect Set.of(listed) == expected_blocks(threshold, (block, others) => {
    expected_growth(stored, before, after, block, others).0
  })

  expect Set.of(maybe) == expected_maybe(threshold, listed, (block, others) => {
    expected_growth(stored, before, after, block, others)
  })

  for (list, subtracted) in subtracted_by_list(reply) {
    for i, block in nets_in(reply, list) {
      expect bounds_at(reply, "{list}.{i}.before")
        == expected_bounds(stored, before, it => block.contains(it))
      expect bounds_at(reply, "{list}.{i}.after")
        == expected_bounds(stored, after, it => block.contains(it))
      expect bounds_at(reply, "{list}.{i}.growth")
        == expected_growth(stored, before, after, block, [])
      expect bounds_at(reply, "{list}.{i}.growth_without_children")
        == expected_growth(stored, before, after, block, subtracted)
    }
  }
}

// `speeds` has one for each Line. The model of /links pays no heed to `kept_for`.
fn check_links(site: Site, stored: [Stored], span: Span, speeds: [Int?]) {
  (from, to) = (span.first().round_down(1m), span.last().round_up(1m))
  reply = site.operator.get("/links?from={from}&to={to}")
  for i, line in Line.all {
    sent = stored.map(it => it.sent).filter(it => it.line == line)
    by_minute = List.filled_by((to - from).seconds() / 60, n => {
      sent.filter(it => time_of(it.tick).round_down(1m) == from + 1m * n).sum(it => Int(it.bytes))
    })

    (total, peak) = (by_minute.sum(), by_minute.max() else panic("a period has a minute"))
    expect reply.text_at("links.{i}.name") == line.name
    expect bounds_at(reply, "links.{i}.bytes") == (total, total)
    expect bounds_at(reply, "links.{i}.peak") == (peak, peak)
    if peak > 0 and by_minute.find(peak) is some(busiest) {
      expect reply.text_at("links.{i}.peak_at") == "{from + 1m * busiest}"
    }

    expect reply.json_at("links.{i}").contains("peak_at") == (peak > 0)
    expect reply.json_at("links.{i}").contains("full") == (speeds[i] is not none)

    speed = speeds[i] else continue
    are_full = by_minute.map(bytes => samples.is_full(bytes, speed))
    count = are_full.count(is_full => is_full)
    expect bounds_at(reply, "links.{i}.full_minutes") == (count, count)
    offset = (from - minute(0)).seconds() / 60
    expect full_periods(reply, i) == samples.longest_runs(are_full, offset)
  }
}

// Positions in `candidates`.
type Excluded = List<Candidate> where 1 <= it.size <= 3
type Candidate = Int where 0 <= it <= 5

fn remaining(stored: [Stored], excluded: [Text]) -> List<Stored> {
  stored.filter(it => {
    address = samples.net(address_of(it.sent.speaker)).first
    not excluded.any(block => samples.net(block).contains(address))
  })
}

test "the server's figures and lists are the model's" (
  actions: Actions,
  before: Span,
  after: Span,
  asked: Line,
  left_out: Excluded,
) {
  set_time_limit(120s)
  excluded = left_out.map(i => candidates[i])
  with_server(() => {
    sites = [add_site_with_links("acme"), add_site_with_links("other")]
    var speeds: [[Int?; 3]; 2] = [[8_000, none, 800_000]; 2]
    var stored = List<Stored>(), ahead = 0s
    for action in actions {
      var moved = 0s
      match action {
        :post(sent) => {
          counts = [(address_of(sent.speaker)[..], Int(sent.bytes))]
          reply =
            post_to(sites[Int(sent.party)].appliance, sent.line.name, time_of(sent.tick), counts)
          expect reply.int_at("bytes") == sent.bytes
          stored.push(Stored { sent })
        }
        :set_speed(line, less_one) => {
          expect sites[0].set_speed(line.name, Int(less_one) + 1).status() == 200
          speeds[0][Int(line)] = Int(less_one) + 1
        }
        :next_day => moved = 23h + 30m
        :next_hour => moved = 1h
        :clock_set_back => moved = -ahead
        :power_cut => {
          power_loss()
          start([])
        }
      }

      move_clock(moved)
      ahead += moved
      wait(3s)
      for edit it in stored {
        if Clock.now() >= time_of(it.sent.tick).round_down(1h) + 25h { it.kept_for = 1h }
      }

      for party in Party.all {
        own = stored.filter(it => it.sent.party == party)
        on_link = own.filter(it => it.sent.line == asked)
        for (covered, link) in [(own, ""), (on_link, "&link={asked.name}")] {
          excluding = (remaining(covered, excluded), "{link}&exclude={excluded.join(",")}")
          for (counted, filters) in [excluding, (covered, link)] {
            check_heavy(sites[Int(party)], counted, after, filters)
            check_growth(sites[Int(party)], counted, before, after, filters)
          }
        }

        check_links(sites[Int(party)], own, after, speeds[Int(party)])
      }
    }
  })
}
