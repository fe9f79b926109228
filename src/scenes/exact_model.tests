// A model of the whole server, which works out each figure exactly. That takes so few addresses
// that nothing is folded, and times that are so few that posts and periods often meet.
import addr
import server/scenarios { move_clock, power_loss, start, wait }
import ../main { with_server }
import ../samples
import ./helpers {
  Count, Site, Span, add_site_with_links, at, bounds_at, full_periods, nets_in, post, starting,
  subtracted_by_list,
}

with scenarios

const times = [
  at("07:00"),
  at("07:00") + 30s,
  at("07:01"),
  at("07:30"),
  at("07:59") + 59s,
  at("08:00"),
  at("08:00") + 30s,
  at("08:59"),
  at("09:00"),
  at("09:01"),
]

// A position in `times`.
type Tick = Int where 0 <= it <= 9

type Party = acme | other
type Line = branch | default | head
type Speaker = Int where 0 <= it <= 3

data Sent { party: Party, line: Line, tick: Tick, speaker: Speaker, bytes: u16 }

// The ends of a period, in either order.
data Ends { one: Tick, other: Tick }

// After `next_day`, hour 07 is merged and hour 08 has half an hour to go.
type Action = post(Sent) | set_speed(Line, u16) | next_day | next_hour | clock_set_back | power_cut
type Actions = List<Action> where it.size <= 14

// `kept_for` is the length of the minute or hour that it's stored in.
data Stored { sent: Sent, kept_for: Duration = 1m }

fn address_of(speaker: Speaker) -> Text {
  ["192.0.2.1", "192.0.2.2", "192.0.2.200", "::1"][speaker]
}

fn Ends.span(self) -> Span {
  (from, to) = (times[min(@one, @other)], times[max(@one, @other)])
  if from == to { starting(from, 1h) } else { Span { from, to } }
}

fn expected_bounds(stored: [Stored], span: Span, counts: fn(addr.Addr) -> Bool) -> (Int, Int) {
  var at_least = 0, at_most = 0
  for it in stored {
    if not counts(samples.net(address_of(it.sent.speaker)).first) { continue }
    start = times[it.sent.tick].round_down(it.kept_for)
    if span.from <= start and start + it.kept_for <= span.to { at_least += it.sent.bytes }
    if span.from < start + it.kept_for and start < span.to { at_most += it.sent.bytes }
  }

  (at_least, at_most)
}

fn is_in_rest(address: addr.Addr, block: addr.Net, subtracted: [addr.Net]) -> Bool {
  block.contains(address)
    and not subtracted.any(it => it != block and block.contains_net(it) and it.contains(address))
}

fn difference(after: (Int, Int), before: (Int, Int)) -> (Int, Int) {
  (after.0 - before.1, after.1 - before.0)
}

// Every block that the model's addresses could make the most specific one, longest first.
const candidates: List<Text> = [
  "::1", "192.0.2.1", "192.0.2.2", "192.0.2.200", "192.0.2.0/30", "192.0.2.0/24",
]

fn expected_blocks(threshold: Int, gain: fn(addr.Net, [addr.Net]) -> Int) -> Set<addr.Net> {
  var blocks = List<addr.Net>()
  for block in candidates.map(text => samples.net(text)) {
    if gain(block, blocks) >= threshold { blocks.push(block) }
  }

  Set.of(blocks)
}

fn expected_maybe(
  threshold: Int,
  blocks: [addr.Net],
  gain: fn(addr.Net, [addr.Net]) -> (Int, Int),
) -> Set<addr.Net> {
  var maybe = List<addr.Net>()
  for block in candidates.map(text => samples.net(text)) {
    (at_least, at_most) = gain(block, blocks + maybe)
    if not blocks.has(block) and at_most >= threshold and 4 * at_least >= threshold {
      maybe.push(block)
    }
  }

  Set.of(maybe)
}

// `filters` has any `link` and `exclude` for the query, and `stored` is what they leave.
fn check_heavy_is_exact(site: Site, stored: [Stored], span: Span, filters: [Text]) {
  reply = site.heavy(span, (filters + ["percent=25"]).join("&"))
  total = expected_bounds(stored, span, _ => true)
  threshold = max(total.1.ceil_div(4), 1)
  expect bounds_at(reply, "period.total") == total and reply.int_at("threshold") == threshold

  (blocks, maybe) = (nets_in(reply, "blocks"), nets_in(reply, "maybe"))
  expect Set.of(blocks) == expected_blocks(threshold, (block, others) => {
    expected_bounds(stored, span, it => is_in_rest(it, block, others)).0
  })

  expect Set.of(maybe) == expected_maybe(threshold, blocks, (block, others) => {
    expected_bounds(stored, span, it => is_in_rest(it, block, others))
  })

  for (list, subtracted) in subtracted_by_list(reply) {
    for i, block in nets_in(reply, list) {
      bytes = expected_bounds(stored, span, it => block.contains(it))
      expect bounds_at(reply, "{list}.{i}.bytes") == bytes
        and site.bytes("{block}", span, filters.join("&")) == bytes
      expect bounds_at(reply, "{list}.{i}.without_children")
        == expected_bounds(stored, span, it => is_in_rest(it, block, subtracted))
    }
  }
}

fn expected_growth(
  stored: [Stored],
  before: Span,
  after: Span,
  block: addr.Net,
  subtracted: [addr.Net],
) -> (Int, Int) {
  difference(
    expected_bounds(stored, after, it => is_in_rest(it, block, subtracted)),
    expected_bounds(stored, before, it => is_in_rest(it, block, subtracted)),
  )
}

fn check_growth_is_exact(site: Site, stored: [Stored], before: Span, after: Span, filters: [Text]) {
  reply = site.growth(before, after, (filters + ["percent=25"]).join("&"))
  total = expected_bounds(stored, after, _ => true)
  threshold = max(total.1.ceil_div(4), 1)
  expect bounds_at(reply, "after.total") == total and reply.int_at("threshold") == threshold
  expect bounds_at(reply, "before.total") == expected_bounds(stored, before, _ => true)

  (blocks, maybe) = (nets_in(reply, "blocks"), nets_in(reply, "maybe"))
  expect Set.of(blocks) == expected_blocks(threshold, (block, others) => {
    expected_growth(stored, before, after, block, others).0
  })

  expect Set.of(maybe) == expected_maybe(threshold, blocks, (block, others) => {
    expected_growth(stored, before, after, block, others)
  })

  for (list, subtracted) in subtracted_by_list(reply) {
    for i, block in nets_in(reply, list) {
      expect bounds_at(reply, "{list}.{i}.before")
        == expected_bounds(stored, before, it => block.contains(it))
      expect bounds_at(reply, "{list}.{i}.after")
        == expected_bounds(stored, after, it => block.contains(it))
      expect bounds_at(reply, "{list}.{i}.growth")
        == expected_growth(stored, before, after, block, [])
      expect bounds_at(reply, "{list}.{i}.growth_without_children")
        == expected_growth(stored, before, after, block, subtracted)
    }
  }
}

// `speeds` has one for each Line. The model of /links pays no heed to `kept_for`.
fn check_links_are_exact(site: Site, stored: [Stored], span: Span, speeds: [Int?]) {
  (from, to) = (span.from.round_down(1m), span.to.round_up(1m))
  reply = site.links(Span { from, to })
  for i, line in Line.all {
    sent = stored.map(it => it.sent).filter(it => it.line == line)
    by_minute = List.filled_by((to - from).seconds() / 60, n => {
      sent.filter(it => times[it.tick].round_down(1m) == from + 1m * n).sum(it => Int(it.bytes))
    })

    (total, peak) = (by_minute.sum(), by_minute.max() else panic("a period has a minute"))
    expect reply.text_at("links.{i}.name") == line.name
    expect bounds_at(reply, "links.{i}.bytes") == (total, total)
    expect bounds_at(reply, "links.{i}.peak") == (peak, peak)
    if peak > 0 and by_minute.find(peak) is some(busiest) {
      expect reply.text_at("links.{i}.peak_at") == "{from + 1m * busiest}"
    }

    expect reply.json_at("links.{i}").contains("peak_at") == (peak > 0)
    expect reply.json_at("links.{i}").contains("full") == (speeds[i] is not none)

    speed = speeds[i] else continue
    are_full = by_minute.map(bytes => samples.is_full(bytes, speed))
    count = are_full.count(is_full => is_full)
    expect bounds_at(reply, "links.{i}.full_minutes") == (count, count)
    expect full_periods(reply, i) == samples.longest_runs(are_full, 0)
      .map(((first, end)) => { Span { from: from + 1m * first, to: from + 1m * end } })
  }
}

// Positions in `candidates`.
type Excluded = List<Candidate> where 1 <= it.size <= 3
type Candidate = Int where 0 <= it <= 5

fn remaining(stored: [Stored], excluded: [Text]) -> List<Stored> {
  stored.filter(it => {
    address = samples.net(address_of(it.sent.speaker)).first
    not excluded.any(block => samples.net(block).contains(address))
  })
}

fn filters_for(link: Line?, excluded: [Text]) -> List<Text> {
  var filters = List<Text>()
  if link is some(line) { filters.push("link={line.name}") }
  if not excluded.is_empty() { filters.push("exclude={excluded.join(",")}") }
  filters
}

test "the server's figures and lists are the model's" (
  actions: Actions,
  earlier: Ends,
  later: Ends,
  asked: Line,
  left_out: Excluded,
) {
  set_time_limit(120s)
  (before, after) = (earlier.span(), later.span())
  excluded = left_out.map(i => candidates[i])
  with_server(() => {
    sites = [add_site_with_links("acme"), add_site_with_links("other")]
    var speeds: [[Int?; 3]; 2] = [[8_000, none, 800_000]; 2]
    var stored = List<Stored>(), ahead = 0s
    for action in actions {
      var moved = 0s
      match action {
        :post(sent) => {
          counts: List<Count> = [(address_of(sent.speaker), sent.bytes)]
          reply = post(sites[Int(sent.party)].appliance, times[sent.tick], counts, sent.line.name)
          expect reply.int_at("bytes") == sent.bytes
          stored.push(Stored { sent })
        }
        :set_speed(line, less_one) => {
          expect sites[0].set_speed(line.name, Int(less_one) + 1).status() == 200
          speeds[0][Int(line)] = Int(less_one) + 1
        }
        :next_day => moved = 23h + 30m
        :next_hour => moved = 1h
        :clock_set_back => moved = -ahead
        :power_cut => {
          power_loss()
          start([])
        }
      }

      move_clock(moved)
      ahead += moved
      wait(3s)
      for edit it in stored {
        if Clock.now() >= times[it.sent.tick].round_down(1h) + 25h { it.kept_for = 1h }
      }

      for party in Party.all {
        own = stored.filter(it => it.sent.party == party)
        for link in [none, some(asked)] {
          for blocks in [excluded, List<Text>()] {
            counted = remaining(own.filter(it => link is none or link == it.sent.line), blocks)
            filters = filters_for(link, blocks)
            check_heavy_is_exact(sites[Int(party)], counted, after, filters)
            check_growth_is_exact(sites[Int(party)], counted, before, after, filters)
          }
        }

        check_links_are_exact(sites[Int(party)], own, after, speeds[Int(party)])
      }
    }
  })
}
