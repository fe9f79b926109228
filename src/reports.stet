// The routes from which operators get their reports. A claim can't see through `read_report`, so
// each handler only passes its inputs to a function whose claims are about the whole reply.
import addr
import error
import format { Flat }
import json { Json }
import server/http { Request }
import server/verbs { Verbs }
import ./access { Operator }
import ./block { Block }
import ./exclusions { Exclusions, no_exclusions }
import ./history { History, others_change_no_traffic }
import ./links { Source }
import ./listing { Listing, listing_of }
import ./long_reads { read_report, report_limits }
import ./period { Period }
import ./posted { Posted, Question, bytes_in, readings_in, remaining, true_bytes_in }
import ./query_names { OnlyNamesOf }
import ./region { Region }
import ./traffic { Traffic, growth }
import ./tree { Bounds, Reading }

pub fn add_routes(edit router: http.Router<Text>) {
  router.with(report_limits, group => {
    group.read("GET /traffic", show_block)
    group.read("GET /heavy", list_heavy)
    group.read("GET /growth", list_growth)
  })
}

fn show_block(
  operator: Operator,
  _: OnlyNamesOf<BlockQuery>,
  request: Request,
  query: BlockQuery,
) -> BlockReply {
  read_report(request, state => {
    block_report(state.history, state.links.source(operator, query.link), query)
  })
}

fn list_heavy(
  operator: Operator,
  _: OnlyNamesOf<HeavyQuery>,
  request: Request,
  query: HeavyQuery,
) -> HeavyReply {
  read_report(request, state => {
    heavy_report(state.history, state.links.source(operator, query.link), query)
  })
}

fn list_growth(
  operator: Operator,
  _: OnlyNamesOf<GrowthQuery>,
  request: Request,
  query: GrowthQuery,
) -> GrowthReply {
  read_report(request, state => {
    growth_report(state.history, state.links.source(operator, query.link), query)
  })
}

fn checked_period(from: Moment, to: Moment) -> Period {
  if to <= from {
    fail error.bad_request("A period has to end after it starts.", code: "bad_period")
  }

  Period { from, to }
}

// Whether a report on this period has to be given.
spec fn is_answerable(
  history: History,
  source: Source,
  period: Period,
  excluded: Exclusions,
) -> Bool {
  total = Question { source, period, scope: :everything, excluded }
  period.from < period.to and history.most(total) < 1 << 63
}

// `uncut` is sent only if the period cuts through a stored minute or hour. It's the period to ask
// for, to cut through none.
data PeriodReply is Json { from: Moment, to: Moment, total: Bounds, uncut: Period? }

spec fn PeriodReply.is_true_of(self, period: Period, readings: [Reading]) -> Bool {
  @from == period.from and @to == period.to and @total.has(true_bytes_in(readings, :everything))
}

// Whether its total is just what the rows say. With `whole_hours_are_exact`, that rules out a reply
// that's true only because it's vague.
spec fn PeriodReply.has_total_of(
  self,
  history: History,
  source: Source,
  excluded: Exclusions,
) -> Bool {
  period = Period { from: @from, to: @to }
  total = Question { source, period, scope: :everything, excluded }
  @total.at_least == history.least(total) and @total.at_most == history.most(total)
}

fn period_reply(traffic: Traffic) -> PeriodReply {
  uncut: Period? = if traffic.uncut_period == traffic.period { none } else { traffic.uncut_period }
  PeriodReply { from: traffic.period.from, to: traffic.period.to, total: traffic.total(), uncut }
}

// In each query, `link=` is a name that no customer has, and doesn't stand for all links.
data BlockQuery {
  from: Moment,
  to: Moment,
  block: addr.Net,
  link: Text?,
  exclude: Exclusions = no_exclusions,
}

BlockQuery is http.Query { null_is_none = false }

data BlockReply is Json {
  link: Text?,
  excluded: List<addr.Net>?,
  period: PeriodReply,
  block: addr.Net,
  bytes: Bounds,
}

fn block_report(history: History, source: Source, query: BlockQuery) -> BlockReply {
  spec asked = Period { from: query.from, to: query.to }
  claim succeeds == is_answerable(history, source, asked, query.exclude)
  claim if succeeds { result.period.has_total_of(history, source, query.exclude) }
  claim if succeeds and query.exclude.blocks.any(it => it.contains(Block.of_net(query.block))) {
    result.bytes.at_least == 0 and result.bytes.at_most == 0
  }

  claim if succeeds {
    every log: List<Posted> {
      readings = remaining(readings_in(log, source, asked), query.exclude)
      if history.accounts_for(log) {
        result.period.is_true_of(asked, readings)
          and result.bytes.has(bytes_in(readings, Region { block: Block.of_net(query.block) }))
      }
    }
  }

  traffic = history.traffic(source, checked_period(query.from, query.to), query.exclude)
  block = Block.of_net(query.block)

  // The bounds would allow an excluded block the bytes of the nodes above it.
  is_excluded = query.exclude.contains(block)
  bytes = if is_excluded {
    Bounds { at_least: 0, at_most: 0 }
  } else {
    traffic.bounds(Region { block })
  }

  BlockReply {
    link: query.link,
    excluded: query.exclude.nets(),
    period: period_reply(traffic),
    block: block.net(),
    bytes,
  }
}

// A share of a period's total. Below 0.1%, a folded tree can no longer tell blocks apart.
type Percent = Decimal(2) where 0.1 <= it <= 100

// Returns the fewest bytes that are surely that share of the total, and are more than none.
fn threshold_for(percent: Percent, total: Bounds) -> Int {
  claim result > 0 and result * 10_000 >= total.at_most * percent.units
  claim result == 1 or (result - 1) * 10_000 < total.at_most * percent.units

  max(Int((i128(total.at_most) * percent.units + 9_999) / 10_000), 1)
}

data HeavyQuery {
  from: Moment,
  to: Moment,
  percent: Percent = 1,
  link: Text?,
  exclude: Exclusions = no_exclusions,
}

HeavyQuery is http.Query { null_is_none = false }

data HeavyBlock is Json { block: addr.Net, bytes: Bounds, without_children: Bounds }

data HeavyReply is Json {
  link: Text?,
  excluded: List<addr.Net>?,
  period: PeriodReply,
  threshold: Int,
  listing: Flat<Listing<HeavyBlock>>,
}

spec fn HeavyBlock.is_true_of(self, rest: Region, readings: [Reading]) -> Bool {
  @bytes.has(bytes_in(readings, Region { block: rest.block }))
    and @without_children.has(bytes_in(readings, rest))
}

fn heavy_report(history: History, source: Source, query: HeavyQuery) -> HeavyReply {
  spec asked = Period { from: query.from, to: query.to }
  claim succeeds == is_answerable(history, source, asked, query.exclude)
  claim if succeeds { result.period.has_total_of(history, source, query.exclude) }
  claim if succeeds { result.listing.value.is_well_formed(entry => entry.block) }
  claim if succeeds {
    every log: List<Posted> {
      readings = remaining(readings_in(log, source, asked), query.exclude)
      listing = result.listing.value
      if history.accounts_for(log) {
        result.period.is_true_of(asked, readings)
          and result.threshold * 10_000
            >= true_bytes_in(readings, :everything) * query.percent.units
          and listing.each_entry((entry, rest) => entry.is_true_of(rest, readings))
          and listing.qualifies([], readings, result.threshold)
          and listing.names_none_of(query.exclude)
      }
    }
  }

  period = checked_period(query.from, query.to)
  traffic = history.traffic(source, period, query.exclude)
  threshold = threshold_for(query.percent, traffic.total())
  listing = listing_of(Traffic.new(period), traffic, threshold, rest => heavy_block(traffic, rest))
  HeavyReply {
    link: query.link,
    excluded: query.exclude.nets(),
    period: period_reply(traffic),
    threshold,
    listing: Flat(listing),
  }
}

fn heavy_block(traffic: Traffic, rest: Region) -> HeavyBlock {
  claim result.block == rest.block.net()
  claim every readings: List<Reading> {
    if traffic.allows(readings) { result.is_true_of(rest, readings) }
  }

  HeavyBlock {
    block: rest.block.net(),
    bytes: traffic.bounds(Region { block: rest.block }),
    without_children: traffic.bounds(rest),
  }
}

data GrowthQuery {
  before_from: Moment,
  before_to: Moment,
  after_from: Moment,
  after_to: Moment,
  percent: Percent = 1,
  link: Text?,
  exclude: Exclusions = no_exclusions,
}

GrowthQuery is http.Query { null_is_none = false }

data GrownBlock is Json {
  block: addr.Net,
  before: Bounds,
  after: Bounds,
  growth: Bounds,
  growth_without_children: Bounds,
}

spec fn GrownBlock.is_true_of(self, rest: Region, before: [Reading], after: [Reading]) -> Bool {
  all = Region { block: rest.block }
  @before.has(bytes_in(before, all))
    and @after.has(bytes_in(after, all))
    and @growth.has(bytes_in(after, all) - bytes_in(before, all))
    and @growth_without_children.has(bytes_in(after, rest) - bytes_in(before, rest))
}

data GrowthReply is Json {
  link: Text?,
  excluded: List<addr.Net>?,
  before: PeriodReply,
  after: PeriodReply,
  threshold: Int,
  listing: Flat<Listing<GrownBlock>>,
}

fn growth_report(history: History, source: Source, query: GrowthQuery) -> GrowthReply {
  spec first = Period { from: query.before_from, to: query.before_to }
  spec second = Period { from: query.after_from, to: query.after_to }
  claim succeeds
    == (is_answerable(history, source, first, query.exclude)
      and is_answerable(history, source, second, query.exclude))
  claim if succeeds {
    result.before.has_total_of(history, source, query.exclude)
      and result.after.has_total_of(history, source, query.exclude)
  }

  claim if succeeds { result.listing.value.is_well_formed(entry => entry.block) }
  claim if succeeds {
    every log: List<Posted> {
      was = remaining(readings_in(log, source, first), query.exclude)
      now = remaining(readings_in(log, source, second), query.exclude)
      listing = result.listing.value
      if history.accounts_for(log) {
        result.before.is_true_of(first, was)
          and result.after.is_true_of(second, now)
          and result.threshold * 10_000 >= true_bytes_in(now, :everything) * query.percent.units
          and listing.each_entry((entry, rest) => entry.is_true_of(rest, was, now))
          and listing.qualifies(was, now, result.threshold)
          and listing.names_none_of(query.exclude)
      }
    }
  }

  before = checked_period(query.before_from, query.before_to)
  after = checked_period(query.after_from, query.after_to)
  earlier = history.traffic(source, before, query.exclude)
  later = history.traffic(source, after, query.exclude)
  threshold = threshold_for(query.percent, later.total())
  listing = listing_of(earlier, later, threshold, rest => grown_block(earlier, later, rest))
  GrowthReply {
    link: query.link,
    excluded: query.exclude.nets(),
    before: period_reply(earlier),
    after: period_reply(later),
    threshold,
    listing: Flat(listing),
  }
}

fn grown_block(earlier: Traffic, later: Traffic, rest: Region) -> GrownBlock {
  claim result.block == rest.block.net()
  claim every before: List<Reading>, after: List<Reading> {
    if earlier.allows(before) and later.allows(after) { result.is_true_of(rest, before, after) }
  }

  all = Region { block: rest.block }
  GrownBlock {
    block: rest.block.net(),
    before: earlier.bounds(all),
    after: later.bounds(all),
    growth: growth(earlier, later, all),
    growth_without_children: growth(earlier, later, rest),
  }
}

type Outcome<T> = replied(T) | refused(error.Error)

fn outcome<T>(report: fn() -> T fails error.Error) -> Outcome<T> {
  :replied(report() catch refusal { return :refused(refusal) })
}

// Whatever other customers have stored, and other links if one is asked for, an operator gets the
// same reply or the same refusal. Nothing calls these. Add one for each new report.

pub fn block_report_is_private(
  one: History,
  other: History,
  source: Source,
  query: BlockQuery,
) -> ProofOnly<Bool> fails nothing {
  proved require one.is_same_for(other, source)
  claim result

  proof others_change_no_traffic(
    one,
    other,
    source,
    Period { from: query.from, to: query.to },
    query.exclude,
  )

  first = outcome(() => block_report(one, source, query))
  second = outcome(() => block_report(other, source, query))
  prove if first is :replied(_) { identical(first, second) }
  proof_only(identical(first, second))
}

pub fn heavy_report_is_private(
  one: History,
  other: History,
  source: Source,
  query: HeavyQuery,
) -> ProofOnly<Bool> fails nothing {
  proved require one.is_same_for(other, source)
  claim result

  proof others_change_no_traffic(
    one,
    other,
    source,
    Period { from: query.from, to: query.to },
    query.exclude,
  )

  first = outcome(() => heavy_report(one, source, query))
  second = outcome(() => heavy_report(other, source, query))
  prove if first is :replied(_) { identical(first, second) }
  proof_only(identical(first, second))
}

pub fn growth_report_is_private(
  one: History,
  other: History,
  source: Source,
  query: GrowthQuery,
) -> ProofOnly<Bool> fails nothing {
  proved require one.is_same_for(other, source)
  claim result

  proof others_change_no_traffic(
    one,
    other,
    source,
    Period { from: query.before_from, to: query.before_to },
    query.exclude,
  )

  proof others_change_no_traffic(
    one,
    other,
    source,
    Period { from: query.after_from, to: query.after_to },
    query.exclude,
  )

  first = outcome(() => growth_report(one, source, query))
  second = outcome(() => growth_report(other, source, query))
  prove (first is :replied(_)) == (second is :replied(_))

  // Without this step, the next one takes a long search.
  prove if first is :replied(a) and second is :replied(b) {
    identical(a.listing.value.behind, b.listing.value.behind)
  }

  prove if first is :replied(_) { identical(first, second) }
  proof_only(identical(first, second))
}
