// The routes from which operators get their reports.
import addr
import error
import json { Json }
import server/http { Request }
import server/verbs { Verbs }
import ./access { Operator }
import ./block { Block }
import ./heavy
import ./period { Period }
import ./region { Region }
import ./state { database }
import ./traffic { Traffic, growth }
import ./tree { Bounds }

pub fn add_routes(edit router: http.Router<Text>) {
  // A report on years of traffic reads every hour of them.
  router.with(http.Options { time_limit: 2m }, group => {
    group.read("GET /traffic", show_block)
    group.read("GET /heavy", list_heavy)
    group.read("GET /growth", list_growth)
  })
}

fn checked_period(from: Moment, to: Moment) -> Period {
  if to <= from {
    fail error.bad_request("A period has to end after it starts.", code: "bad_period")
  }

  Period { from, to }
}

// `uncut` is sent only if the period cuts through a stored minute or hour. It's the period to ask
// for, to get an exact total.
data PeriodReply is Json { from: Moment, to: Moment, total: Bounds, uncut: Period? }

fn period_reply(traffic: Traffic) -> PeriodReply {
  uncut: Period? = if traffic.uncut_period == traffic.period { none } else { traffic.uncut_period }
  PeriodReply { from: traffic.period.from, to: traffic.period.to, total: traffic.total(), uncut }
}

data BlockQuery is http.Query { from: Moment, to: Moment, block: addr.Net }
data BlockReply is Json { period: PeriodReply, block: addr.Net, bytes: Bounds }

fn show_block(operator: Operator, request: Request, query: BlockQuery) -> BlockReply {
  period = checked_period(query.from, query.to)
  block = Block.of_net(query.block)
  database.read(request, state => {
    traffic = state.history.traffic(operator, period)
    bytes = traffic.bounds(Region { block })
    BlockReply { period: period_reply(traffic), block: block.net(), bytes }
  })
}

// A share of a period's total. Below 0.1%, a folded tree can no longer tell blocks apart.
type Percent = Decimal(2) where 0.1 <= it <= 100

// Returns the fewest bytes that are surely that share of the total, and are more than none.
fn threshold_for(percent: Percent, total: Bounds) -> Int {
  claim result > 0 and result * 10_000 >= total.at_most * percent.units
  claim result == 1 or (result - 1) * 10_000 < total.at_most * percent.units

  max(Int((i128(total.at_most) * percent.units + 9_999) / 10_000), 1)
}

data HeavyQuery is http.Query { from: Moment, to: Moment, percent: Percent = 1 }
data HeavyBlock is Json { block: addr.Net, bytes: Bounds, without_children: Bounds }
data HeavyReply is Json { period: PeriodReply, threshold: Int, blocks: List<HeavyBlock> }

fn list_heavy(operator: Operator, request: Request, query: HeavyQuery) -> HeavyReply {
  period = checked_period(query.from, query.to)
  database.read(request, state => {
    traffic = state.history.traffic(operator, period)
    threshold = threshold_for(query.percent, traffic.total())
    blocks = heavy.listed_blocks(Traffic.new(period), traffic, threshold).map(rest => HeavyBlock {
      block: rest.block.net(),
      bytes: traffic.bounds(Region { block: rest.block }),
      without_children: traffic.bounds(rest),
    })

    HeavyReply { period: period_reply(traffic), threshold, blocks }
  })
}

data GrowthQuery is http.Query {
  before_from: Moment,
  before_to: Moment,
  after_from: Moment,
  after_to: Moment,
  percent: Percent = 1,
}

data GrownBlock is Json {
  block: addr.Net,
  before: Bounds,
  after: Bounds,
  growth: Bounds,
  growth_without_children: Bounds,
}

data GrowthReply is Json {
  before: PeriodReply,
  after: PeriodReply,
  threshold: Int,
  blocks: List<GrownBlock>,
}

fn list_growth(operator: Operator, request: Request, query: GrowthQuery) -> GrowthReply {
  before = checked_period(query.before_from, query.before_to)
  after = checked_period(query.after_from, query.after_to)
  database.read(request, state => {
    earlier = state.history.traffic(operator, before)
    later = state.history.traffic(operator, after)
    threshold = threshold_for(query.percent, later.total())
    blocks = heavy.listed_blocks(earlier, later, threshold).map(rest => {
      all = Region { block: rest.block }
      GrownBlock {
        block: rest.block.net(),
        before: earlier.bounds(all),
        after: later.bounds(all),
        growth: growth(earlier, later, all),
        growth_without_children: growth(earlier, later, rest),
      }
    })

    GrowthReply { before: period_reply(earlier), after: period_reply(later), threshold, blocks }
  })
}
