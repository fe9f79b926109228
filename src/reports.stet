// The routes from which operators get their reports.
import addr
import error
import json { Json }
import server/http { Request }
import server/verbs { Verbs }
import ./access { Operator }
import ./block { Block }
import ./period { Period }
import ./region { Region }
import ./state { database }
import ./traffic { Traffic }
import ./tree { Bounds }

pub fn add_routes(edit router: http.Router<Text>) {
  // A report on years of traffic reads every hour of them.
  router.with(http.Options { time_limit: 2m }, group => { group.read("GET /traffic", show_block) })
}

fn checked_period(from: Moment, to: Moment) -> Period {
  if to <= from {
    fail error.bad_request("A period has to end after it starts.", code: "bad_period")
  }

  Period { from, to }
}

// `uncut` is sent only if the period cuts through a stored minute or hour. It's the period to ask
// for, to get an exact total.
data PeriodReply is Json { from: Moment, to: Moment, total: Bounds, uncut: Period? }

fn period_reply(traffic: Traffic) -> PeriodReply {
  uncut: Period? = if traffic.uncut_period == traffic.period { none } else { traffic.uncut_period }
  PeriodReply { from: traffic.period.from, to: traffic.period.to, total: traffic.total(), uncut }
}

data BlockQuery is http.Query { from: Moment, to: Moment, block: addr.Net }
data BlockReply is Json { period: PeriodReply, block: addr.Net, bytes: Bounds }

fn show_block(operator: Operator, request: Request, query: BlockQuery) -> BlockReply {
  period = checked_period(query.from, query.to)
  block = Block.of_net(query.block)
  database.read(request, state => {
    traffic = state.history.traffic(operator, period)
    bytes = traffic.bounds(Region { block })
    BlockReply { period: period_reply(traffic), block: block.net(), bytes }
  })
}
