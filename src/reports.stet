// The routes from which operators get their reports. A claim can't see through `read_report`, so
// each handler only passes its inputs to a function whose claims are about the whole reply.
part reports_block, reports_heavy, reports_growth, reports_period, reports_privacy

import addr
import error
import format { Flat }
import json { Json }
import server/http { Request }
import server/verbs { Verbs }
import ./access { Operator }
import ./block { Block }
import ./exclusions { Exclusions, no_exclusions }
import ./history { History, others_change_no_traffic }
import ./links { Source }
import ./listing { Listing, listing_of }
import ./long_reads { read_report, report_limits }
import ./period { Period }
import ./posted { Posted, Question, bytes_in, readings_in, remaining, true_bytes_in }
import ./query_names { OnlyNamesOf }
import ./region { Region }
import ./traffic { Traffic, growth }
import ./tree { Bounds, Reading }

pub fn add_routes(edit router: http.Router<Text>) {
  router.with(report_limits, group => {
    group.read("GET /traffic", show_block)
    group.read("GET /heavy", list_heavy)
    group.read("GET /growth", list_growth)
  })
}

fn show_block(
  operator: Operator,
  _: OnlyNamesOf<BlockQuery>,
  request: Request,
  query: BlockQuery,
) -> BlockReply {
  read_report(request, state => {
    block_report(state.history, state.links.source(operator, query.link), query)
  })
}

fn list_heavy(
  operator: Operator,
  _: OnlyNamesOf<HeavyQuery>,
  request: Request,
  query: HeavyQuery,
) -> HeavyReply {
  read_report(request, state => {
    heavy_report(state.history, state.links.source(operator, query.link), query)
  })
}

fn list_growth(
  operator: Operator,
  _: OnlyNamesOf<GrowthQuery>,
  request: Request,
  query: GrowthQuery,
) -> GrowthReply {
  read_report(request, state => {
    growth_report(state.history, state.links.source(operator, query.link), query)
  })
}
