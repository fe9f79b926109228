// The route that tells an operator how busy each link was.
import error
import json { Json }
import server/http { Request }
import server/verbs { Verbs }
import ./access { Operator }
import ./links { Link, LinkId, Speed, link_id }
import ./loads { Loads }
import ./long_reads { read_report, report_limits }
import ./period { Period, is_whole_minute, minute_number, minute_start }
import ./posted { Posted, bytes_during, true_full_minutes, true_peak }
import ./query_names { OnlyNamesOf }
import ./tree { Bounds }

pub fn add_routes(edit router: http.Router<Text>) {
  router.with(report_limits, group => group.read("GET /links", list_usage))
}

data LinksQuery { from: Moment, to: Moment }

// A known backup still fills a link, so `exclude` is accepted and ignored.
LinksQuery is http.Query { removed = ["exclude"] }

data LinksReply is Json { from: Moment, to: Moment, links: List<LinkUsage> }

// The last three fields are only for a link that has a speed.
data LinkUsage is Json {
  name: Text,
  bytes: Bounds,
  peak: Bounds,
  peak_at: Moment?,
  bits_per_second: Speed? = none,
  full_minutes: Bounds? = none,
  full_periods: List<Period>? = none,
}

spec fn LinkUsage.is_true_of(self, log: [Posted], link: LinkId, first: Int, end: Int) -> Bool {
  @bytes.has(bytes_during(log, link, first, end))
    and @peak.has(true_peak(log, link, first, end))
    and match (@bits_per_second, @full_minutes) {
      (some(speed), some(full)) => full.has(true_full_minutes(log, link, first, end, speed))
      (none, none) => true
      else => false
    }
}

spec fn LinkUsage.is_exact(self) -> Bool {
  @bytes.is_exact() and @peak.is_exact() and (@full_minutes?.is_exact() else true)
}

fn list_usage(
  operator: Operator,
  _: OnlyNamesOf<LinksQuery>,
  request: Request,
  query: LinksQuery,
) -> LinksReply {
  read_report(request, state => {
    links_report(state.history.loads, operator, state.links.of(operator.customer), query)
  })
}

fn links_report(loads: Loads, operator: Operator, links: [Link], query: LinksQuery) -> LinksReply {
  spec from = minute_number(query.from)
  spec to = minute_number(query.to)
  claim if succeeds {
    query.from.micros() == 60_000_000 * from and query.to.micros() == 60_000_000 * to
  }

  claim if succeeds {
    result.links.size == links.size and every i, link in links {
      (entry, id) = (result.links[i], link_id(operator.customer, link.name))
      entry.name == link.name
        and entry.bits_per_second == link.bits_per_second
        and (entry.is_exact() or not loads.is_placed(id, from, to))
        and every log: List<Posted> {
          if loads.accounts_for(log) { entry.is_true_of(log, id, from, to) }
        }
    }
  }

  (first, end) = (minute_number(query.from), minute_number(query.to))
  if not (is_whole_minute(query.from) and is_whole_minute(query.to) and first < end) {
    fail error.bad_request("The times have to be whole minutes, in order.", code: "bad_period")
  }

  entries = links.map(link => link_usage(loads, operator, link, first, end))
  LinksReply { from: query.from, to: query.to, links: entries }
}

fn link_usage(loads: Loads, operator: Operator, link: Link, first: Int, end: Int) -> LinkUsage {
  spec id = link_id(operator.customer, link.name)
  claim if succeeds {
    result.name == link.name and result.bits_per_second == link.bits_per_second
  }

  claim if succeeds and loads.is_placed(id, first, end) { result.is_exact() }
  claim if succeeds {
    every log: List<Posted> {
      if loads.accounts_for(log) { result.is_true_of(log, id, first, end) }
    }
  }

  usage = loads.usage(operator, link, first, end)
  entry = LinkUsage {
    name: link.name,
    bytes: usage.bytes,
    peak: usage.peak,
    peak_at: usage.peak_at.map(minute => minute_start(minute)),
  }

  if link.bits_per_second is none { return entry }

  LinkUsage {
    ..entry,
    bits_per_second: link.bits_per_second,
    full_minutes: usage.full_minutes,
    full_periods: usage.longest_runs().map(run => {
      Period { from: minute_start(run.first), to: minute_start(run.end) }
    }),
  }
}
