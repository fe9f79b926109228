// GET /growth, which lists the blocks that gained most from one period to another.
part of reports

data GrowthQuery {
  before_from: Moment,
  before_to: Moment,
  after_from: Moment,
  after_to: Moment,
  percent: Percent = 1,
  link: Text?,
  exclude: Exclusions = no_exclusions,
}

GrowthQuery is http.Query { null_is_none = false }

data GrownBlock is Json {
  block: addr.Net,
  before: Bounds,
  after: Bounds,
  growth: Bounds,
  growth_without_children: Bounds,
}

spec fn GrownBlock.is_true_of(self, rest: Region, before: [Reading], after: [Reading]) -> Bool {
  all = Region { block: rest.block }
  @before.has(bytes_in(before, all))
    and @after.has(bytes_in(after, all))
    and @growth.has(bytes_in(after, all) - bytes_in(before, all))
    and @growth_without_children.has(bytes_in(after, rest) - bytes_in(before, rest))
}

data GrowthReply is Json {
  link: Text?,
  excluded: List<addr.Net>?,
  before: PeriodReply,
  after: PeriodReply,
  threshold: Int,
  listing: Flat<Listing<GrownBlock>>,
}

fn growth_report(history: History, source: Source, query: GrowthQuery) -> GrowthReply {
  spec first = Period { from: query.before_from, to: query.before_to }
  spec second = Period { from: query.after_from, to: query.after_to }
  claim succeeds
    == (is_answerable(history, source, first, query.exclude)
      and is_answerable(history, source, second, query.exclude))
  claim if succeeds {
    result.before.has_total_of(history, source, query.exclude)
      and result.after.has_total_of(history, source, query.exclude)
  }

  claim if succeeds { result.listing.value.is_well_formed(entry => entry.block) }
  claim if succeeds {
    every log: List<Posted> {
      was = remaining(readings_in(log, source, first), query.exclude)
      now = remaining(readings_in(log, source, second), query.exclude)
      listing = result.listing.value
      if history.accounts_for(log) {
        result.before.is_true_of(first, was)
          and result.after.is_true_of(second, now)
          and result.threshold * 10_000 >= true_bytes_in(now, :everything) * query.percent.units
          and listing.each_entry((entry, rest) => entry.is_true_of(rest, was, now))
          and listing.qualifies(was, now, result.threshold)
          and listing.names_none_of(query.exclude)
      }
    }
  }

  before = checked_period(query.before_from, query.before_to)
  after = checked_period(query.after_from, query.after_to)
  earlier = history.traffic(source, before, query.exclude)
  later = history.traffic(source, after, query.exclude)
  threshold = threshold_for(query.percent, later.total())
  listing = listing_of(earlier, later, threshold, rest => grown_block(earlier, later, rest))
  GrowthReply {
    link: query.link,
    excluded: query.exclude.nets(),
    before: period_reply(earlier),
    after: period_reply(later),
    threshold,
    listing: Flat(listing),
  }
}

fn grown_block(earlier: Traffic, later: Traffic, rest: Region) -> GrownBlock {
  claim result.block == rest.block.net()
  claim every before: List<Reading>, after: List<Reading> {
    if earlier.allows(before) and later.allows(after) { result.is_true_of(rest, before, after) }
  }

  all = Region { block: rest.block }
  GrownBlock {
    block: rest.block.net(),
    before: earlier.bounds(all),
    after: later.bounds(all),
    growth: growth(earlier, later, all),
    growth_without_children: growth(earlier, later, rest),
  }
}
