// GET /heavy, which lists the blocks with a large share of a period's traffic.
part of reports

data HeavyQuery {
  from: Moment,
  to: Moment,
  percent: Percent = 1,
  link: Text?,
  exclude: Exclusions = no_exclusions,
}

HeavyQuery is http.Query { null_is_none = false }

data HeavyBlock is Json { block: addr.Net, bytes: Bounds, without_children: Bounds }

data HeavyReply is Json {
  link: Text?,
  excluded: List<addr.Net>?,
  period: PeriodReply,
  threshold: Int,
  listing: Flat<Listing<HeavyBlock>>,
}

spec fn HeavyBlock.is_true_of(self, rest: Region, readings: [Reading]) -> Bool {
  @bytes.has(bytes_in(readings, Region { block: rest.block }))
    and @without_children.has(bytes_in(readings, rest))
}

fn heavy_report(history: History, source: Source, query: HeavyQuery) -> HeavyReply {
  spec asked = Period { from: query.from, to: query.to }
  claim succeeds == is_answerable(history, source, asked, query.exclude)
  claim if succeeds { result.period.has_total_of(history, source, query.exclude) }
  claim if succeeds { result.listing.value.is_well_formed(entry => entry.block) }
  claim if succeeds {
    every log: List<Posted> {
      readings = remaining(readings_in(log, source, asked), query.exclude)
      listing = result.listing.value
      if history.accounts_for(log) {
        result.period.is_true_of(asked, readings)
          and result.threshold * 10_000
            >= true_bytes_in(readings, :everything) * query.percent.units
          and listing.each_entry((entry, rest) => entry.is_true_of(rest, readings))
          and listing.qualifies([], readings, result.threshold)
          and listing.names_none_of(query.exclude)
      }
    }
  }

  period = checked_period(query.from, query.to)
  traffic = history.traffic(source, period, query.exclude)
  threshold = threshold_for(query.percent, traffic.total())
  listing = listing_of(Traffic.new(period), traffic, threshold, rest => heavy_block(traffic, rest))
  HeavyReply {
    link: query.link,
    excluded: query.exclude.nets(),
    period: period_reply(traffic),
    threshold,
    listing: Flat(listing),
  }
}

fn heavy_block(traffic: Traffic, rest: Region) -> HeavyBlock {
  claim result.block == rest.block.net()
  claim every readings: List<Reading> {
    if traffic.allows(readings) { result.is_true_of(rest, readings) }
  }

  HeavyBlock {
    block: rest.block.net(),
    bytes: traffic.bounds(Region { block: rest.block }),
    without_children: traffic.bounds(rest),
  }
}
