// GET /traffic, which gives one block's bounds.
part of reports

data BlockQuery {
  from: Moment,
  to: Moment,
  block: addr.Net,
  link: Text?,
  exclude: Exclusions = no_exclusions,
}

// So `link=` is a name that no customer has, and doesn't stand for all links. The other two reports
// do the same.
BlockQuery is http.Query { null_is_none = false }

data BlockReply is Json {
  link: Text?,
  excluded: List<addr.Net>?,
  period: PeriodReply,
  block: addr.Net,
  bytes: Bounds,
}

fn block_report(history: History, source: Source, query: BlockQuery) -> BlockReply {
  spec asked = Period { from: query.from, to: query.to }
  claim succeeds == is_answerable(history, source, asked, query.exclude)
  claim if succeeds { result.period.has_total_of(history, source, query.exclude) }
  claim if succeeds and query.exclude.blocks.any(it => it.contains(Block.of_net(query.block))) {
    result.bytes.at_least == 0 and result.bytes.at_most == 0
  }

  claim if succeeds {
    every log: List<Posted> {
      readings = remaining(readings_in(log, source, asked), query.exclude)
      if history.accounts_for(log) {
        result.period.is_true_of(asked, readings)
          and result.bytes.has(bytes_in(readings, Region { block: Block.of_net(query.block) }))
      }
    }
  }

  traffic = history.traffic(source, checked_period(query.from, query.to), query.exclude)
  block = Block.of_net(query.block)

  // The bounds would allow an excluded block the bytes of the nodes above it.
  is_excluded = query.exclude.contains(block)
  bytes = if is_excluded {
    Bounds { at_least: 0, at_most: 0 }
  } else {
    traffic.bounds(Region { block })
  }

  BlockReply {
    link: query.link,
    excluded: query.exclude.nets(),
    period: period_reply(traffic),
    block: block.net(),
    bytes,
  }
}
