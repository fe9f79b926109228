// Walks the rows that a report is about, and gathers their traffic. Its specs and lemmas are in
// history_walk_proofs.stet.
part of history

pub fn History.traffic(self, source: Source, period: Period, excluded: Exclusions) -> Traffic {
  claim if succeeds {
    every log: List<Posted> {
      readings = remaining(readings_in(log, source, period), excluded)
      if @accounts_for(log) { result.allows(readings) and result.allows_total(readings) }
    }
  }

  // The total, and whether it's too large, depend only on the links that were asked for.
  spec total = Question { source, period, scope: :everything, excluded }
  claim fails == (@most(total) > Int.max_value())
  claim if succeeds {
    result.period == period
      and result.least(:everything) == @least(total)
      and result.most(:everything) == @most(total)
  }

  claim if fails error.Error(refusal) { identical(refusal, too_many_bytes()) }
  claim if succeeds { identical(some(result), @gathered(source, period, excluded)) }

  proof reads_enough(@hours.entries(), source, period, 1h)
  proof reads_enough(@minutes.entries(), source, period, 1m)
  var traffic = Traffic.new(period, excluded)
  add_rows(edit traffic, @hours, source, 1h)
  add_rows(edit traffic, @minutes, source, 1m)
  traffic.compact()

  prove every log: List<Posted>, region: Region {
    if @accounts_for(log) {
      traffic.least(:within(region))
        <= true_answer(log, Question { ..total, scope: :within(region) })
        <= traffic.most(:within(region))
    }
  }

  traffic
}

// Adds the source's rows that overlap the period, from a table whose rows each cover `length`.
fn add_rows<By: store.Indexes<Slot, Tree>>(
  edit traffic: Traffic,
  rows: Trees<By>,
  source: Source,
  length: RowLength,
) {
  proved require traffic.most(:everything) <= Int.max_value()
  spec period = (old traffic).period
  spec total = Question { source, period, scope: :everything, excluded: (old traffic).excluded }
  spec own = rows_read(rows.entries(), source, period, length)
  claim fails == ((old traffic).most(:everything) + most_in(own, length, total) > Int.max_value())
  claim if fails error.Error(refusal) { identical(refusal, too_many_bytes()) }
  claim if succeeds {
    identical(some(traffic), with_rows(old traffic, own, length))
  }

  claim if succeeds { has_gathered(traffic, old traffic, own, length, source) }

  links = links_to_read(rows, source)
  proof rows_read_are_in_order(rows, source, period, length)
  spec var done = 0
  for at, link in links {
    invariant 0 <= done <= own.size and traffic.most(:everything) <= Int.max_value()
    invariant every i in 0..own.size {
      (i >= done) == (at < links.size and own[i].0.0 >= links[at])
    }

    invariant identical(some(traffic), with_rows(old traffic, own[..done], length))
    invariant has_gathered(traffic, old traffic, own[..done], length, source)

    first: Slot = (link, traffic.period.from.round_down(length))
    end: Slot = (link, traffic.period.to)
    walk = rows.all().from(first).before(end)
    spec on_link = walk.rows_left()
    prove source.has(link)
    prove every slot: Slot {
      is_walked = slot.0 == link and is_read(slot, length, source, period)
      identical(on_link.get(slot), if is_walked { rows.row(slot) } else { none })
    }

    prove every i in 0..own.size { on_link.has(own[i].0) == (own[i].0.0 == link) }
    prove every i in 0..own.size { (i >= done) == (own[i].0.0 >= link) }
    for row in walk {
      invariant 0 <= done <= own.size and traffic.most(:everything) <= Int.max_value()
      invariant every i in 0..own.size {
        (i >= done) == (_rest.rows_left().has(own[i].0) or own[i].0.0 > link)
      }

      invariant identical(some(traffic), with_rows(old traffic, own[..done], length))

      // The bounds so far are those of the rows so far.
      invariant has_gathered(traffic, old traffic, own[..done], length, source)

      prove on_link.has(row.key()) and row.key().0 == link
      prove any i in done..own.size { own[i].0 == row.key() }
      prove done < own.size and own[done].0 <= row.key()
      prove own[done].0 == row.key()
      prove identical(own[done].1, row.value())
      prove most_in(own[..done], length, total) + own[done].1.most(:everything, total.excluded)
          <= most_in(own, length, total) by {
        next_row_counts(own, done, length, total)
      }

      spec was = traffic
      traffic.add(Period.starting(row.key().1, length), row.value())
      proof gathers_next_row(old traffic, was, traffic, own, done, length, source)
      spec done += 1
    }
  }

  prove done == own.size
}

// Returns the source's links in order, leaving out none that has a row.
fn links_to_read<By: store.Indexes<Slot, Tree>>(rows: Trees<By>, source: Source) -> List<LinkId> {
  claim result.size > 0 and every link in result { source.has(link) }
  claim every i in 0..result.size {
    every j in 0..i { result[j] < result[i] }
  }

  claim every slot: Slot {
    if source.has(slot.0) and rows.row(slot) is not none { result.has(slot.0) }
  }

  var links: List<LinkId> = [source.link]
  (first, end) = source.others else return links
  var next = next_link(rows, first, end)
  while next is some(link) {
    invariant if next is some(found) {
      first < found < end and every it in links { it < found }
    }

    invariant every slot: Slot {
      if source.has(slot.0) and rows.row(slot) is not none {
        links.has(slot.0) or (next is some(found) and found <= slot.0)
      }
    }

    links.push(link)
    next = next_link(rows, link, end)
  }

  links
}

// Returns the first link with a row, of those that are between these two.
fn next_link<By: store.Indexes<Slot, Tree>>(
  rows: Trees<By>,
  after: LinkId,
  end: LinkId,
) -> LinkId? {
  claim if result is some(link) { after < link < end }
  claim every slot: Slot {
    if after < slot.0 < end and rows.row(slot) is not none {
      result is some(link) and link <= slot.0
    }
  }

  for row in rows.all().after(after).before(end) { return row.key().0 }
  none
}
