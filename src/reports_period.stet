// What the reports share about a period: whether it's answered, its total, and a share of that.
part of reports

fn checked_period(from: Moment, to: Moment) -> Period {
  if to <= from {
    fail error.bad_request("A period has to end after it starts.", code: "bad_period")
  }

  Period { from, to }
}

// Whether a report on this period has to be given.
spec fn is_answerable(
  history: History,
  source: Source,
  period: Period,
  excluded: Exclusions,
) -> Bool {
  total = Question { source, period, scope: :everything, excluded }
  period.from < period.to and history.most(total) < 1 << 63
}

// `uncut` is sent only if the period cuts through a stored minute or hour. It's the period to ask
// for, to cut through none.
data PeriodReply is Json { from: Moment, to: Moment, total: Bounds, uncut: Period? }

spec fn PeriodReply.is_true_of(self, period: Period, readings: [Reading]) -> Bool {
  @from == period.from and @to == period.to and @total.has(true_bytes_in(readings, :everything))
}

// Whether its total is just what the rows say. With `whole_hours_are_exact`, that rules out a reply
// that's true only because it's vague.
spec fn PeriodReply.has_total_of(
  self,
  history: History,
  source: Source,
  excluded: Exclusions,
) -> Bool {
  period = Period { from: @from, to: @to }
  total = Question { source, period, scope: :everything, excluded }
  @total.at_least == history.least(total) and @total.at_most == history.most(total)
}

fn period_reply(traffic: Traffic) -> PeriodReply {
  uncut: Period? = if traffic.uncut_period == traffic.period { none } else { traffic.uncut_period }
  PeriodReply { from: traffic.period.from, to: traffic.period.to, total: traffic.total(), uncut }
}

// A share of a period's total. Below 0.1%, a folded tree can no longer tell blocks apart.
type Percent = Decimal(2) where 0.1 <= it <= 100

// Returns the fewest bytes that are surely that share of the total, and are more than none.
fn threshold_for(percent: Percent, total: Bounds) -> Int {
  claim result > 0 and result * 10_000 >= total.at_most * percent.units
  claim result == 1 or (result - 1) * 10_000 < total.at_most * percent.units

  max(Int((i128(total.at_most) * percent.units + 9_999) / 10_000), 1)
}
