// Whatever other customers have stored, and other links if one is asked for, an operator gets the
// same reply or the same refusal. Nothing calls these proofs. Add one for each new report.
part of reports

pub fn block_report_is_private(
  one: History,
  other: History,
  source: Source,
  query: BlockQuery,
) -> ProofOnly<Bool> fails nothing {
  proved require one.is_same_for(other, source)
  claim result

  ends_alike(one, other, history => block_report(history, source, query))
}

pub fn heavy_report_is_private(
  one: History,
  other: History,
  source: Source,
  query: HeavyQuery,
) -> ProofOnly<Bool> fails nothing {
  proved require one.is_same_for(other, source)
  claim result

  ends_alike(one, other, history => heavy_report(history, source, query))
}

pub fn growth_report_is_private(
  one: History,
  other: History,
  source: Source,
  query: GrowthQuery,
) -> ProofOnly<Bool> fails nothing {
  proved require one.is_same_for(other, source)
  claim result

  ends_alike(one, other, history => growth_report(history, source, query))
}

fn ends_alike<T>(
  one: History,
  other: History,
  report: fn(History) -> T fails error.Error,
) -> ProofOnly<Bool> {
  first = outcome(() => report(one))
  second = outcome(() => report(other))
  proof_only(identical(first, second))
}

type Outcome<T> = replied(T) | refused(error.Error)

fn outcome<T>(report: fn() -> T fails error.Error) -> Outcome<T> {
  :replied(report() catch refusal { return :refused(refusal) })
}
