// The truth that the bounds are about. The service never keeps it, so only claims use this module.
import ./exclusions { Exclusions, no_exclusions }
import ./links { LinkId, Source }
import ./period { Period, minute_number }
import ./region { Region }
import ./tree { Reading }

// First come the figures for some readings, then those for a period of a log, and last those for a
// link's minutes.

// The region's true traffic, if these are all the readings.
pub spec fn bytes_in(readings: [Reading], region: Region) -> Int {
  readings.sum(reading => if region.has(reading.address) { reading.bytes } else { 0 })
}

pub spec fn remaining(readings: [Reading], excluded: Exclusions) -> [Reading] {
  claim result.size <= readings.size
  claim if excluded.blocks.is_empty() { result == readings }

  readings.filter(reading => excluded.leaves(reading.address))
}

// What a figure counts. No one region has both families, so a total is a case of its own.
pub type Scope = everything | within(Region)

pub spec fn true_bytes_in(readings: [Reading], scope: Scope) -> Int {
  match scope {
    :everything => readings.sum(reading => reading.bytes)
    :within(region) => bytes_in(readings, region)
  }
}

pub proof fn nothing_remains_in(readings: [Reading], excluded: Exclusions, region: Region) {
  about bytes_in(remaining(readings, excluded), region)

  require excluded.contains(region.block)

  claim bytes_in(remaining(readings, excluded), region) == 0
}

// One count from a post that was saved. A list of all of them is called a log.
pub data Posted { link: LinkId, time: Moment, reading: Reading }

// What one figure in a report is about.
pub data Question {
  source: Source,
  period: Period,
  scope: Scope,
  excluded: Exclusions = no_exclusions,
}

pub spec fn Question.is_about(self, link: LinkId, time: Moment) -> Bool {
  @source.has(link) and @period.from <= time < @period.to
}

pub spec fn Question.bytes_of(self, readings: [Reading]) -> Int {
  true_bytes_in(remaining(readings, @excluded), @scope)
}

pub spec fn as_posted(link: LinkId, time: Moment, readings: [Reading]) -> [Posted] {
  readings.map(reading => Posted { link, time, reading })
}

pub spec fn readings_in(log: [Posted], source: Source, period: Period) -> [Reading] {
  claim result.size <= log.size

  log.filter(it => source.has(it.link) and period.from <= it.time < period.to).map(it => it.reading)
}

pub spec fn true_answer(log: [Posted], question: Question) -> Int {
  question.bytes_of(readings_in(log, question.source, question.period))
}

// A post adds to the answers about its own link and time, and to no others.
pub proof fn answer_after_post(
  log: [Posted],
  link: LinkId,
  time: Moment,
  readings: [Reading],
  question: Question,
) {
  claim true_answer(log + as_posted(link, time, readings), question)
    == true_answer(log, question)
      + (if question.is_about(link, time) { question.bytes_of(readings) } else { 0 })

  spec before = readings_in(log, question.source, question.period)
  spec added = readings_in(as_posted(link, time, readings), question.source, question.period)
  prove readings_in(log + as_posted(link, time, readings), question.source, question.period)
    == before + added
  prove if question.is_about(link, time) { added == readings } else { added.is_empty() }
}

// The rest is about one link's minutes, from the one numbered `first` until just before `end`.

pub spec fn bytes_during(log: [Posted], link: LinkId, first: Int, end: Int) -> Int {
  claim result >= 0
  claim if end <= first { result == 0 }

  log.sum(it => if it.link == link and first <= minute_number(it.time) < end {
    it.reading.bytes
  } else {
    0
  })
}

pub spec fn true_peak(log: [Posted], link: LinkId, first: Int, end: Int) -> Int {
  decreases end - first
  claim result >= 0

  if end <= first { return 0 }
  max(true_peak(log, link, first, end - 1), bytes_during(log, link, end - 1, end))
}

// A minute is full if its bits are at least 90% of what the link carries in 60 seconds.
pub spec fn true_full_minutes(
  log: [Posted],
  link: LinkId,
  first: Int,
  end: Int,
  speed: Int,
) -> Int {
  decreases end - first

  if end <= first { return 0 }
  is_full = 100 * 8 * bytes_during(log, link, end - 1, end) >= 90 * 60 * speed
  true_full_minutes(log, link, first, end - 1, speed) + (if is_full { 1 } else { 0 })
}

pub proof fn bytes_add_up(log: [Posted], link: LinkId, first: Int, middle: Int, end: Int) {
  require first <= middle <= end
  claim bytes_during(log, link, first, end)
    == bytes_during(log, link, first, middle) + bytes_during(log, link, middle, end)
}

// A link's total in `/links` is about the same bytes as its total in the other reports.
pub proof fn minutes_are_the_period(log: [Posted], source: Source, period: Period) {
  require source.others is none
  require period.from.micros() % 60_000_000 == 0, period.to.micros() % 60_000_000 == 0
  claim bytes_during(log, source.link, minute_number(period.from), minute_number(period.to))
    == true_answer(log, Question { source, period, scope: :everything })
}
