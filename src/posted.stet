// The truth that the bounds are about. The service never keeps it, so only claims use this module.
import ./links { LinkId, Source }
import ./period { Period }
import ./tree { Reading, Scope, true_bytes_in }

// One count from a post that was saved. A list of all of them is called a log.
pub data Posted { link: LinkId, time: Moment, reading: Reading }

// What one figure in a report is about.
pub data Question { source: Source, period: Period, scope: Scope }

pub spec fn Question.is_about(self, link: LinkId, time: Moment) -> Bool {
  @source.has(link) and @period.from <= time < @period.to
}

pub spec fn as_posted(link: LinkId, time: Moment, readings: [Reading]) -> [Posted] {
  readings.map(reading => Posted { link, time, reading })
}

pub spec fn readings_in(log: [Posted], source: Source, period: Period) -> [Reading] {
  claim result.size <= log.size

  log.filter(it => source.has(it.link) and period.from <= it.time < period.to).map(it => it.reading)
}

pub spec fn true_answer(log: [Posted], question: Question) -> Int {
  true_bytes_in(readings_in(log, question.source, question.period), question.scope)
}

// A post adds to the answers about its own link and time, and to no others.
pub proof fn answer_after_post(
  log: [Posted],
  link: LinkId,
  time: Moment,
  readings: [Reading],
  question: Question,
) {
  claim true_answer(log + as_posted(link, time, readings), question)
    == true_answer(log, question)
      + (if question.is_about(link, time) { true_bytes_in(readings, question.scope) } else { 0 })
}
