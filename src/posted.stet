// The truth that the bounds are about. The service never keeps it, so only claims use this module.
import ./period { Period }
import ./tree { Reading, Scope, true_bytes_in }

// One count from a post that was saved. A list of all of them is called a log.
pub data Posted { customer: Text, time: Moment, reading: Reading }

// What one figure in a report is about.
pub data Question { customer: Text, period: Period, scope: Scope }

pub spec fn Question.is_about(self, customer: Text, time: Moment) -> Bool {
  customer == @customer and @period.from <= time < @period.to
}

pub spec fn as_posted(customer: Text, time: Moment, readings: [Reading]) -> [Posted] {
  readings.map(reading => Posted { customer, time, reading })
}

pub spec fn readings_in(log: [Posted], customer: Text, period: Period) -> [Reading] {
  claim result.size <= log.size

  log
    .filter(it => it.customer == customer and period.from <= it.time < period.to)
    .map(it => it.reading)
}

pub spec fn true_answer(log: [Posted], question: Question) -> Int {
  true_bytes_in(readings_in(log, question.customer, question.period), question.scope)
}

// A post adds to the answers about its own customer and time, and to no others.
pub proof fn answer_after_post(
  log: [Posted],
  customer: Text,
  time: Moment,
  readings: [Reading],
  question: Question,
) {
  claim true_answer(log + as_posted(customer, time, readings), question)
    == true_answer(log, question)
      + (if question.is_about(customer, time) {
        true_bytes_in(readings, question.scope)
      } else {
        0
      })
}
