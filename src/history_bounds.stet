// What the stored rows say about a question, for the claims in history's other parts.
part of history

// Whether the stored trees are true of this log: whatever the links, the period and the
// addresses, the true answer is between the least and the most that they allow.
pub spec fn History.accounts_for(self, log: [Posted]) -> Bool {
  @is_aligned() and every question: Question {
    @least(question) <= true_answer(log, question) <= @most(question)
  }
}

pub proof fn empty_history_is_true() { claim History.empty().accounts_for([]) }

// So no byte is lost or counted twice: over whole hours, the bounds on the total are the truth.
pub proof fn whole_hours_are_exact(
  history: History,
  log: [Posted],
  source: Source,
  period: Period,
) {
  require history.accounts_for(log), period.from > first_minute
  require period.from == period.from.round_down(1h), period.to == period.to.round_down(1h)

  spec total = Question { source, period, scope: :everything }
  claim history.least(total) == true_answer(log, total) == history.most(total)

  prove every (slot, tree) in history.minutes.entries() {
    least_from(slot, tree, 1m, total) == most_from(slot, tree, 1m, total)
  }

  prove every (slot, tree) in history.hours.entries() {
    least_from(slot, tree, 1h, total) == most_from(slot, tree, 1h, total)
  }

  prove least_in(history.minutes.entries(), 1m, total)
    == most_in(history.minutes.entries(), 1m, total)
  prove least_in(history.hours.entries(), 1h, total) == most_in(history.hours.entries(), 1h, total)
}

spec fn History.total(self) -> Int { total_of(@minutes) + total_of(@hours) }

spec fn total_of<By: store.Indexes<Slot, Tree>>(rows: Trees<By>) -> Int {
  rows.sum(tree => tree.total)
}

pub spec fn History.least(self, question: Question) -> Int {
  least_in(@minutes.entries(), 1m, question) + least_in(@hours.entries(), 1h, question)
}

pub spec fn History.most(self, question: Question) -> Int {
  most_in(@minutes.entries(), 1m, question) + most_in(@hours.entries(), 1h, question)
}

spec fn least_in(rows: [(Slot, Tree)], length: RowLength, question: Question) -> Int {
  rows.sum(row => least_from(row.0, row.1, length, question))
}

spec fn most_in(rows: [(Slot, Tree)], length: RowLength, question: Question) -> Int {
  rows.sum(row => most_from(row.0, row.1, length, question))
}

// A row surely counts if all of its time is in the period.
spec fn least_from(slot: Slot, tree: Tree?, length: RowLength, question: Question) -> Int {
  stored = tree else return 0
  is_inside =
    question.period.from <= slot.1 < question.period.to and slot.1 + length <= question.period.to
  if question.source.has(slot.0) and is_inside {
    stored.least(question.scope, question.excluded)
  } else {
    0
  }
}

// It may count if any of its time is.
spec fn most_from(slot: Slot, tree: Tree?, length: RowLength, question: Question) -> Int {
  stored = tree else return 0
  overlaps = question.period.from.round_down(length) <= slot.1 < question.period.to
  if question.source.has(slot.0) and overlaps {
    stored.most(question.scope, question.excluded)
  } else {
    0
  }
}

// Whether each row starts on a whole minute or hour.
pub spec fn History.is_aligned(self) -> Bool {
  every slot: Slot {
    (@minutes.row(slot) is none or (slot.1 == slot.1.round_down(1m) and slot.1 > first_minute))
      and (@hours.row(slot) is none or slot.1 == slot.1.round_down(1h))
  }
}

// Whether this is `before` with a tree added for that link and time. Its bounds may be wider,
// but the new bytes surely count for no other link or time.
pub spec fn History.follows(
  self,
  before: History,
  link: LinkId,
  time: Moment,
  added: Tree,
) -> Bool {
  (@is_aligned() or not before.is_aligned()) and every question: Question {
    if question.is_about(link, time) {
      @least(question) <= before.least(question) + added.least(question.scope, question.excluded)
        and @most(question) >= before.most(question) + added.most(question.scope, question.excluded)
    } else {
      @least(question) <= before.least(question) and @most(question) >= before.most(question)
    }
  }
}

proof fn post_is_accounted_for(
  before: History,
  after: History,
  log: [Posted],
  link: LinkId,
  time: Moment,
  added: Tree,
  readings: [Reading],
) {
  about before.accounts_for(log),
    added.summarizes(readings),
    after.follows(before, link, time, added)

  require before.accounts_for(log), added.summarizes(readings)
  require after.follows(before, link, time, added)

  claim after.accounts_for(log + as_posted(link, time, readings))

  prove every question: Question {
    after.least(question)
      <= true_answer(log + as_posted(link, time, readings), question)
      <= after.most(question)
  } by {
    answer_after_post(log, link, time, readings, question)
  }
}

// Whether every answer's bounds are at least as wide as they were.
pub spec fn History.loosens(self, before: History) -> Bool {
  @is_aligned() and every question: Question {
    @least(question) <= before.least(question) and @most(question) >= before.most(question)
  }
}

// Whether this could follow `before` by one post, one merge or no change at all. Until the upgrade
// is over, the loads may also change by themselves.
pub spec fn History.is_step_from(self, before: History) -> Bool {
  keeps_loads = identical(@loads, before.loads) or not before.is_upgraded()
  (@is_upgraded() or not before.is_upgraded())
    and (not before.is_aligned()
      or (@loosens(before) and keeps_loads)
      or any link: LinkId, time: Moment, added: Tree {
        @follows(before, link, time, added)
          and @loads.follows(before.loads, link, time, added.total)
      })
}

// Whether some minutes have been moved into the tree that's to be saved at `slot`, in such a way
// that no bound is narrower.
spec fn is_partly_merged(
  slot: Slot,
  old_minutes: Trees<MinuteIndexes>,
  old_hour: Tree,
  minutes: Trees<MinuteIndexes>,
  hour: Tree,
) -> Bool {
  every question: Question {
    least_in(minutes.entries(), 1m, question) + least_from(slot, hour, 1h, question)
        <= least_in(old_minutes.entries(), 1m, question) + least_from(slot, old_hour, 1h, question)
      and most_in(minutes.entries(), 1m, question) + most_from(slot, hour, 1h, question)
        >= most_in(old_minutes.entries(), 1m, question) + most_from(slot, old_hour, 1h, question)
  }
}

spec fn is_minute_of(minute: Slot, hour: Slot) -> Bool {
  minute.0 == hour.0 and minute.1 == minute.1.round_down(1m) and minute.1.round_down(1h) == hour.1
}
