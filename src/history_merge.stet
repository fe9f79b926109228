// Merges an hour's minutes into one tree, a day after it ends.
part of history

pub fn History.merge_times(self) -> store.Times<Slot> { @minutes.times(it => it.merges) }

// Replaces all the minutes of this minute's hour with one tree.
pub fn History.merge_hour(edit self, minute: Slot) {
  require minute.1 >= first_minute
  claim @total() == (old self).total()
  claim identical(@loads, old @loads) and @uncounted == old @uncounted
  claim if (old self).is_aligned() { @loosens(old self) }
  claim every log: List<Posted> {
    if (old self).accounts_for(log) { @accounts_for(log) }
  }

  // That hour's minutes are all gone, and no others are touched.
  spec from = minute.1.round_down(1h)
  claim every slot: Slot {
    is_merged = slot.0 == minute.0 and from <= slot.1 < from + 1h
    identical(@minutes.row(slot), if is_merged { none } else { (old @minutes).row(slot) })
  }

  (link, start) = (minute.0, minute.1.round_down(1h))
  var hour = @hours.get((link, start)) else Tree.empty()
  spec total_before = hour.total + total_of(@minutes)
  spec first_hour = hour
  slots = @minutes.all().from((link, start)).before((link, start + 1h)).keys()
  prove every it: Slot {
    slots.has(it) == (it.0 == link and start <= it.1 < start + 1h and @minutes.row(it) is not none)
  }

  for done, slot in slots {
    invariant hour.total + total_of(@minutes) == total_before
    invariant every it: Slot {
      identical(@minutes.row(it), if slots[..done].has(it) { none } else { (old @minutes).row(it) })
    }

    invariant if (old self).is_aligned() {
      is_partly_merged((link, start), old @minutes, first_hour, @minutes, hour)
    }

    prove slot.0 == link and slot.1.round_down(1h) == start
    prove if (old self).is_aligned() { is_minute_of(slot, (link, start)) }
    move_minute(edit @minutes, slot, edit hour)
  }

  save_hour(edit @hours, (link, start), hour)
}

fn save_hour(edit hours: Trees<store.NoIndexes>, slot: Slot, take hour: Tree) {
  claim hours.differs_only_at(old hours, slot)
  claim hours.row(slot) is some(saved)
    and saved.total == old hour.total
    and saved.nodes.size <= promised.max_tree_nodes
  claim total_of(hours)
    == total_of(old hours) - ((old hours).row(slot)?.total else 0) + old hour.total
  claim every question: Question {
    least_in(hours.entries(), 1h, question) + least_from(slot, (old hours).row(slot), 1h, question)
      <= least_in((old hours).entries(), 1h, question) + least_from(slot, old hour, 1h, question)
  }

  claim every question: Question {
    most_in(hours.entries(), 1h, question) + most_from(slot, (old hours).row(slot), 1h, question)
      >= most_in((old hours).entries(), 1h, question) + most_from(slot, old hour, 1h, question)
  }

  hour.fold(stored_resolution)
  hours.put(slot, hour)
}

fn move_minute(edit minutes: Trees<MinuteIndexes>, slot: Slot, edit hour: Tree) {
  claim minutes.differs_only_at(old minutes, slot) and minutes.row(slot) is none
  claim (old minutes).row(slot) is some(moved) and hour.covers(old hour, moved)
  claim hour.total + total_of(minutes) == old hour.total + total_of(old minutes)
  claim every hour_slot: Slot {
    if is_minute_of(slot, hour_slot) {
      is_partly_merged(hour_slot, old minutes, old hour, minutes, hour)
    }
  }

  hour.merge(minutes.get(slot) else panic("a row that was just listed is there"))
  minutes.remove(slot)
}
