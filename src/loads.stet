// How many bytes each link carried in each minute. These are kept apart from the trees, so a merge
// leaves them exact, and a report on them reads no tree.
part loads_bounds

import server/store
import ./access { Operator }
import ./links { Link, LinkId, link_id }
import ./period { minute_number }
import ./posted { Posted, as_posted, bytes_add_up, bytes_during }
import ./tree { Bytes, Reading, Tree }
import ./usage { Usage, are_true_minutes }

// One link's hour. `unplaced` is what had been merged before minutes' totals were kept, so any
// minute may have none of it or all of it.
data Load { by_minute: List<Bytes>, unplaced: Bytes } where by_minute.size == 60

fn Load.empty() -> Load { Load { by_minute: List.filled(60, 0), unplaced: 0 } }

// A row's key is a link and the number of hours since 1970.
pub type Loads { by_hour: store.Table<(LinkId, Int), Load, store.OnDisk> = store.Table() }

pub Loads is store.Tables

pub fn Loads.empty() -> Loads { Loads {} }

pub fn Loads.add(edit self, link: LinkId, time: Moment, bytes: Bytes) {
  claim @follows(old self, link, time, bytes)

  minute = minute_number(time)
  key = (link, minute.floor_div(60))
  var load = @by_hour.get(key) else Load.empty()
  load.by_minute[minute.floor_mod(60)] += bytes
  @by_hour.put(key, load)
}

pub fn Loads.add_unplaced(edit self, link: LinkId, time: Moment, bytes: Bytes) {
  key = (link, minute_number(time).floor_div(60))
  var load = @by_hour.get(key) else Load.empty()
  load.unplaced += bytes
  @by_hour.put(key, load)
}

// Sums up a link's minutes, from the one numbered `first` until just before `end`.
pub fn Loads.usage(self, operator: Operator, link: Link, first: Int, end: Int) -> Usage {
  require first < end
  spec own = link_id(operator.customer, link.name)
  claim if succeeds { result.speed == link.bits_per_second }
  claim if succeeds and @is_placed(own, first, end) { result.is_exact() }
  claim if succeeds {
    every log: List<Posted> {
      if @accounts_for(log) { result.is_true_of(log, own, first, end) }
    }
  }

  id = link_id(operator.customer, link.name)
  var usage = Usage.new(link.bits_per_second)
  (first_hour, end_hour) = (first.floor_div(60), end.ceil_div(60))
  spec var next_hour = first_hour
  spec var done = first
  for row in @by_hour.all().from((id, first_hour)).before((id, end_hour)) {
    invariant first_hour <= next_hour <= end_hour and done == min(max(60 * next_hour, first), end)
    invariant every key: (LinkId, Int) {
      _rest.rows_left().has(key)
        == (key.0 == own and next_hour <= key.1 < end_hour and @by_hour.row(key) is not none)
    }

    invariant usage.speed == link.bits_per_second
    invariant if @is_placed(own, first, end) { usage.is_exact() }
    invariant every log: List<Posted> {
      if @accounts_for(log) { usage.is_true_of(log, own, first, done) }
    }

    (hour, load) = (row.key().1, row.value())
    (from, to) = (max(first - 60 * hour, 0), min(end - 60 * hour, 60))
    prove identical(@by_hour.row((own, hour)), some(load)) and next_hour <= hour < end_hour
    prove every skipped in next_hour..hour { @by_hour.row((own, skipped)) is none }
    prove @unplaced(own, hour) == load.unplaced
    prove every log: List<Posted> {
      if @accounts_for(log) {
        usage.is_true_of(log, own, first, 60 * hour + from)
          and are_true_minutes(60 * hour + from, load.by_minute[from..to], load.unplaced, log, own)
      }
    } by {
      if @accounts_for(log) {
        gap_is_quiet(self, usage, log, own, first, done, 60 * hour + from)
        part_is_true(self, load, log, own, hour, from, to)
      }
    }

    usage.add_minutes(60 * hour + from, load.by_minute[from..to], load.unplaced)
    spec next_hour = hour + 1
    spec done = 60 * hour + to
  }

  prove every skipped in next_hour..end_hour { @by_hour.row((own, skipped)) is none }
  prove every log: List<Posted> {
    if @accounts_for(log) { usage.is_true_of(log, own, first, end) }
  } by {
    if @accounts_for(log) { gap_is_quiet(self, usage, log, own, first, done, end) }
  }

  usage
}
