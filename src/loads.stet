// How many bytes each link carried in each minute. These are kept apart from the trees, so a merge
// leaves them exact, and a report on them reads no tree.
import server/store
import ./access { Operator }
import ./links { Link, LinkId, link_id }
import ./period { minute_number }
import ./tree { Bytes }
import ./usage { Usage }

// One link's hour. `unplaced` is what had been merged before minutes' totals were kept, so any
// minute may have none of it or all of it.
data Load { by_minute: List<Bytes>, unplaced: Bytes } where by_minute.size == 60

fn Load.empty() -> Load { Load { by_minute: List.filled(60, 0), unplaced: 0 } }

// A row's key is a link and the number of hours since 1970.
pub type Loads { by_hour: store.Table<(LinkId, Int), Load, store.OnDisk> = store.Table() }

pub Loads is store.Tables

pub fn Loads.empty() -> Loads { Loads {} }

pub fn Loads.add(edit self, link: LinkId, time: Moment, bytes: Bytes) {
  minute = minute_number(time)
  key = (link, minute.floor_div(60))
  var load = @by_hour.get(key) else Load.empty()
  load.by_minute[minute.floor_mod(60)] += bytes
  @by_hour.put(key, load)
}

pub fn Loads.add_unplaced(edit self, link: LinkId, time: Moment, bytes: Bytes) {
  key = (link, minute_number(time).floor_div(60))
  var load = @by_hour.get(key) else Load.empty()
  load.unplaced += bytes
  @by_hour.put(key, load)
}

// Sums up a link's minutes, from the one numbered `first` until just before `end`.
pub fn Loads.usage(self, operator: Operator, link: Link, first: Int, end: Int) -> Usage {
  id = link_id(operator.customer, link.name)
  var usage = Usage.new(link.bits_per_second)
  for row in @by_hour.all().from((id, first.floor_div(60))).before((id, end.ceil_div(60))) {
    (start, load) = (60 * row.key().1, row.value())
    (from, to) = (max(first - start, 0), min(end - start, 60))
    usage.add_minutes(start + from, load.by_minute[from..to], load.unplaced)
  }

  usage
}
