// Helpers for history.tests.

// Returns the bytes of each minute that has any, in order.
pub fn every_minute(loads: Loads) -> List<Int> {
  loads.by_hour.all()
    .values()
    .flat_map(load => load.by_minute)
    .filter(bytes => bytes > 0)
    .map(bytes => Int(bytes))
}

pub fn every_unplaced(loads: Loads) -> List<Int> {
  loads.by_hour.all().values().map(load => Int(load.unplaced))
}
