// Lets a report run until it has its answer, or its two minutes are up.
import error
import serving
import tasks
import server/http { Request }
import server/marks
import ./state { State, database }

const pause_before_retry = 100ms

// Returns `report`'s answer for the store as it was at one moment.
//
// The store stops a long read when it compacts its files, which it does a minute after a start and
// every eight hours. That would end the whole request, so the read has a task of its own. The
// report then begins again, since a post or a merge may have changed the rows that it had already
// read.
pub fn read_report<T: Copy + Owned>(
  request: Request,
  report: pure fn(State) -> T fails error.Error allowing marks.Rows,
) -> T {
  loop {
    return tasks.isolated(() => database.read(request, report)) catch tasks.StopReport(stop) {
      // Any other stop, as for a damaged file, gets the reply that the server has for it.
      if stop.reason is not :canceled {
        serving.pass_on_abort(is_transient: stop.reason is :shutdown)
      }

      // The pause ends early if the client has gone or the time is up, which the server sends
      // as 504.
      if tasks.sleep(pause_before_retry) is not :woke { fail error.unavailable() }
      continue
    }
  }
}
