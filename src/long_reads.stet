// Lets a report run until it has its answer, or its two minutes are up.
import error
import serving
import tasks
import server/http { Request }
import server/marks
import ./state { State, database }

// A report on years of traffic reads every hour of them.
const time_limit = 2m

// A request may compute for a multiple of its `cpu` in all, so this puts that past its time limit.
// Its read still pauses for other requests as often as any does.
pub const report_limits = http.Options {
  time_limit,
  cpu: time_limit / serving.sliced_cpu_factor + 1s,
}

const pause_before_retry = 100ms

// Returns `report`'s answer for the store as it was at one moment.
//
// The store stops a long read when it compacts its files, which it does a minute after a start and
// every eight hours. That would end the whole request, so the read has a task of its own. The
// report then begins again, since a post or a merge may have changed the rows that it had already
// read.
pub fn read_report<T: Copy + Owned>(
  request: Request,
  report: pure fn(State) -> T fails error.Error allowing marks.Rows,
) -> T {
  loop {
    return tasks.isolated(() => database.read(request, report)) catch tasks.StopReport(stop) {
      // The pause ends early once the time is up, or the client has gone.
      if stop.reason is :canceled and tasks.sleep(pause_before_retry) is :woke { continue }

      // The server then replies as if the request had been stopped, as with 504 or 500 `damaged`.
      serving.pass_on_abort(is_transient: stop.reason is :canceled | :shutdown)
    }
  }
}
