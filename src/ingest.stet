// The route to which appliances post their byte counts.
import addr
import error
import json { Json }
import settings
import server/http { Request, Response }
import server/verbs { Verbs }
import ./access { Appliance }
import ./block { Block }
import ./history { History, stored_resolution }
import ./links { default_name, unknown_link }
import ./promised
import ./query_names { NoQuery }
import ./state { database }
import ./tree { Reading, Tree }

pub fn add_routes(edit router: http.Router<Text>) {
  router.with(http.Options { max_body: 10 << 20, cpu: 1s, slow: :finish }, group => {
    group.write("POST /traffic", post)
  })
}

// These two limits keep a post's total within an Int.
type CountedBytes = Int where 0 <= it <= 10_000_000_000_000
type Counts = List<Count> where it.size <= 100_000

data Count is Json { address: addr.Addr, bytes: CountedBytes }
data Post is Json { time: Moment, counts: Counts, link: Text = default_name }
data Receipt is Json { bytes: Int }

// How far ahead of ours an appliance's clock may be.
const max_clock_lead = 1h

// How far behind ours it may be. The limit is raised to load old history.
pub data Lateness { max: Duration }

pub fn Lateness.from_env() -> Lateness {
  days = settings.int("MAX_LATE_DAYS", 1, 36_500) else 30
  Lateness { max: days * 24h }
}

// A key that's dropped while the server's clock is ahead stays gone once the clock is put right.
// This covers a jump of eight days, with an hour to spare.
const clock_jump_allowance = 8 * 24h + 1h

// Returns how long a saved post's idempotency key is kept. A retry that outlived its key would be
// counted again, so the key lasts until the post's time is refused, and for a week at least. The
// store treats anything over 31 years as 31 years.
pub fn Lateness.key_lifetime(self) -> Duration {
  max(max_clock_lead + @max, 7 * 24h) + clock_jump_allowance
}

fn post(appliance: Appliance, _: NoQuery, request: Request, posted: Post) -> Response {
  // Other writers wait for a change, so a large post is folded before that begins.
  added = request.compute(() => summary_of(posted.counts))

  max_late = settings.Given<Lateness>.get().max

  // With the claims below, this says that what's saved is true of what was posted.
  prove added.summarizes(readings_of(posted.counts))
  database.write(request, appliance.caller, (state, tx) => {
    claim if succeeds { History.record.calls.size == 1 and History.record returned _ }
    claim if fails { identical(state.history, old state.history) }
    claim if old tx.now - max_late <= posted.time <= old tx.now + promised.max_post_lead
        and (old state.links).has(appliance.customer, posted.link) {
      History.record called
    }

    claim before History.record(_, poster, link, time, tree, now, limit) {
      poster.customer == appliance.customer
        and link == posted.link
        and time == posted.time
        and tree == added
        and now == old tx.now
        and limit == max_late
    }

    // A retry of a saved post doesn't come in here, so it gets its receipt however old it's become.
    if posted.time < tx.now - max_late {
      fail error.new(422, "The time is too long ago. Check the clock.", code: "time_too_old")
    }

    if posted.time > tx.now + max_clock_lead {
      fail error.new(422, "The time is more than an hour from now.", code: "time_in_future")
    }

    if not state.links.has(appliance.customer, posted.link) { fail unknown_link(422) }

    state.history.record(appliance, posted.link, posted.time, added, tx.now, max_late)
    http.json_of(200, Receipt { bytes: added.total })
  })
}

fn summary_of(counts: [Count]) -> Tree {
  claim result.total == counts.sum(count => count.bytes)
  claim result.summarizes(readings_of(counts))

  var tree = Tree.of(counts.map(count => {
    Reading { address: Block.of_address(count.address), bytes: count.bytes }
  }))

  tree.fold(stored_resolution)
  tree
}

spec fn readings_of(counts: [Count]) -> [Reading] {
  counts.map(count => Reading { address: Block.of_address(count.address), bytes: count.bytes })
}
