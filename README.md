# Heavy Traffic by Prefix

An HTTP service that summarizes network traffic in bounded space, and reports the most specific
address blocks that are responsible for the load.

Appliances post byte counts by IPv4 or IPv6 address. For each of a customer's links and each minute,
the service keeps a tree of at most 2,000 blocks, and folds light branches into their parents when
there are more. A day after an hour ends, its minutes are merged into one such tree, and only their
totals are kept apart. Operators see which link was full and when, the heavy blocks of any period, and
the blocks that grew most between two. Each figure comes with bounds.

## Running it

    stet build
    export ADMIN=$(python3 -c 'import secrets; print(secrets.token_hex(24))')
    ADMIN_TOKENS=root:$ADMIN tmp/main &
    curl -s --retry 5 --retry-connrefused 127.0.0.1:8080/healthz

It listens on `HOST` and `PORT` (127.0.0.1:8080), and keeps its data in the folder `DATA` (data).
`ADMIN_TOKENS` has `name:token` pairs, separated by commas. `MAX_LATE_DAYS` (30) is how many days old
a post may be. Raise it to load old history. It's a whole number from 1 to 36500, and with any other
value the server doesn't start.

The administrator makes customers. Add one, with a key for an appliance and one for an operator:

    call() { curl -s -H "Authorization: Bearer $1" "127.0.0.1:8080$2" "${@:3}"; }
    field() { python3 -c "import json, sys; print(json.load(sys.stdin)['$1'])"; }
    ID=$(call $ADMIN /customers --json '{"name": "Acme"}' | field id)
    BOX=$(call $ADMIN /customers/$ID/keys --json '{"name": "edge", "role": "appliance"}' | field token)
    ANN=$(call $ADMIN /customers/$ID/keys --json '{"name": "Ann", "role": "operator"}' | field token)

Post some traffic, and ask which blocks had a tenth of it:

    HOUR=$(date -u +%Y-%m-%dT%H)
    call $BOX /traffic -H 'Idempotency-Key: post-1' --json '{"time": "'$HOUR':00:00Z",
      "counts": [{"address": "192.0.2.1", "bytes": 880}, {"address": "192.0.2.2", "bytes": 60},
                 {"address": "192.0.2.200", "bytes": 60}]}'
    call $ANN "/heavy?from=$HOUR:00:00Z&to=$HOUR:01:00Z&percent=10"

The reply is this, with your own date and hour:

```json
{"period": {"from": "2027-01-05T09:00:00.000Z", "to": "2027-01-05T09:01:00.000Z",
            "total": {"at_least": 1000, "at_most": 1000}},
 "threshold": 100,
 "blocks": [
   {"block": "192.0.2.1/32", "bytes": {"at_least": 880, "at_most": 880},
    "without_children": {"at_least": 880, "at_most": 880}},
   {"block": "192.0.2.0/24", "bytes": {"at_least": 1000, "at_most": 1000},
    "without_children": {"at_least": 120, "at_most": 120}}],
 "maybe": []}
```

## Finding a full link, and what filled it

That post went to the link `default`, which every customer has. Make a 20 Mbit/s link for a branch,
and fill it for a minute:

    call $ADMIN /customers/$ID/links/branch-in -X PUT --json '{"bits_per_second": 20000000}'
    call $BOX /traffic -H 'Idempotency-Key: post-2' --json '{"time": "'$HOUR':05:00Z",
      "link": "branch-in", "counts": [{"address": "203.0.113.7", "bytes": 140000000},
                                      {"address": "192.0.2.1", "bytes": 1000000}]}'

First ask which link was full, and when:

    call $ANN "/links?from=$HOUR:00:00Z&to=$HOUR:30:00Z"

```json
{"from": "2027-01-05T09:00:00.000Z", "to": "2027-01-05T09:30:00.000Z",
 "links": [
   {"name": "branch-in", "bytes": {"at_least": 141000000, "at_most": 141000000},
    "peak": {"at_least": 141000000, "at_most": 141000000}, "peak_at": "2027-01-05T09:05:00.000Z",
    "bits_per_second": 20000000, "full_minutes": {"at_least": 1, "at_most": 1},
    "full_periods": [{"from": "2027-01-05T09:05:00.000Z", "to": "2027-01-05T09:06:00.000Z"}]},
   {"name": "default", "bytes": {"at_least": 1000, "at_most": 1000},
    "peak": {"at_least": 1000, "at_most": 1000}, "peak_at": "2027-01-05T09:00:00.000Z"}]}
```

Then ask what filled that link in that period:

    call $ANN "/heavy?link=branch-in&from=$HOUR:05:00Z&to=$HOUR:06:00Z"

```json
{"link": "branch-in",
 "period": {"from": "2027-01-05T09:05:00.000Z", "to": "2027-01-05T09:06:00.000Z",
            "total": {"at_least": 141000000, "at_most": 141000000}},
 "threshold": 1410000,
 "blocks": [
   {"block": "203.0.113.7/32", "bytes": {"at_least": 140000000, "at_most": 140000000},
    "without_children": {"at_least": 140000000, "at_most": 140000000}}],
 "maybe": []}
```

Once the hour is merged, `/links` still gives those minutes, but `/heavy` knows only the whole hour.
It then lists nothing for a part of it, so ask again for the period in its reply's `uncut`.

- **Post at least once a minute.** All of a post's bytes count in the minute of its `time`, so a post
  that covers five minutes makes one look full and four look idle.
- **Make each direction of a line its own link,** such as `branch-in` and `branch-out`. A link has one
  speed, and two directions that are added together can look full when neither is.

## Leaving out traffic that you know

Say that 203.0.113.7 is the branch's backup server. Exclude its block, to see the rest:

    call $ANN "/heavy?link=branch-in&from=$HOUR:05:00Z&to=$HOUR:06:00Z&exclude=203.0.113.0/24"

```json
{"link": "branch-in", "excluded": ["203.0.113.0/24"],
 "period": {"from": "2027-01-05T09:05:00.000Z", "to": "2027-01-05T09:06:00.000Z",
            "total": {"at_least": 1000000, "at_most": 1000000}},
 "threshold": 10000,
 "blocks": [
   {"block": "192.0.2.1/32", "bytes": {"at_least": 1000000, "at_most": 1000000},
    "without_children": {"at_least": 1000000, "at_most": 1000000}}],
 "maybe": []}
```

Excluding can't bring back what was folded away, and can widen bounds. The
[limits on reports](#limits-on-reports) say how.

## Routes

| Who | Route | What it does |
|-|-|-|
| Appliance | `POST /traffic` | Adds `counts` to the minute that `time` is in, on `link` |
| Operator | `GET /links?from&to` | Says how busy each link was, and when it was full |
| Operator | `GET /heavy?from&to&percent&link&exclude` | Lists the heavy blocks, and those that may be |
| Operator | `GET /growth?before_from&before_to&after_from&after_to&percent&link&exclude` | Lists the blocks that grew most, and those that may have |
| Operator | `GET /traffic?from&to&block&link&exclude` | Gives the bounds for any one block or address |
| Administrator | `POST /customers`, `GET /customers` | Adds and lists customers |
| Administrator | `POST /customers/ID/keys`, `GET /customers/ID/keys` | Issues and lists keys. A token is shown only once |
| Administrator | `DELETE /customers/ID/keys/KEY_ID` | Revokes a key |
| Administrator | `PUT /customers/ID/links/NAME` | Makes a link or sets its speed, from `bits_per_second` |
| Administrator | `GET /customers/ID/links` | Lists all of a customer's links, by name |
| Anyone | `GET /healthz` | Says whether the server is ready |

- **A query name that the route doesn't take** gets 400 `unknown_name`, with that name in `field`, as in
  a body, and changes nothing. That's so with an empty value too, and case matters. So a post's `link`
  goes in its body. `/healthz` ignores its whole query, and `/links` ignores `exclude`.
- **Posts add up, and a saved one can't be removed,** so send each with its own `Idempotency-Key`. A
  retry with the same key and token gets its receipt for as long as its `time` would be accepted, and
  for seven days at least. After that it gets its receipt or `time_too_old`. Either way it adds nothing,
  within the [limits on retries](#limits-on-retries). A post may have 10 MiB, and 100,000 counts of up
  to 10^13 bytes.
- **A post's `time`** may be up to 30 days (`MAX_LATE_DAYS`), of 24 hours each, before the server's
  clock, and up to an hour after it. Any other gets 422, with `time_too_old` or `time_in_future`, and
  nothing is saved. A refused post may be corrected and sent again under the same key. What's stored
  is reported however old it is.
- **A link's name** is 1 to 40 lowercase ASCII letters, digits or hyphens, and its speed is a whole
  number from 1 to 10^14. Links can't be removed, and a customer may have 20, counting `default`.
  Another gets 422 `too_many_links`. `default` has no speed until one is set.
- **`link` is optional.** A post without it goes to `default`, and a report without it covers all links
  together. With it, a report is what a customer with only that link's posts would get, with `link`
  added. A name that the customer doesn't have gets `unknown_link`, with 422 for a post and 404 for a
  report. Any of a customer's appliances may post to any of its links.
- **`exclude` is optional,** and has 1 to 20 blocks or addresses, separated by commas, each written as
  for `block`. They may repeat or overlap. Anything else gets 400, even an empty value. Entries that
  cover a block between them exclude that block, just as naming it would. Every total, figure and
  threshold is then about the remaining traffic, in both periods of `/growth`. An excluded block, or one
  inside it, is never listed, and `/traffic` gives it 0. One that contains it can be listed. The reply's
  `excluded` has the entries in the order given. `/links` ignores `exclude`, since a known backup still
  fills a link.
- **`/links`** takes whole minutes, in order, or else it's 400 `bad_period`. `bytes` is a link's total,
  and `peak` is the bytes in its busiest minute. `peak_at` is the earliest minute with the largest lower
  bound, and is left out if that's 0. A minute is full if it has at least 90% of what the link's present
  speed carries in 60 seconds. A link with a speed has `full_minutes`, and `full_periods`, which are the
  ten longest runs of surely full minutes, clipped to the period. The longest comes first, and the
  earliest on a tie. All of these stay exact after a merge and for late posts.
- **Times** are RFC 3339. In a query, write the `+` of `+08:00` as `%2B`. A period includes its start
  and not its end.
- **A block is in `blocks`** if it surely has `threshold` bytes without that list's blocks inside it,
  or for growth, surely gained that many. The threshold is `percent` of the period's total, or for
  growth, of the `after` period's. It's from 0.1 to 100, and 1 by default. The list is sorted by that
  same lower bound, largest first, and then by address.
- **Any other block is in `maybe`** if, without the blocks of either list inside it, its upper bound
  reaches the threshold and its lower bound reaches a quarter of it. Those bounds are its
  `without_children` or `growth_without_children`, and its other figures are about the whole block.
  The list has the same fields and order as `blocks`, and nothing in it is subtracted from the figures
  there. It's empty where all bounds are exact. **A heavy block whose lower bound is under a quarter
  of the threshold is still in neither list.** `GET /traffic` gives its bounds, if you know its address.
- **If a period cuts through a stored minute or hour,** that one counts toward upper bounds only, so
  half of an old hour lists nothing. The reply's period then has `uncut`, which is the period to ask
  for to avoid that. `/links` isn't affected.
- **The administrator's lists of customers and keys** have 200 items a page. Pass a reply's `next` as
  `?cursor=`.

**Hours are kept for good,** so it's each minute and hour that takes bounded space, and the disk keeps
growing. With every tree full, one link's year took 0.5 GB for IPv4 and 0.8 GB for IPv6. A report on
a day then took 0.6 s, one on a year 5 s, and one on five years 18 s, in about 120 MB of memory.
**There's no quota** on a customer's disk or reports, and all customers share the disk, the cores and
the memory.

**A year of 20 busy links,** with every tree full, took 4.7 GB for IPv4 and 11 GB for IPv6. The server
used under 170 MB of memory, and reports that end at the present took about this long:

| Report | An hour | A day | A month | A year |
|-|-|-|-|-|
| `/links` | 0.01 s | 0.01 s | 0.01 s | 0.1 s |
| `/heavy` on one link | 0.02 s | 0.4 s | 0.5 s | 2 s |
| `/heavy` on all 20 together | 0.3 s | 7 s | 9 s | 50 s |

So on all 20 together, a period of much over two years won't finish in the two minutes. Excluding
20 blocks made a report on one link's year take about a third longer. `/growth` reads both its periods,
so it takes as long as two reports.

**A report gets its answer, or 504 once its two minutes are up,** if it has a running server to itself,
apart from posts. Those are still answered within a second. The store compacts its files a minute after
a start and every eight hours, and a report that's running then may have to begin again, within the same
two minutes. So if one that usually takes over a minute gets 504, ask again. A damaged file, or a disk
that fails or hangs, still gives 500, and a shutdown gives 503.

**Many long reports at once share the cores,** so each takes longer, and may get 504. Of 100 reports on
a month of 20 links, which took 4 s each alone, about half got 504 on four cores. Posts took under 0.1 s
meanwhile. A server that runs short of memory or of room for requests may also send 503 or 507.

**Data from before there were links** belongs to `default`. The first start reads it all before it
serves, which took about a second for a busy customer's year, and an older build can't open it after
that. Bytes that were already in a merged hour have no known minute. So in `/links`, each minute of
that hour may have none or all of them, and they count toward the lower bound of `bytes` only if the
whole hour is in the period.

## Limits on reports

Bounds are always true, but they can be too wide for a heavy host to be listed. Here the total includes
any excluded traffic.

- **A block's bounds** differ by at most 0.1% of the total for each bit of its prefix, over whole stored
  minutes and hours. That's 3.2% for an IPv4 address and 12.8% for an IPv6 one. In trials it was under
  1% for evenly spread addresses, and up to 1.4% when a burst came first. With `exclude`, allow 0.125%
  for each bit.
- **A block that contains an excluded one has wider bounds,** since bytes that were folded between the
  two count toward upper bounds only. Each excluded block adds at most 0.1% of the total for each bit
  by which its prefix is longer. So an excluded /24 adds up to 0.8% to its /16, and 2.4% to 0.0.0.0/0
  and to the report's `total`, which raises the threshold. Twenty IPv4 addresses could add 64% to
  those two, and added 2% and 7% in trials.
- **`/growth` can miss a new host when the earlier period is far larger,** as after a big backup or
  against 27 days. That period's error grows with its own total, while the threshold is a share of the
  later one's. A host with 20% of the later traffic can then be in neither list, even with `exclude`.
  `/heavy` on the later period finds it.
- **Excluding can't bring back what was folded away.** A tree with too many addresses was folded by its
  whole total, so a host with under 0.1% of that may be lost among its neighbors. In a trial, four hosts
  each had 1.25% of the rest. All were listed when the excluded backup had 90% of each post, and none
  when it had 99%.
- **A backup that's posted first can hide hosts with over 0.1% of the total, even when it's excluded.**
  Each later post of theirs is too small by itself, so it's folded away. With that 90% all in the
  first of 12 posts, none of the four hosts was listed, though each had 0.125% of the total.
- **A period that cuts a busy minute can hide the hosts of its whole minutes.** The threshold is a share
  of the total's upper bound, which has all of the cut minute. Ask again for the reply's `uncut`.

## Limits on retries

A key's lifetime is fixed when its post is saved. It's `MAX_LATE_DAYS` and an hour, or seven days if
that's more, and then eight days and an hour more, in case the server's clock jumps. A retry that comes
after its key is gone is counted again, for good, if its `time` is still accepted.

- **A retry under a new token is a new post,** and so is one without a key. No post is ever removed, so
  let an appliance finish its retries before you replace its token.
- **The server's clock is trusted.** A retry is safe after the clock has been up to eight days ahead. A
  larger jump, even for a minute, can drop keys early. Once the clock is put right, a retry then counts
  twice, or gets `time_too_old` in place of its receipt. A clock that's set back after a key has gone
  can also count a retry twice.
- **A clock that's ahead merges minutes early,** and putting it right doesn't undo that. No byte is lost
  and `/links` stays exact, but the other reports then know only the whole hour.
- **Raising `MAX_LATE_DAYS` doesn't lengthen the keys that are already saved.** So a retry that would
  have got `time_too_old` can be counted again. Raise it only when no appliance is still retrying an
  old post.
- **A post that was saved by a build from before these rules** keeps its key for just seven days.
- **No key lasts over 31 years,** whatever `MAX_LATE_DAYS` is.

## What's proved, and what isn't

Proved, unless a call is stopped by a panic or a limit:
- **The stored trees stay true.** For every period and block, on one link or on all of a customer's,
  what was posted lies between the least and the most that the trees allow, whatever is excluded. That
  holds of a new store, and after each post and each merge. No route or job can change the trees except
  to add a post or to widen their bounds.
- **Every figure in a report is true** of such trees, in `blocks` and in `maybe`: the total, a block's
  traffic with and without its listed children, and its growth. That allows for a period that cuts
  through a tree's time. With `exclude`, each is true of the remaining traffic.
- **No block is in both lists.**
- **`/traffic` gives 0 for an excluded block,** and for any block inside one.
- **`exclude`'s entries, once joined into wider blocks, exclude just the addresses that they name.**
  Finding every block that they cover between them is only tested.
- **In `/links`, a link's true total, peak and count of full minutes lie within their bounds,** and the
  bounds are exact unless the period meets an hour that was merged before there were links. The
  minutes' totals are true of a new store and after each post. Once the first start is over, no route
  or job can change them except to add a post to its own link and minute, so a merge changes none.
- **No byte is lost.** Folding and merging keep the total, and the total that's reported for whole
  hours, without `exclude`, is exactly what was posted.
- **A post's summary is true of its counts,** and goes in its own link's minute, or in its hour
  if it's late. A merge removes all of one link's minutes in one hour, and no others.
- **A post is saved only if its time is near the server's clock:** no more than the limit on lateness
  before it, or an hour after. The check on a post's time lets every time in between through.
- **A post that's refused for its time, its link or its bytes leaves the trees and the minutes' totals
  as they were.**
- **The trees refuse only what doesn't fit.** They refuse a post only if it would pass the limit on
  bytes for its link's minute or hour. They refuse a report only if a period doesn't end after it
  starts, or if the upper bound on its total reaches 2^63 bytes.
- **`/heavy`, `/growth` and `/traffic` don't depend on any other customer's trees,** or with `link`, on
  any other link's. Nor do the trees' refusals.
- **No route or job stores a tree of over 2,000 blocks.**
- **No route but `/healthz` succeeds, or makes its write, before it has checked its query's names.**
  That each one refuses just the names that it doesn't read is only tested.

Where the proofs stop:
- They trust the store's tables, that the data on disk was saved by this program, and that a
  customer's ID has no slash. The store makes each ID, of hex digits.
- They start from a request that has been read, and a caller whose customer is known. They end at a
  reply's fields, before those become JSON. They take each report's short handler on trust, which
  looks up the links and their speeds.
- They trust the code that turns addresses into blocks, names blocks, and says which are inside
  which (src/block.stet, and `is_below` in src/heavy.stet).
- They're about one change at a time, so they say nothing of crashes or retries.
- They don't say that a call gets an answer, or how soon. The server can still refuse one, as for a
  full disk, a limit on time or CPU, or one of the checks below.
- They'd allow bounds on a block that are true but wide, and lists that leave blocks out.
- They'd allow a new route that makes up a post, a clock or a limit on lateness, or a job that merges
  an hour early.

Checked at run time:
- On every report, each block is checked to qualify for its list without its listed children. Given
  that check, it's proved that:
  - such a block truly has the threshold, or in `maybe` a quarter of it
  - no excluded block, and no block inside one, is in either list
  - the threshold is at least `percent` of the true total. Where the total isn't exact it can be many
    times that, and a heavy block with exact bounds can then be in neither list
- On every change, the store checks that:
  - no tree loses bytes, except a minute to the same link's tree for the same hour
  - only an appliance adds bytes, and only to a link that its own customer has
  - no more than 0.1% of a tree's total is folded into any one block
  - only the administrator changes customers, keys and links
  - no link is removed, and no customer has over 20

Only tested:
- That a crash or a retry neither loses nor repeats a post, and that a retry gets its receipt for as
  long as is promised, even after the clock has been eight days ahead.
- That a report outlasts a compaction, and gets 504 only after two minutes. slow/long_reports.stet tries
  that on a year of 20 busy links, and times the posts meanwhile. It takes about ten minutes, so the
  ordinary tests leave it out. Run it from an empty folder, with this one's path in `PROJECT`:

      stet build $PROJECT/src/main.stet -o main
      PROGRAM=$PWD/main PORT=8090 URL=http://127.0.0.1:8090 stet run $PROJECT/slow/long_reports.stet

- That an appliance isn't shut out for posting often, which is tried with a week of one every 5 s.
- That a key signs in as its own customer and role, and saves nothing once it's revoked. Also that
  a post's reply and the administrator's lists don't depend on other customers' traffic.
- That the first start on data from before links works out the minutes' totals rightly, even through a
  crash.
- `peak_at` and `full_periods`, that `/links` lists every link and refuses only what it should, and that
  an unknown link is refused. Also that the links' totals add up to the customer's, and that a link's
  reports are just those of a customer with only its posts.
- That an hour is merged a day after it ends, the limits on a post's size, and `uncut`.
- That the limit on lateness is 30 days or `MAX_LATE_DAYS`. Also that a post that's refused for any
  other reason changes no report.
- That `exclude` is read rightly, that `excluded` repeats it, that the rest of a report doesn't depend
  on how it's written, and that excluding changes no later report. The compiler checks that a report
  saves nothing.
- That requests are read and replies written rightly, and that blocks nest as CIDR networks do.
- That each list has the most specific blocks, in order, and leaves out none that qualifies for it.
  Also that `maybe` is empty where all bounds are exact.
- That folding passes the store's 0.1% check, and that bounds are no wider than the limits on reports
  say, with or without `exclude`.
