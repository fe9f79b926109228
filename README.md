# Heavy Traffic by Prefix

An HTTP service that summarizes network traffic in bounded space, and reports the most specific
address blocks that are responsible for the load.

Appliances post byte counts by IPv4 or IPv6 address. For each customer and minute, the service keeps
a tree of at most 2,000 blocks, and folds light branches into their parents when there are more. A
day after an hour ends, its minutes are merged into one such tree. Operators get the heavy blocks of
any period, and the blocks that grew most between two. Each figure comes with bounds.

## Running it

    stet build
    export ADMIN=$(python3 -c 'import secrets; print(secrets.token_hex(24))')
    ADMIN_TOKENS=root:$ADMIN tmp/main &
    curl -s --retry 5 --retry-connrefused 127.0.0.1:8080/healthz

It listens on `HOST` and `PORT` (127.0.0.1:8080), and keeps its data in the folder `DATA` (data).
`ADMIN_TOKENS` has `name:token` pairs, separated by commas. `MAX_LATE_DAYS` (30) is how many days old
a post may be. Raise it to load old history. It's a whole number from 1 to 36500, and with any other
value the server doesn't start.

The administrator makes customers. Add one, with a key for an appliance and one for an operator:

    call() { curl -s -H "Authorization: Bearer $1" "127.0.0.1:8080$2" "${@:3}"; }
    field() { python3 -c "import json, sys; print(json.load(sys.stdin)['$1'])"; }
    ID=$(call $ADMIN /customers --json '{"name": "Acme"}' | field id)
    BOX=$(call $ADMIN /customers/$ID/keys --json '{"name": "edge", "role": "appliance"}' | field token)
    ANN=$(call $ADMIN /customers/$ID/keys --json '{"name": "Ann", "role": "operator"}' | field token)

Post some traffic, and ask which blocks had a tenth of it:

    HOUR=$(date -u +%Y-%m-%dT%H)
    call $BOX /traffic -H 'Idempotency-Key: post-1' --json '{"time": "'$HOUR':00:00Z",
      "counts": [{"address": "192.0.2.1", "bytes": 880}, {"address": "192.0.2.2", "bytes": 60},
                 {"address": "192.0.2.200", "bytes": 60}]}'
    call $ANN "/heavy?from=$HOUR:00:00Z&to=$HOUR:01:00Z&percent=10"

The reply is this, with your own date and hour:

```json
{"period": {"from": "2027-01-05T09:00:00.000Z", "to": "2027-01-05T09:01:00.000Z",
            "total": {"at_least": 1000, "at_most": 1000}},
 "threshold": 100,
 "blocks": [
   {"block": "192.0.2.1/32", "bytes": {"at_least": 880, "at_most": 880},
    "without_children": {"at_least": 880, "at_most": 880}},
   {"block": "192.0.2.0/24", "bytes": {"at_least": 1000, "at_most": 1000},
    "without_children": {"at_least": 120, "at_most": 120}}],
 "maybe": []}
```

## Routes

| Who | Route | What it does |
|-|-|-|
| Appliance | `POST /traffic` | Adds `counts` to the minute that `time` is in |
| Operator | `GET /heavy?from&to&percent` | Lists the heavy blocks, and those that may be |
| Operator | `GET /growth?before_from&before_to&after_from&after_to&percent` | Lists the blocks that grew most, and those that may have |
| Operator | `GET /traffic?from&to&block` | Gives the bounds for any one block or address |
| Administrator | `POST /customers`, `GET /customers` | Adds and lists customers |
| Administrator | `POST /customers/ID/keys`, `GET /customers/ID/keys` | Issues and lists keys. A token is shown only once |
| Administrator | `DELETE /customers/ID/keys/KEY_ID` | Revokes a key |
| Anyone | `GET /healthz` | Says whether the server is ready |

- **Posts add up, and a saved one can't be removed,** so send each with its own `Idempotency-Key`. A
  retry with the same key and token within seven days is counted once. The key is optional, but a retry
  without one counts twice. A post may have 10 MiB, and 100,000 counts of up to 10^13 bytes.
- **A post's `time`** may be up to 30 days (`MAX_LATE_DAYS`), of 24 hours each, before the server's
  clock, and up to an hour after it. Any other gets 422, with `time_too_old` or `time_in_future`, and
  nothing is saved. A refused post may be corrected and sent again under the same key. A retry of a
  saved post gets its receipt even if its time has since become too old, and what's stored is
  reported however old it is.
- **Times** are RFC 3339. In a query, write the `+` of `+08:00` as `%2B`. A period includes its start
  and not its end.
- **A block is in `blocks`** if it surely has `threshold` bytes without that list's blocks inside it,
  or for growth, surely gained that many. The threshold is `percent` of the period's total, or for
  growth, of the `after` period's. It's from 0.1 to 100, and 1 by default. The list is sorted by that
  same lower bound, largest first, and then by address.
- **Any other block is in `maybe`** if, without the blocks of either list inside it, its upper bound
  reaches the threshold and its lower bound reaches a quarter of it. Those bounds are its
  `without_children` or `growth_without_children`, and its other figures are about the whole block.
  The list has the same fields and order as `blocks`, and nothing in it is subtracted from the figures
  there. It's empty where all bounds are exact. **A heavy block whose lower bound is under a quarter
  of the threshold is still in neither list.** `GET /traffic` gives its bounds, if you know its address.
- **If a period cuts through a stored minute or hour,** that one counts toward upper bounds only, so
  half of an old hour lists nothing. The reply's period then has `uncut`, which is the period to ask
  for to avoid that.
- **The administrator's lists** have 200 items a page. Pass a reply's `next` as `?cursor=`.

**Hours are kept for good,** so it's each minute and hour that takes bounded space, and the disk keeps
growing. With every tree full, a customer's year took 0.5 GB for IPv4 and 0.8 GB for IPv6. A report on
a day then took 0.6 s, one on a year 5 s, and one on five years 18 s, in about 120 MB of memory. A
report may take two minutes. **There's no quota** on a customer's disk or reports, and all customers
share the disk, the cores and the memory.

## What's proved, and what isn't

Proved, unless a call is stopped by a panic or a limit:
- **The stored trees stay true.** For every customer, period and block, what was posted lies between
  the least and the most that the trees allow. That holds of a new store, and after each post and
  each merge. No route or job can change the trees except to add a post or to widen their bounds.
- **Every figure in a report is true** of such trees, in `blocks` and in `maybe`: the total, a block's
  traffic with and without its listed children, and its growth. That allows for a period that cuts
  through a tree's time.
- **No block is in both lists.**
- **No byte is lost.** Folding and merging keep the total, and the total that's reported for whole
  hours is exactly what was posted.
- **A post's summary is true of its counts,** and goes in its own customer's minute, or in its hour
  if it's late. A merge removes all of one hour's minutes, and no others.
- **A post is saved only if its time is near the server's clock:** no more than the limit before it,
  or an hour after. The change that saves it refuses no time in between.
- **A post that's refused for its time or its bytes leaves the trees as they were.**
- **The trees refuse only what doesn't fit.** They refuse a post only if its minute or hour is full,
  and a report only if a period doesn't end after it starts, or has 2^63 bytes. The server can still
  refuse either, as for a full disk, a time limit or one of the checks below.
- **A report doesn't depend on any other customer's trees,** and nor does its refusal. That says
  nothing of how long it takes.
- **No route or job stores a tree of over 2,000 nodes.**

Where the proofs stop:
- They trust the store's tables, and that the data on disk was saved by this program.
- They start from a request that has been read, and a caller whose customer is known. They end at a
  reply's fields, before those become JSON. They take each report's one-line handler on trust.
- They trust the code that turns addresses into blocks, names blocks, and says which are inside
  which (src/block.stet).
- They're about one change at a time, so they say nothing of crashes or retries.
- They'd allow bounds on a block that are true but wide, and lists that leave blocks out.
- They'd allow a new route that makes up a post, a clock or a limit on lateness, or a job that merges
  an hour early.

Checked at run time:
- On every report, each block is checked to qualify for its list without its listed children. It's
  proved that one which passes truly has the threshold, or in `maybe` a quarter of it, and that the
  threshold is at least its share of the true total.
- On every change, the store checks that:
  - no tree loses bytes, except a minute to the same customer's tree for the same hour
  - only an appliance adds bytes, and only for its own customer
  - no folded node has over 0.1% of its tree's total
  - only the administrator changes customers and keys

Only tested:
- That a crash or a retry neither loses nor repeats a post, and that a retry is known for seven days.
- That an appliance isn't shut out for posting often, which is tried with a week of one every 5 s.
- That a key signs in as its own customer and role, and saves nothing once it's revoked. Also that
  a post's reply and the administrator's lists don't depend on other customers' traffic.
- That an hour is merged a day after it ends, the limits on a post's size, and `uncut`.
- That the limit on lateness is 30 days or `MAX_LATE_DAYS`, and that a retry outlasts it. Also that a
  post that's refused for any other reason changes no report.
- That requests are read and replies written rightly, and that blocks nest as CIDR networks do.
- That each list has the most specific blocks, in order, and leaves out none that qualifies for it.
  Also that `maybe` is empty where all bounds are exact.
- That folding passes the store's check on heavy nodes, and that the bounds are tight. Over whole
  stored minutes and hours, a block's bounds differ by at most 0.1% of the total for each bit of its
  prefix, which is 3.2% for an IPv4 address and 12.8% for an IPv6 one. In trials it was under 1% for
  evenly spread addresses, and up to 1.4% when a burst came first.
