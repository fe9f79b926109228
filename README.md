# Heavy Traffic by Prefix

This HTTP service shows an appliance builder's customers what fills their network links, without keeping
every connection. Appliances post byte counts by IPv4 or IPv6 address. A customer's operators can then
ask which link was full and when, which addresses had most of the traffic, and which grew most.

- A **link** is one of a customer's network lines, which has a name and may have a speed.
- A **block** is all the addresses that share their leading bits, which are its prefix. For example,
  192.0.2.0/24 has the 256 addresses that share 24 bits, and 192.0.2.1/32 is one host.
- A **tree** holds one link's traffic for one minute, in at most 2,000 blocks. When there are more, light
  ones are **folded** into a block around them. A day after an hour ends, its minutes' trees are
  **merged** into one, and only their totals are kept apart.
- Folding and merging lose detail but no bytes. So each figure has **bounds**, `at_least` and `at_most`,
  and the truth lies between them.

## Finding the heavy blocks

Build and start the server. These examples need Bash, curl and Python.

    stet build
    export ADMIN=$(python3 -c 'import secrets; print(secrets.token_hex(24))')
    ADMIN_TOKENS=root:$ADMIN tmp/main &
    curl -s --retry 5 --retry-connrefused 127.0.0.1:8080/healthz

As the administrator, add a customer, with a key for an appliance and one for an operator:

    call() { curl -s -H "Authorization: Bearer $1" "127.0.0.1:8080$2" "${@:3}"; }
    field() { python3 -c "import json, sys; print(json.load(sys.stdin)['$1'])"; }
    ID=$(call $ADMIN /customers --json '{"name": "Acme"}' | field id)
    BOX=$(call $ADMIN /customers/$ID/keys --json '{"name": "edge", "role": "appliance"}' | field token)
    ANN=$(call $ADMIN /customers/$ID/keys --json '{"name": "Ann", "role": "operator"}' | field token)

Post some traffic, and ask which blocks had a tenth of it:

    HOUR=$(date -u +%Y-%m-%dT%H)
    call $BOX /traffic -H 'Idempotency-Key: post-1' --json '{"time": "'$HOUR':00:00Z",
      "counts": [{"address": "192.0.2.1", "bytes": 880}, {"address": "192.0.2.2", "bytes": 60},
                 {"address": "192.0.2.200", "bytes": 60}]}'
    call $ANN "/heavy?from=$HOUR:00:00Z&to=$HOUR:01:00Z&percent=10"

The reply is this, with your own date and hour. The /24 is listed because it still has a tenth without
the host that's listed inside it.

```json
{"period": {"from": "2027-01-05T09:00:00.000Z", "to": "2027-01-05T09:01:00.000Z",
            "total": {"at_least": 1000, "at_most": 1000}},
 "threshold": 100,
 "blocks": [
   {"block": "192.0.2.1/32", "bytes": {"at_least": 880, "at_most": 880},
    "without_children": {"at_least": 880, "at_most": 880}},
   {"block": "192.0.2.0/24", "bytes": {"at_least": 1000, "at_most": 1000},
    "without_children": {"at_least": 120, "at_most": 120}}],
 "maybe": []}
```

## Finding a full link, and what filled it

That post went to the link `default`, which every customer has. Make a 20 Mbit/s link, fill it for a
minute, and ask which link was full:

    call $ADMIN /customers/$ID/links/branch-in -X PUT --json '{"bits_per_second": 20000000}'
    call $BOX /traffic -H 'Idempotency-Key: post-2' --json '{"time": "'$HOUR':05:00Z",
      "link": "branch-in", "counts": [{"address": "203.0.113.7", "bytes": 140000000},
                                      {"address": "192.0.2.1", "bytes": 1000000}]}'
    call $ANN "/links?from=$HOUR:00:00Z&to=$HOUR:30:00Z"

In the reply, `branch-in` has that minute in `full_periods`. The first request below shows that
203.0.113.7 filled it. If that's a backup that you know of, the second leaves it out, and lists 192.0.2.1.

    call $ANN "/heavy?link=branch-in&from=$HOUR:05:00Z&to=$HOUR:06:00Z"
    call $ANN "/heavy?link=branch-in&from=$HOUR:05:00Z&to=$HOUR:06:00Z&exclude=203.0.113.0/24"

## Settings

| Variable | Default | What it sets |
|-|-|-|
| `HOST`, `PORT` | 127.0.0.1, 8080 | Where the server listens |
| `DATA` | data | The folder for its data |
| `ADMIN_TOKENS` | | The administrator's `name:token` pairs, separated by commas |
| `MAX_LATE_DAYS` | 30 | How many days old a post may be. The server starts only if it's a whole number from 1 to 36500 |

## Routes

| Who | Route | What it does |
|-|-|-|
| Appliance | `POST /traffic` | Adds `counts` to the minute that `time` is in, on `link` |
| Operator | `GET /heavy?from&to&percent&link&exclude` | Lists the heavy blocks |
| Operator | `GET /growth?before_from&before_to&after_from&after_to&percent&link&exclude` | Lists the blocks that grew most |
| Operator | `GET /traffic?from&to&block&link&exclude` | Gives the bounds for any one block or address |
| Operator | `GET /links?from&to` | Says how busy each link was |
| Administrator | `POST /customers`, `GET /customers` | Adds and lists customers |
| Administrator | `POST /customers/ID/keys`, `GET /customers/ID/keys` | Issues and lists keys. A token is shown only once |
| Administrator | `DELETE /customers/ID/keys/KEY_ID` | Revokes a key |
| Administrator | `PUT /customers/ID/links/NAME`, `GET /customers/ID/links` | Makes a link or sets its speed, and lists links by name |
| Anyone | `GET /healthz` | Says whether the server is ready |

Times are RFC 3339, and in a query the `+` of `+08:00` is written `%2B`. A period includes its start and
not its end. The lists of customers and keys have 200 items a page, so pass a reply's `next` as `cursor`.

A name that a route doesn't take, in a query or a body, gets 400 `unknown_name`, with that name in
`field`. That's so with an empty value too, and case matters. The exceptions are that `/healthz` ignores
its query, and `/links` ignores `exclude`.

### Posts

- **Posts add up, and a saved one can't be removed.** So send each with its own `Idempotency-Key`, and a
  [retry](#retries) adds nothing. A refused post may be corrected and sent again under the same key.
- **Post at least once a minute,** and as often as you like. A post that covers five minutes makes one
  look full and four look idle.
- A post may have 10 MiB, and 100,000 counts of up to 10^13 bytes. A link's minute holds 10^15 bytes, and
  its hour 60 times that. A post that doesn't fit is refused whole, with 422 `too_many_bytes`.
- Its `time` may be from `MAX_LATE_DAYS` days of 24 hours before the server's clock to an hour after it.
  Any other gets 422 `time_too_old` or `time_in_future`. What's stored is reported however old it is.

### Links

- **Make each direction of a line its own link.** Two that are added together can look full when neither
  is. Any of a customer's appliances may post to any of its links.
- A name is 1 to 40 lowercase ASCII letters, digits or hyphens, and `bits_per_second` is a whole number
  from 1 to 10^14. `default` has no speed until one is set. Links can't be removed, and a customer may
  have 20, counting `default`. Another gets 422 `too_many_links`.
- A report without `link` covers all links together. With it, the report is what a customer with only
  that link's posts would get, with `link` added. A name that the customer doesn't have gets
  `unknown_link`, with 422 for a post and 404 for a report.
- `/links` takes whole minutes, in order, or else replies 400 `bad_period`. `bytes` is a link's total, and
  `peak` is the bytes in its busiest minute. `peak_at` is the earliest minute with the largest lower
  bound, and is left out if that's 0.
- A minute is full if it has at least 90% of what the link's present speed carries. A link with a speed
  has `full_minutes`, and `full_periods`, which are the ten longest runs of surely full minutes, clipped
  to the period. The longest comes first, and the earliest on a tie. All of `/links` stays exact after a
  merge, and for late posts.

### Heavy and grown blocks

- **The `threshold`** is `percent` of the upper bound on the period's total, or for growth, on the `after`
  period's. `percent` is from 0.1 to 100, with two places at most, and is 1 by default.
- **A block is in `blocks`** if it surely has the threshold, or surely gained it, without that list's
  blocks inside it. The list is sorted by that lower bound, largest first, and then by address.
- **Any other block is in `maybe`** if, without the blocks of either list inside it, its upper bound
  reaches the threshold and its lower bound reaches a quarter of it. Those bounds are its
  `without_children` or `growth_without_children`, and its other figures are about the whole block. The
  list has the same fields and order as `blocks`, and is empty where all bounds are exact.
- **`exclude`** has 1 to 20 blocks or addresses, separated by commas, and anything else gets 400. They may
  repeat or overlap, and entries that cover a block between them exclude that block. Every figure and
  threshold is then about the remaining traffic. An excluded block, or one inside it, is never listed,
  and `/traffic` gives it 0. The reply's `excluded` has the entries in the order given.

## Limits

### How close reports are

Bounds are always true, but they can be too wide for a heavy host to be listed. If its lower bound is
under a quarter of the threshold, it's in neither list, though `/traffic` still gives its bounds. Below,
the total includes any excluded traffic.

- **A block's bounds** differ by at most 0.1% of the total for each bit of its prefix, over whole stored
  minutes and hours. That's 3.2% for an IPv4 address and 12.8% for an IPv6 one, though trials gave 1.4% at
  most. With `exclude`, allow 0.125% for each bit.
- **A minute or merged hour that a period cuts through** counts toward upper bounds only. So half of an
  old hour lists nothing, and a busy minute that's cut can raise the threshold enough to hide the hosts
  of the whole ones. The reply's period then has `uncut`, which is the period to ask for instead.
- **A block that contains excluded ones has wider bounds,** since bytes that were folded between them
  count toward upper bounds only. Each excluded block adds at most 0.1% of the total for each bit by which
  its prefix is longer. The report's `total` widens as a /0 does, which raises the threshold. Twenty IPv4
  addresses could add 64% to it, and added up to 7% in trials.
- **Excluding can't bring back what was folded away.** A tree is folded by its whole total, so a host with
  under 0.1% of that may be lost among its neighbors. So may a larger one, if a backup was posted first
  and each of the host's later posts was too small by itself.
- **`/growth` can miss a new host when the earlier period is far larger,** even one with 20% of the later
  traffic, and even with `exclude`. The earlier period's error grows with its own total. `/heavy` on the
  later period finds the host.

### Retries

A retry with the same key and token gets its receipt for as long as its `time` would be accepted, and for
seven days at least. After that it gets its receipt or `time_too_old`. But in these cases it can be
counted again, for good:

- It has a new token, or no key. So let an appliance finish its retries before you replace its token.
- The server's clock has been over eight days ahead, even for a minute, or is set back after the key has
  expired. Such a jump can also make a retry get `time_too_old` in place of its receipt.
- `MAX_LATE_DAYS` was raised after the post was saved, since that doesn't lengthen its key. Raise it, as
  to load old history, only when no appliance is still retrying an old post.
- It comes after 31 years, which is the longest that any key lasts.
- It comes after seven days, and the post was saved by an earlier build, which kept keys only that long.

A clock that's ahead also merges minutes early, and putting it right doesn't undo that. No byte is lost.

### Disk and time

**Hours are kept for good,** so the disk keeps growing. **There's no quota,** and all customers share the
disk, the cores and the memory. With every tree full, a year of 20 links took 4.7 GB for IPv4 and 11 GB for
IPv6, in under 170 MB of memory. Reports that end at the present took about this long:

| Report | An hour | A day | A month | A year |
|-|-|-|-|-|
| `/links` | 0.01 s | 0.01 s | 0.01 s | 0.1 s |
| `/heavy` on one link | 0.02 s | 0.4 s | 0.5 s | 2 s |
| `/heavy` on all 20 together | 0.3 s | 7 s | 9 s | 50 s |

`/growth` takes as long as two reports, and excluding 20 blocks adds about a third.

- **A report that isn't done in two minutes gets 504,** as one on much over two years of 20 busy links
  will. Posts are still answered within a second meanwhile.
- The store compacts its files a minute after a start and every eight hours, and a report that's running
  then may have to begin again. So if one that usually takes over a minute gets 504, ask again.
- Reports share the cores. Of 100 at once that took 4 s each alone, about half got 504 on four cores.
- A damaged file, or a disk that fails or hangs, gives 500, and a shutdown gives 503. A server that runs
  short of memory or of room for requests may send 503 or 507.

### Upgrading from a build without links

The old data belongs to `default`. The first start reads it all before it serves, which took about a second
for a busy customer's year, and an older build can't open it after that. Bytes that were already in a
merged hour have no known minute. So in `/links`, each minute of that hour may have none or all of them,
and they count toward the lower bound of `bytes` only if the whole hour is in the period.

## What's proved, and what's only tested

### Proved

These hold unless a call is stopped by a panic or a limit.

- **The stored trees stay true.** For every period and block, on one link or all of a customer's, and
  whatever is excluded, what was posted lies within the bounds that the trees allow. That holds of a new
  store, and after each post and merge. No route or job can change the trees except to add a post or to
  widen their bounds, and none stores a tree of over 2,000 blocks.
- **Every figure in `/heavy`, `/growth` and `/traffic` is true** of such trees, or with `exclude`, of the
  remaining traffic. No block is in both lists, and `/traffic` gives 0 for a block that's excluded.
- **No byte is lost.** Folding and merging keep the total, and the total that's reported for whole hours,
  without `exclude`, is exactly what was posted.
- **In `/links`, a link's total, peak and count of full minutes are true,** and are exact unless the period
  meets an hour that was merged before there were links. Once the first start is over, no route or job
  can change a minute's total except to add a post to it.
- **A post's summary is true of its counts,** and goes in its own link's minute, or its hour if it's late.
  A merge removes all of one link's minutes in one hour, and no others.
- **The check on a post's time lets through just the times from the limit on lateness to an hour ahead.**
  A post that's refused for its time, its link or its bytes changes no tree and no minute's total.
- **The trees refuse only what doesn't fit.** That's a post that would pass its minute's or hour's limit,
  or a period that doesn't end after it starts or may have 2^63 bytes.
- **`/heavy`, `/growth` and `/traffic` don't depend on any other customer's trees,** or with `link`, on any
  other link's. Nor do the trees' refusals.
- **`exclude`'s entries, once joined into wider blocks, exclude just the addresses that they name.**
- **No route but `/healthz` succeeds, or makes its write, before it has checked its query's names.**

The proofs start from a request that has been read and a caller whose customer is known, and end before a
reply becomes JSON. They trust the store, that this program saved the data, that a customer's ID has no
slash, and each report's short handler, which looks up the links. They also trust the code that makes and
names blocks and says which are inside which (src/block.stet, and `is_below` in src/heavy.stet).

They say nothing of crashes or retries, or of whether and how soon a call gets an answer. They'd allow
bounds on a block that are true but wide, and lists that leave blocks out. They'd also allow a new route
that makes up a post, a clock or a limit on lateness, or a job that merges an hour early.

### Checked on every call

Each report checks that every block qualifies for its list. Given that, it's proved that the block truly
has the threshold without its children, or in `maybe` a quarter of it, and that it isn't excluded. It's
also proved that the threshold is at least `percent` of the true total, though it can be many times that
where the total isn't exact.

The store checks each change for these rules:
- No tree loses bytes, except a minute to the same link's tree for the same hour.
- Only an appliance adds bytes, and only to a link that its own customer has.
- No more than 0.1% of a tree's total is folded into any one block.
- Only the administrator changes customers, keys and links. No link is removed, and no customer has over 20.

### Only tested

- A crash or a retry neither loses nor repeats a post, and a retry gets its receipt for as long as is
  promised. The upgrade works out the minutes' totals rightly, even through a crash.
- A key signs in as its own customer and role, and saves nothing once it's revoked. A post's reply and the
  administrator's lists don't depend on other customers' traffic.
- Each list has the most specific blocks, in order, and leaves out none that qualifies. Folding passes the
  store's check, and bounds are no wider than the limits above.
- `/links` lists every link, with the right `peak_at` and `full_periods`, and the links' totals add up to
  the customer's. A link's reports are those of a customer with only its posts.
- Every block that `exclude`'s entries cover between them is found, so a report doesn't depend on how
  they're written. Excluding changes no later report, and the compiler checks that a report saves nothing.
- A report outlasts a compaction, and gets 504 only after two minutes. Posts are prompt meanwhile.
- Requests are read and replies written rightly, including `uncut`, and blocks nest as CIDR networks do.
  The right query names, links, periods and sizes are refused, and no refused post changes a report.
- The limit on lateness is `MAX_LATE_DAYS`, an hour is merged a day after it ends, and an appliance isn't
  shut out for posting every five seconds for a week.
