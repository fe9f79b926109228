# Heavy Traffic by Prefix

An HTTP service that summarizes network traffic in bounded space, and reports the most specific
address blocks that are responsible for the load.

Appliances post byte counts by IPv4 or IPv6 address. For each customer and minute, the service keeps
a tree of at most 2,000 blocks, and folds light branches into their parents when there are more. A
day after an hour ends, its minutes are merged into one such tree. Operators get the heavy blocks of
any period, and the blocks that grew most between two. Each figure comes with bounds.

## Running it

    stet build
    export ADMIN=$(python3 -c 'import secrets; print(secrets.token_hex(24))')
    ADMIN_TOKENS=root:$ADMIN tmp/main &

It listens on `HOST` and `PORT` (127.0.0.1:8080), and keeps its data in the folder `DATA` (data).
`ADMIN_TOKENS` has `name:token` pairs, separated by commas.

Add a customer, with a key for an appliance and one for an operator:

    call() { curl -s -H "Authorization: Bearer $1" "127.0.0.1:8080$2" "${@:3}"; }
    field() { python3 -c "import json, sys; print(json.load(sys.stdin)['$1'])"; }
    ID=$(call $ADMIN /customers --json '{"name": "Acme"}' | field id)
    BOX=$(call $ADMIN /customers/$ID/keys --json '{"name": "edge", "role": "appliance"}' | field token)
    ANN=$(call $ADMIN /customers/$ID/keys --json '{"name": "Ann", "role": "operator"}' | field token)

Post some traffic, and ask which blocks had a tenth of it:

    call $BOX /traffic -H 'Idempotency-Key: post-1' --json '{"time": "2027-01-05T09:00:00Z",
      "counts": [{"address": "192.0.2.1", "bytes": 880}, {"address": "192.0.2.2", "bytes": 60},
                 {"address": "192.0.2.200", "bytes": 60}]}'
    call $ANN '/heavy?from=2027-01-05T09:00:00Z&to=2027-01-05T10:00:00Z&percent=10'

```json
{"period": {"from": "2027-01-05T09:00:00.000Z", "to": "2027-01-05T10:00:00.000Z",
            "total": {"at_least": 1000, "at_most": 1000}},
 "threshold": 100,
 "blocks": [
   {"block": "192.0.2.1/32", "bytes": {"at_least": 880, "at_most": 880},
    "without_children": {"at_least": 880, "at_most": 880}},
   {"block": "192.0.2.0/24", "bytes": {"at_least": 1000, "at_most": 1000},
    "without_children": {"at_least": 120, "at_most": 120}}]}
```

## Routes

| Who | Route | What it does |
|-|-|-|
| Appliance | `POST /traffic` | Adds `counts` to the minute that `time` is in |
| Operator | `GET /heavy?from&to&percent` | Lists the heavy blocks |
| Operator | `GET /growth?before_from&before_to&after_from&after_to&percent` | Lists the blocks that grew most |
| Operator | `GET /traffic?from&to&block` | Gives the bounds for any one block or address |
| Administrator | `POST /customers`, `GET /customers` | Adds and lists customers |
| Administrator | `POST /customers/ID/keys`, `GET /customers/ID/keys` | Issues and lists keys. A token is shown only once |
| Administrator | `DELETE /customers/ID/keys/KEY_ID` | Revokes a key |
| Anyone | `GET /healthz` | Says whether the server is ready |

- **Posts add up,** so send each with its own `Idempotency-Key`. A retry with the same key and token
  within seven days is counted once. A post may have 10 MiB, and 100,000 counts of up to 10^13 bytes.
- **Times** are RFC 3339. In a query, write the `+` of `+08:00` as `%2B`. A period includes its start
  and not its end.
- **A block is listed** if it surely has `threshold` bytes without the listed blocks inside it, or
  for growth, surely gained that many. The threshold is `percent` of the period's total, or for
  growth, of the `after` period's. It's from 0.1 to 100, and 1 by default. The list is sorted by that
  same figure, largest first.
- **If a period cuts through a stored minute or hour,** that one counts toward upper bounds only, so
  half of an old hour lists nothing. The reply's period then has `uncut`, which is the period to ask
  for to avoid that.
- **The administrator's lists** have 200 items a page. Pass a reply's `next` as `?cursor=`.

An hour's tree takes some tens of KB at most. With every tree full, a report on a day took 0.6 s,
one on a year 5 s, and one on five years 18 s, in about 120 MB of memory. A report may take two minutes.

## What's proved, and what isn't

Proved, for calls that return:
- Folding a tree and merging two keep the total. A post raises the stored total by just its bytes,
  and merging minutes into an hour doesn't change it. That trusts the store's tables.
- After any folds and merges of trees, a block's true traffic lies within the bounds that are worked
  out from them, with or without its listed children, and so does its true growth. That allows for a
  period that cuts through a tree's time.
- A folded tree has at most twice its resolution in nodes, which is 2,000 for a stored one.

Checked at run time:
- On every report, each listed block is checked to qualify without its listed children. It's proved
  that one which passes truly does.
- On every change, the store checks that the total never goes down, that only an appliance raises
  it, and only for its own customer, that stored trees are within their size, and that only the
  administrator changes customers and keys.

Only tested:
- That a post goes in the right minute or hour, that a merge and a report read the right trees, that
  a report knows which of them its period cuts through, and that replies show the right figures.
- That blocks nest as CIDR networks do, which the proofs take as the meaning of "in a block".
- That the blocks listed are the most specific, in order, and none that surely qualifies is left out.
- That the bounds are tight. No folded node has over 0.1% of its tree's total, so over whole stored
  minutes and hours, a block's bounds differ by at most that for each bit of its prefix. For random
  addresses it's under 1% in all.
- That a crash or a retry neither loses nor repeats a post, and that customers are kept apart.
