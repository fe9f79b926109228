# Reviews

## 2027-01-09, of c0ee070

Tried on the built server, with four cores. Nothing lost a byte, gave a false bound, or let a caller
see what isn't theirs.
- 20,000 `/heavy` and `/growth` reports on drawn traffic, and `/traffic` and `/links` too, against a
  separate model: both families, folded trees, late posts, cut periods, links and `exclude`.
- A real merge of 20 full links, with three writers, a reader, a `kill -9` and retries.
- Odd times, addresses, percents, names, JSON and idempotency keys, each kind of caller, totals near
  2^63, 60 of the largest posts at once, and a year of 20 busy links.
- Not tried: a full disk, a clock that's set back, and data from before there were links.

### Bugs

Bugs 1 and 2 use a year of 20 busy links. With `MAX_LATE_DAYS=400`, post 2,000 random IPv4 addresses,
of 1 to 1,000 bytes each, to each of 20 links for each of the last 8,760 hours. That took about two
minutes, and 4 GB.

1. **A long report gets 500 well inside its two minutes, even on an idle server.**
   - Input: `GET /heavy` for that year, without `link`, and with no other request under way.
   - Right: the report. README.md says that a report may take two minutes, lists this very one at
     50 s, and says that it takes "much over two years" not to finish.
   - Got: 500 `over_cpu`, "this needs more CPU time than a request's limit of 250 ms", after 67 to
     75 s, in six tries of six. So did the year with 20 excluded blocks (95 s), and `/growth` between
     two periods of 270 days (59 s). `/heavy` on 270 days passed in 62 s. While each link got a post
     every 5 s, the year passed 14 times, in 51 to 66 s, and failed once, at 68 s.
2. **A long report gets 503 if it's running about 70 s after the server starts.**
   - Input: start the server on that data, post one count, wait 30 s, and ask for that year's `/heavy`.
   - Right: the report, as above. The server was healthy, and had no other caller.
   - Got: 503 `unavailable`, "the request was interrupted", 70 to 71 s after the start, in two tries of
     two. It didn't come in a try where nothing was saved. On a month of 20 links, it ended 13 of 16
     reports that were running together, also about 70 s after the start. The log says that a read's
     state was replaced, or that "a compaction ended it after 10 s". I didn't see it later in a run,
     but the longest run that had long reports was 16 minutes.
3. **With `exclude`, bounds are wider than README.md allows.**
   - Input: one post of 1,000 bytes for each of 0.0.0.0, 0.16.0.0, 0.32.0.0 and so on, 4,096 in all.
     Ask `/traffic` for that minute and `block=0.0.0.0/0`, excluding the 20 addresses 1.0.0.0, 13.0.0.0,
     25.0.0.0 and so on to 229.0.0.0.
   - Right: README.md said that a block's bounds differ by at most 0.1% of the total, excluded traffic
     included, for each bit of its prefix. That's nothing for a /0, and 3.2% for any IPv4 block.
   - Got: 4,016,000 to 4,096,000, which is 2%. On an hour of 60 late posts, of 3,000 random addresses
     each, excluding 20 of the addresses gave 7.2%. The bounds were true. The promise may be what's
     wrong, so README.md now names this exception.

### For the owner to decide

README.md or NOTES.md names each of the first four, but they can cost more than those pages suggest.
- **Should excluding small blocks be able to raise the threshold 21 times?** In one minute, `default`
  gets 1,000,000 bytes for each of hosts 1 to 200 in each of 10.0.0.0/24 to 10.0.19.0/24, and `branch`
  gets 50,000 for each of 192.0.2.1 to 192.0.2.20. With `exclude=10.0.0.0/20,10.0.16.0/22`, the total
  is 1,000,000 and `/heavy` lists all 20 hosts. With the same addresses written as 20 /24s, the total
  is 1,000,000 to 21,000,000, and the threshold is 210,000. No host is then in either list, though
  each has exact bounds and 5% of the remaining traffic.
- **Should a backup with 90% still hide the hosts that `exclude` was added to find?** It does if its
  bytes are posted first. Each of 12 posts to one minute had 950 bytes for each of 3,000 random
  addresses, and 37,500 for each of four hosts, which is 1.25% of the rest. With the backup's
  324,000,000 bytes spread over the posts, all four were listed. With them all in the first post, none
  was in either list. Each had 0.125% of the whole, and README.md warns only of hosts under 0.1%.
- **Should a period that cuts through a busy minute hide the hosts of its whole minutes?** 192.0.2.1
  has 1,000,000 bytes in minute 0, and 192.0.2.9 has 5,000 in minute 1. From 30 s to 120 s, `blocks` is
  empty, and `maybe` has only 192.0.2.0/28. The reply does have `uncut`.
- **Should a wrong post be there for good?** An appliance that gets a new key, and retries a saved post
  under the same `Idempotency-Key`, is counted twice. One that fills 154 hours to their limit has
  `/links` refused, for all the customer's links, on any period that covers those hours.
- **Should an unknown name in a query be refused, as it is in a body?** No page says that it's ignored.
  `POST /traffic?link=branch` gets 200, and its bytes go to `default` for good. `/heavy` with
  `exlude=192.0.2.1` gets 200, and excludes nothing.

## 2027-01-09, of f6b3dc8

The code is that of the review above, so this one looked where that one didn't. It used the built
server, except that the clock and the full disk were tried in scenes, which run the real `main`.
- **Data from before links:** 1.1 GB that d2bc70c saved for six customers, with the first start cut off
  five times. 145 reports were unchanged, 1,200 `/links` replies were true, and 2,000 retries of old
  posts added nothing.
- **A clock** that's set back past a merge, that starts at 1970, and that jumps ahead.
- **A full disk** during a post, a retry, a merge, a restart and the first start on old data. Nothing
  was lost. A revocation gets 507 too, and the key works until it's sent again.
- **Each data file** cut short, emptied, removed or with a bit flipped, and the folder reached through a
  link, opened twice and replaced while in use. None gave a wrong figure, except a journal that was cut
  in half after a `kill -9`. That's taken for a torn write, so its later posts are gone, with a log line.
- **46 minutes of 240 busy links,** with 132,000 posts, reports throughout, and a real merge of them
  all. Every link's total was exact, and no post took over 0.2 s.
- 200 reports at once, a memory limit of 256 MB, `percent=0.1` on deep IPv6 trees, clustered IPv6
  addresses, repeated names in a query, and cut-off, chunked and pipelined posts.
- Not tried: a disk that's really full, and a run of over an hour.

### Bugs

1. **If the server's clock is wrong for a minute, a retry is counted twice, and the last day's minutes
   are merged early.** It takes a clock that's days ahead, so it should be rare.
   - Input, in a scene: at 09:00, post 8 bytes for that minute with an `Idempotency-Key`. Then
     `move_clock(8 * 24h)`, `wait(1m)`, `move_clock(-8 * 24h)` and `wait(10s)`. Ask `/heavy` for that
     minute, send the same post again with the same key and token, and ask for the hour.
   - Right: the host with exactly 8 bytes, and then a total of 8. The post is under two minutes old.
     README.md says that a retry within seven days is counted once, as does rule 1 in NOTES.md, and
     that minutes are merged a day after their hour ends. Neither says that the server's clock is
     trusted for these.
   - Got: for the minute, a total of 0 to 8 and no block. The retry got 200, and the hour's total was
     then exactly 16, for good. A clock that was two or six days ahead, or a year ahead for 5 s, merged
     the minutes but kept the key.

Bug 2 of the review above is still there, and needs neither a month's period nor several callers. A
`/growth` between two days of 20 links, which takes about 30 s, got that 503 at 82 s after the start.
It didn't come again in the next 45 minutes, in about 300 reports of 10 to 47 s.

### For the owner to decide

- **Should `/growth` miss a new host with 20% of the traffic, because the earlier period was large?**
  README.md warns of a lower bound under a quarter of the threshold. It doesn't say that the earlier
  period's error grows with its own total, while the threshold is a share of the later one's. In both
  cases below, every post has 1,000 bytes for each of 0.0.0.0, 0.16.0.0, 0.32.0.0 and so on, 4,096 in
  all. The later period is one post that adds 1,024,000 bytes for 203.0.113.7, which is 20 times the
  threshold, and that host had none before.
  - The earlier period is the minute before, whose post adds a backup of 4,096,000,000 bytes for
    198.51.100.1. Both lists are empty. With `exclude=198.51.100.1`, only 0.0.0.0/0 is listed. With a
    backup a tenth that size, the host is listed.
  - The earlier period is the 27 days before, with a post each hour and no backup. Both lists are empty.
    Against seven days, the host is named.
