# Notes

## Open questions
- Is it enough that a key lasts 31 years at most? That's the store's limit, though `MAX_LATE_DAYS` may
  be 100 years. And a key that an earlier build saved still lasts seven days, since the store can't
  lengthen it. README.md gives both as limits.

## What must always hold
1. No byte that an appliance was told is saved is lost or counted twice, by folding, merging, a
   crash or a retry with the same idempotency key and token, however late that comes, within
   README.md's limits on retries. Nor does it move to another customer, or to another time than its
   own hour.
2. A block's true traffic, and its true growth, always lie within the reported bounds, in `maybe` as
   in `blocks`. With `exclude`, that's its remaining traffic.
3. A parent block is in `blocks` only if it still qualifies after its children there are subtracted.
4. A link's minute or hour takes bounded space, however many addresses it saw.
5. A customer's traffic is added only by its own appliances, and seen only by its own operators.
6. No block is in both `blocks` and `maybe`.
7. A post that's refused changes no report.
8. Every saved byte stays in the one link that it was posted to. Over whole hours, the links' totals
   add up to the customer's.
9. One link's traffic never changes a report on another link.
10. A link's true total, peak and count of full minutes always lie within their bounds, and merging
    changes none of these.
11. No excluded block, and no block inside one, is ever in `blocks` or `maybe`.
12. Excluding changes nothing that's stored, and no report that doesn't ask for it.
13. No request succeeds with part of its query unread, except on `/healthz`, and `exclude` on `/links`.
14. Apart from `excluded`, a report depends on which addresses are excluded, and never on how they're
    written.
15. A report that has a running server to itself, apart from posts, gets its answer, or 504 once its two
    minutes are up. Posts are answered within a second meanwhile.

## Other rules
- A report is of the store as it was at one moment, between the request and its reply.
- Hours are kept for good. "Bounded space" is for each minute and hour of each link.
- A minute or hour that a period cuts through counts toward upper bounds only, except in `/links`.
- `Idempotency-Key` is optional, and a retry without one counts twice.
- The administrator's idempotency keys last as long as an appliance's. While a key lasts, another
  request under it gets 409.
- A saved post can't be removed.
- There's no quota on a customer's disk or reports.
- The limit on an hour's bytes needn't be exact. A post is checked only against the tree that it goes
  in, and a merge keeps every byte, even if that takes the hour over the limit.
- The administrator makes customers, and issues their keys.
- An IPv4 address that's written as ::ffff:192.0.2.1 counts as IPv4. No block spans both families,
  so the widest are 0.0.0.0/0 and ::/0.
- All the appliances that post to a link add to the same trees, so reports don't tell them apart.
- Minutes and hours are UTC's. A post belongs to its whole minute, whatever its seconds are.
- An appliance may post as often as it likes, each time with a new idempotency key.
- If a post's hour is already due to be merged, it goes into that hour's tree, and is held only to the
  hour's limit. `/links` still counts it in its own minute.
- A post that would take its link's minute past 10^15 bytes, or its hour past 60 times that, is refused
  whole, with 422 `too_many_bytes`. So is a report on a period with 2^63 bytes or more, in the links
  that it covers, not counting those that are surely excluded. `/links` adds no links together, so
  it's refused only if one link has that many.
- If a period's total isn't exact, the threshold is a share of its upper bound. It's rounded up.
- Growth is in bytes and not in rates, so periods of different lengths aren't scaled. They may
  overlap, or come in either order.
- Revoking an appliance's key keeps what it posted. A post of its that's still on its way gets 401.
- A customer can't be deleted.
- The administrator can't read or post traffic, except by issuing a key.
- An empty `MAX_LATE_DAYS` counts as not set, as with the other settings.
- An empty `link` is a name that no customer has, in a post or in a query. A post's `"link": null`
  gets 400.
- An unknown name in a query is refused after 401 and 403, and before anything else that's wrong with
  the query, the body's fields or the IDs in the path. If there are several, `field` has the first.
- A post to an unknown link is refused even if it has no counts.
- A link's speed can be changed, but not taken away. A link with none is listed without
  `bits_per_second`.
- A `PUT` whose path ends before the link's name, or goes on past it, matches no route, so it gets 404
  and not 400. A speed of `8000.0` counts as a whole number.
- Bytes that were folded into a block around an excluded one may or may not remain, so they count
  toward upper bounds only, even in `total`.
- Entries needn't cover ::ffff:0:0/96 to cover an IPv6 block around it, since its addresses count as
  IPv4. Excluding such a block excludes no IPv4 address.
- `uncut` doesn't depend on `exclude`. It's sent even if all that the period cuts through is excluded.
