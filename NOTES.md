# Notes

## What must always hold
1. No byte that an appliance was told is saved is lost or counted twice, by folding, merging, a crash
   or a retry with the same idempotency key and token, within README.md's limits on retries. It stays
   with its own customer, link and hour, so over whole hours the links' totals add up to the customer's.
2. Every true figure lies within its reported bounds. That's a block's traffic and growth, in `maybe` as
   in `blocks`, and with `exclude` it's what remains of them. It's also a link's total, peak and count of
   full minutes, which merging never changes.
3. A parent block is in `blocks` only if it still qualifies after its children there are subtracted. No
   block is in both `blocks` and `maybe`. No excluded block, and no block inside one, is in either.
4. A link's minute or hour takes bounded space, however many addresses it saw.
5. A customer's traffic is added only by its own appliances, and seen only by its own operators. The
   administrator can do neither, except by issuing a key.
6. One link's traffic never changes a report on another link.
7. A post that's refused changes no report.
8. `exclude` affects only the report that asks for it. Apart from `excluded`, that report depends on
   which addresses are excluded, and never on how they're written.
9. No request succeeds with part of its query unread, except on `/healthz`, and `exclude` on `/links`.
10. A report that has a running server to itself, apart from posts, gets its answer, or 504 once its two
    minutes are up. Posts are answered within a second meanwhile.

## Other rules

### Addresses and times
- An IPv4 address that's written as ::ffff:192.0.2.1 counts as IPv4. No block spans both families, so the
  widest are 0.0.0.0/0 and ::/0. `exclude`'s entries needn't cover ::ffff:0:0/96 to cover an IPv6 block
  around it, and excluding such a block excludes no IPv4 address.
- Minutes and hours are UTC's.

### Posts
- All the appliances that post to a link add to the same trees, so reports don't tell them apart.
- If a post's hour is already due to be merged, it goes into that hour's tree. A post is held only to the
  limit on bytes for the tree that it goes in, and a merge keeps every byte, even past the hour's limit.
- An idempotency key lasts `MAX_LATE_DAYS` and an hour, or seven days if that's more, and then eight days
  and an hour more, in case the clock jumps.
- A post to an unknown link is refused even if it has no counts.

### Reports
- A report is of the store as it was at one moment, between the request and its reply.
- A report on a period with 2^63 bytes or more, in the links that it covers, gets 422 `too_many_bytes`.
  Bytes that are surely excluded don't count. `/links` adds no links together, so it's refused only if
  one link has that many.
- The threshold is rounded up, and is at least 1.
- Growth is in bytes and not in rates, so periods of different lengths aren't scaled. They may overlap,
  or come in either order.
- `uncut` is sent even if all that the period cuts through is excluded.

### Customers, keys and links
- A customer can't be deleted.
- Revoking an appliance's key keeps what it posted. A post of its that's still on its way gets 401.
- The administrator's idempotency keys last as long as an appliance's. While one lasts, another request
  under it gets 409. So does a retry of a request that issued a key, since its token is shown only once.
- A link's speed can be changed, but not taken away. A link with none is listed without
  `bits_per_second`.

### Odd input
- An empty setting, such as `MAX_LATE_DAYS`, counts as not set.
- An empty `link` is a name that no customer has, in a post or in a query. A post's `"link": null`
  gets 400.
- An unknown name in a query is refused after 401 and 403, and before anything else that's wrong with
  the query, the body's fields or the IDs in the path. If there are several, `field` has the first.
- A `PUT` whose path ends before the link's name, or goes on past it, matches no route, so it gets 404
  and not 400. A speed of `8000.0` counts as a whole number.
