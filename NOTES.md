# Notes

## Open questions
None.

## What must always hold
1. No byte that an appliance was told is saved is lost or counted twice, by folding, merging, a
   crash or a retry with the same idempotency key. Nor does it move to another customer, or to
   another time than its own hour.
2. A block's true traffic, and its true growth, always lie within the reported bounds, in `maybe` as
   in `blocks`.
3. A parent block is in `blocks` only if it still qualifies after its children there are subtracted.
4. A minute or an hour takes bounded space, however many addresses it saw.
5. A customer's traffic is added only by its own appliances, and seen only by its own operators.
6. No block is in both `blocks` and `maybe`.
7. A post that's refused changes no report.

## Other rules
- Hours are kept for good. "Bounded space" is for each minute and hour.
- A minute or hour that a period cuts through counts toward upper bounds only.
- `Idempotency-Key` is optional, and a retry without one counts twice.
- A saved post can't be removed.
- There's no quota on a customer's disk or reports.
- The limit on an hour's bytes needn't be exact. A post is checked only against the tree that it goes
  in, and a merge keeps every byte, even if that takes the hour over the limit.
- The administrator makes customers, and issues their keys.
- An IPv4 address that's written as ::ffff:192.0.2.1 counts as IPv4. No block spans both families,
  so the widest are 0.0.0.0/0 and ::/0.
- All of a customer's appliances add to the same trees, so reports don't tell them apart.
- Minutes and hours are UTC's. A post belongs to its whole minute, whatever its seconds are.
- An appliance may post as often as it likes, each time with a new idempotency key.
- If a post's hour is already due to be merged, it goes into that hour.
- A post that would take a minute's tree past 10^15 bytes, or an hour's past 60 times that, is refused
  whole, with 422 `too_many_bytes`. So is a report on a period with 2^63 bytes or more.
- If a period's total isn't exact, the threshold is a share of its upper bound. It's rounded up.
- Growth is in bytes and not in rates, so periods of different lengths aren't scaled. They may
  overlap, or come in either order.
- Revoking an appliance's key keeps what it posted. A post of its that's still on its way gets 401.
- A customer can't be deleted.
- The administrator can't read or post traffic, except by issuing a key.
- An empty `MAX_LATE_DAYS` counts as not set, as with the other settings.
