# Notes

## Open questions
- **How long is history kept?** The spec asks for bounded space, but also for any period and no lost
  byte. So each minute and each hour is bounded, and hours are never deleted. A busy customer adds
  about 0.4 GB a year. There's no quota.
- **What if a period cuts through a stored minute or hour?** The answer is still about exactly that
  period, so that minute or hour counts toward the upper bounds only. So "the last 60 seconds" can
  list nothing, and so can this half hour's growth over the same one last week, even for a host that
  grew by 90%. The alternative is to answer for the `uncut` period.
- **Should a post need an `Idempotency-Key`?** It doesn't, and a retry without one is counted twice.
- **Should a wrong post be removable?** Nothing removes one. An appliance that fills 154 hours to
  their limit has every report that covers them all refused, for good.
- **Should one customer's reports be limited?** They aren't, and all customers share the cores and the
  memory. 150 reports on a year, sent at once, took 0.9 GB and up to 100 s.
- **Does the limit on an hour have to be exact?** A post is checked only against the tree that it goes
  in. So if one comes just before an overdue merge, or after the clock is set back, the merged hour
  can end up over 60 x 10^15 bytes. No byte is lost.
- **Who makes customers?** The spec doesn't say. The builder's administrator does, and issues keys.

## What must always hold
1. No byte that an appliance was told is saved is lost or counted twice, by folding, merging, a
   crash or a retry with the same idempotency key. Nor does it move to another customer, or to
   another time than its own hour.
2. A block's true traffic, and its true growth, always lie within the reported bounds, in `maybe` as
   in `blocks`.
3. A parent block is in `blocks` only if it still qualifies after its children there are subtracted.
4. A minute or an hour takes bounded space, however many addresses it saw.
5. A customer's traffic is added only by its own appliances, and seen only by its own operators.
6. No block is in both `blocks` and `maybe`.
7. A post that's refused changes no report.

## Other rules
- An IPv4 address that's written as ::ffff:192.0.2.1 counts as IPv4. No block spans both families,
  so the widest are 0.0.0.0/0 and ::/0.
- All of a customer's appliances add to the same trees, so reports don't tell them apart.
- Minutes and hours are UTC's. A post belongs to its whole minute, whatever its seconds are.
- An appliance may post as often as it likes, each time with a new idempotency key.
- If a post's hour is already due to be merged, it goes into that hour.
- A post that would take a minute's tree past 10^15 bytes, or an hour's past 60 times that, is refused
  whole, with 422 `too_many_bytes`. So is a report on a period with 2^63 bytes or more.
- If a period's total isn't exact, the threshold is a share of its upper bound. It's rounded up.
- Growth is in bytes and not in rates, so periods of different lengths aren't scaled. They may
  overlap, or come in either order.
- Revoking an appliance's key keeps what it posted. A post of its that's still on its way gets 401.
- A customer can't be deleted.
- The administrator can't read or post traffic, except by issuing a key.
- An empty `MAX_LATE_DAYS` counts as not set, as with the other settings.
