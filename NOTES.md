# Notes

## Open questions
- **How long is history kept?** The spec asks for bounded space, but also for any period and no lost
  byte. So each minute and each hour is bounded, and hours are never deleted.
- **What if a block may or may not be heavy, within the error?** It's listed only if it surely
  qualifies. One that's just over the line can be missed, and its bytes then count for its parent.
- **What if a period cuts through a stored minute or hour?** The answer is still about exactly that
  period, so that minute or hour counts toward the upper bounds only.
- **Who makes customers?** The spec doesn't say. The builder's administrator does, and issues keys.

## What must always hold
1. No byte that an appliance was told is saved is lost or counted twice, by folding, merging, a
   crash or a retry. Nor does it move to another customer, or to another time than its own hour.
2. A block's true traffic, and its true growth, always lie within the reported bounds.
3. A parent block is listed only if it still qualifies after its listed children are subtracted.
4. A minute or an hour takes bounded space, however many addresses it saw.
5. A customer's traffic is added only by its own appliances, and seen only by its own operators.

## Other rules
- An IPv4 address that's written as ::ffff:192.0.2.1 counts as IPv4. No block spans both families,
  so the widest are 0.0.0.0/0 and ::/0.
- All of a customer's appliances add to the same trees, so reports don't tell them apart.
- Minutes and hours are UTC's. A post belongs to its whole minute, whatever its seconds are.
- An appliance may post as often as it likes, each time with a new idempotency key.
- A post may be any amount late. If its hour is already due to be merged, it goes into that hour.
- A post whose time is over an hour ahead is refused with 422 `time_in_future`.
- A post that would take a minute past 10^15 bytes, or a merged hour past 60 times that, is refused
  whole, with 422 `too_many_bytes`. So is a report on a period with 2^63 bytes or more.
- If a period's total isn't exact, the threshold is a share of its upper bound. It's rounded up.
- Growth is in bytes and not in rates, so periods of different lengths aren't scaled. They may
  overlap, or come in either order.
- Revoking an appliance's key keeps what it posted. A post of its that's still on its way gets 401.
- A customer can't be deleted.
- The administrator can't read or post traffic, except by issuing a key.
