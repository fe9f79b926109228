# Notes

## Open questions
- **How long is history kept?** The spec asks for bounded space, but also for any period and no lost
  byte. So each minute and each hour is bounded, and hours are never deleted.
- **What if a block may or may not be heavy, within the error?** It's listed only if it surely
  qualifies. One that's just over the line can be missed, and its bytes then count for its parent.
- **What if a period cuts through a stored minute or hour?** The answer is still about exactly that
  period, so that minute or hour counts toward the upper bounds only.
- **Who makes customers?** The spec doesn't say. The builder's administrator does, and issues keys.

## What must always hold
1. No byte that an appliance was told is saved is lost or counted twice, by folding, merging, a
   crash or a retry.
2. A block's true traffic, and its true growth, always lie within the reported bounds.
3. A parent block is listed only if it still qualifies after its listed children are subtracted.
4. A minute or an hour takes bounded space, however many addresses it saw.
5. A customer's traffic is added only by its own appliances, and seen only by its own operators.
